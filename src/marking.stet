// Reads what an answer means, and gives that its first mark.
import ./question { Kind, Solution, Spelling }
import ./spelling

pub table Mark | is_right: Bool {
  right        | true
  typo         | true
  doubtful     | false  // It scores nothing unless the host accepts it.
  wrong        | false
  accepted     | true
  rejected     | false
}

// Answers with the same Meaning count as identical. Marking never sees how one was typed.
pub type Meaning = words(Text)

pub fn meaning_of(kind: Kind, answer: Str) -> Meaning {
  match kind {
    :word => :words(spelling.normalize(answer))
  }
}

pub fn mark(meaning: Meaning, solution: Solution) -> Mark {
  match solution {
    :word(spellings) => mark_word(meaning, spellings)
  }
}

fn mark_word(meaning: Meaning, spellings: [Spelling]) -> Mark {
  :words(answer) = meaning
  likenesses = spellings.map(known => spelling.compare(answer, spelling.normalize(known)))
  if likenesses.has(:same) { return :right }
  if likenesses.has(:typo) { return :typo }
  if likenesses.has(:similar) { :doubtful } else { :wrong }
}
