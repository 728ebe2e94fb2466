import ../marking { Mark }
import ../question { Spelling }

// The first mark of an answer to a word question.
pub fn mark_for(answer: Str, solution: Spelling) -> Mark {
  marking.mark(marking.meaning_of(:word, answer), :word([solution]))
}
