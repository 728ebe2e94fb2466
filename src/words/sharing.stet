// Shares out an answer's slips among the words of the solution.

// `forgiven` is how many slips the word may have.
pub data Word { chars: List<Char>, forgiven: Int }

// Returns true if there's a way to turn the words into the answer by at most this many slips, in
// which no word has more than it's forgiven. A character that's added between two words, or a swap
// across them, is a slip in both.
pub fn fits(answer: [Char], words: [Word], slips: Int) -> Bool {
  var solution = List<Char>(), forgiven = Map<Int, Int>()  // by where each word starts
  for word in words {
    forgiven[solution.size] = word.forgiven
    solution.extend(word.chars)
  }

  // No word comes before the first, so nothing there limits the slips.
  start = Progress { spare: slips, spare_before: slips, spare_after: forgiven.get(0) else slips }
  var pending: List<Progress> = [start], seen = Set<Progress>()
  while pending.pop() is some(progress) {
    if not seen.add(progress) { continue }
    (typed, meant) = (answer[progress.answer_at..], solution[progress.solution_at..])
    if typed.is_empty() and meant.is_empty() { return true }
    for step in Step.all {
      if step.applies(typed, meant) and progress.after(step, forgiven) is some(next) {
        pending.push(next)
      }
    }
  }

  false
}

// Each step uses up some characters of the answer, and some of the solution.
table Step | typed: Size | meant: Size | slips: Int {
  added    | 1           | 0           | 1
  dropped  | 0           | 1           | 1
  replaced | 1           | 1           | 1
  swapped  | 2           | 2           | 1
  kept     | 1           | 1           | 0
}

// The arguments are what's left of the answer and of the solution.
fn Step.applies(self, typed: [Char], meant: [Char]) -> Bool {
  if typed.size < @typed or meant.size < @meant { return false }
  match self {
    :added | :dropped | :replaced => true
    :swapped => typed[0] == meant[1] and typed[1] == meant[0]
    :kept => typed[0] == meant[0]
  }
}

// How far some steps have got, which is to a gap between the solution's characters.
data Progress {
  answer_at: Size = 0,
  solution_at: Size = 0,

  // How many more slips there may be: in all, and in the word on each side of the gap. Inside a
  // word, those two are the same.
  spare: Int,
  spare_before: Int,
  spare_after: Int,
}

// Returns none if the step is a slip too many.
fn Progress.after(self, step: Step, forgiven: Map<Int, Int>) -> Progress? {
  if step.slips > @spare { return none }
  var next = Progress { ..self, answer_at: @answer_at + step.typed, spare: @spare - step.slips }
  next.spare_after -= step.slips
  if step is :added { next.spare_before -= 1 }
  for passed in 1..=step.meant {
    if next.spare_after < 0 { return none }
    next.solution_at += 1
    next.spare_before = next.spare_after
    if forgiven.get(next.solution_at) is some(fresh) {
      // A step that goes on into a new word is a slip there too.
      next.spare_after = if passed < step.meant { fresh - step.slips } else { fresh }
    }
  }

  if next.spare_before < 0 or next.spare_after < 0 { none } else { next }
}
