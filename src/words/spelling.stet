// Gives a word its first mark, as a lenient quiz master would. Each of README.md's rules on words
// has its code in this folder, and its tests beside that:
//
//   Identical words   normalizing   case, accents, and keeping two numbers apart
//                     punctuation   spaces, everyday punctuation, hyphens and slashes
//                     symbols       a text that has no letter or digit
//                     flags         flags and their tags
//   Typos             typos         the limits, and how the solution is parted into words
//                     distance      what a slip is
//                     sharing       which word a slip is in
//                     digits        numbers
//                     roman         Roman numerals
//   Doubtful words    spelling      with the best mark among several spellings
import ../marking { Mark }
import ./distance
import ./forms { Form }
import ./normalizing { normalized_parts }
import ./typos

// The answer has to be normalized. The spellings are as the host typed them, which shows their
// words. The best mark wins.
pub fn mark(answer: Str, spellings: [Text]) -> Mark {
  solutions = spellings.map(spelling => normalized_parts(spelling))
  if solutions.any(parts => parts.join("") == answer) { return :right }

  given = Form([answer])
  marks = solutions.map(parts => mark_miss(given, Form(parts)))
  if marks.has(:typo) { return :typo }
  if marks.has(:doubtful) { :doubtful } else { :wrong }
}

// Marks an answer that isn't identical to the solution. It has no slips if only its flags differ.
fn mark_miss(answer: Form, solution: Form) -> Mark {
  slips = distance.fewest_slips(answer.chars, solution.chars)
  if typos.is_typo(answer, solution, slips) { return :typo }
  if is_doubtful(answer, solution, slips) { :doubtful } else { :wrong }
}

fn is_doubtful(answer: Form, solution: Form, slips: Int) -> Bool {
  slips <= solution.chars.size / 2 or is_part_of(answer, solution) or is_part_of(solution, answer)
}

fn is_part_of(part: Form, whole: Form) -> Bool {
  part.chars.size >= 3 and whole.text.contains(part.text)
}
