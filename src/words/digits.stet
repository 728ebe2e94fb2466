// Finds the numbers that a word answer has in digits. numbers.stet is for questions that ask for
// one.
import ./characters { ends_letter, is_numeric }

// Each number, with the signs that come before it. Letters part one number from the next.
pub fn numbers_in(chars: [Char]) -> List<List<Char>> {
  var found = List<List<Char>>()
  for run in chars.chunks_by(char => ends_letter(char)) {
    if run.find_last_where(char => is_numeric(char)) is some(last) { found.push(run[..last + 1]) }
  }

  found
}
