// Compares words as a lenient quiz master would.
import ./characters { has_letter_or_digit }
import ./digits
import ./distance
import ./flags
import ./normalizing { normalized_parts }
import ./roman
import ./sharing

pub type Likeness = same | typo | similar | different

// One slip often turns a short word into another, as with Iran and Iraq. This limits the slips in
// the whole solution, and in each of its words.
table typos_forgiven(size: Size) -> Int {
  0..=4  => 0
  5..=11 => 1
  else   => 2
}

// A space that's kept between two numbers is a word of its own, so it adds to the size of neither.
fn words_of(parts: [Text]) -> List<sharing.Word> {
  var words = List<sharing.Word>()
  for part in parts {
    for chars in part.char_list().chunks_by(char => char == ' ') {
      words.push(sharing.Word {
        chars,
        forgiven: if roman.is_numeral(chars) { 0 } else { typos_forgiven(chars.size) },
      })
    }
  }

  words
}

// The answer has to be normalized. The solution is as the host typed it, which shows its words.
pub fn compare(answer: Str, typed_solution: Str) -> Likeness {
  parts = normalized_parts(typed_solution)
  solution = parts.join("")
  if answer == solution { return :same }

  // A flag is one character, however many tags it has, but changing it to another is no slip.
  likeness =
    compare_unequal(flags.without_tags(answer), parts.map(part => flags.without_tags(part)))
  if likeness is :typo and flags.differ(answer, solution) { :similar } else { likeness }
}

// The parts are the solution's.
fn compare_unequal(answer: Str, parts: [Text]) -> Likeness {
  solution = parts.join("")
  size = solution.char_count()
  slips = distance.fewest_slips(answer.char_list(), solution.char_list())

  // Only the fewest slips are placed. With one to spare, an I that's added to Nebuchadnezzar II
  // could pass for two slips at the end of his name.
  is_typo = slips <= typos_forgiven(size)
    and has_letter_or_digit(solution.char_list())
    and has_same_numbers(answer, solution)
    and sharing.fits(answer.char_list(), words_of(parts), slips)
  if is_typo { return :typo }
  if slips <= size / 2 or is_part_of(answer, solution) or is_part_of(solution, answer) {
    return :similar
  }

  :different
}

// Apollo 13 isn't a typo for Apollo 11, and nor is Henry VII for Henry VIII.
fn has_same_numbers(answer: Str, solution: Str) -> Bool {
  digits.numbers_in(answer.char_list()) == digits.numbers_in(solution.char_list())
    and roman.final_run(answer) == roman.final_run(solution)
}

fn is_part_of(part: Str, whole: Str) -> Bool { part.char_count() >= 3 and whole.contains(part) }
