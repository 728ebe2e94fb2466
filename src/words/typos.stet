// Decides whether an answer's slips are forgiven.
import ./characters { has_letter_or_digit }
import ./digits
import ./flags
import ./forms { Form }
import ./roman
import ./sharing { Word }

// `slips` is the fewest that explain the answer. Only that many are shared out, since with one to
// spare, an I that's added to Nebuchadnezzar II could pass for two slips at the end of his name.
pub fn is_typo(answer: Form, solution: Form, slips: Int) -> Bool {
  slips <= slips_forgiven(solution.chars.size)
    and has_letter_or_digit(solution.chars)
    and not flags.is_changed(answer.flags, solution.flags)
    and digits.numbers_in(answer.chars) == digits.numbers_in(solution.chars)
    and roman.final_run(answer.text) == roman.final_run(solution.text)
    and sharing.fits(answer.chars, words_of(solution), slips)
}

// One slip often turns a short word into another, as with Iran and Iraq. This limits the slips in
// the whole solution, and in each of its words.
table slips_forgiven(size: Size) -> Int {
  0..=4  => 0
  5..=11 => 1
  else   => 2
}

// A space that's kept between two numbers is a word of its own, so it adds to the size of neither.
fn words_of(solution: Form) -> List<Word> {
  var words = List<Word>()
  for part in solution.parts {
    for chars in part.char_list().chunks_by(char => char == ' ') {
      forgiven = if roman.is_numeral(chars) { 0 } else { slips_forgiven(chars.size) }
      words.push(Word { chars, forgiven })
    }
  }

  words
}
