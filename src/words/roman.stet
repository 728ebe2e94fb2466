// Recognizes Roman numerals, in normalized text.
import unicode

// The ways to write the thousands, hundreds, tens and units. None comes after one that begins it.
const places: List<List<Text>> = [
  ["mmm", "mm", "m"],
  ["cm", "dccc", "dcc", "dc", "d", "cd", "ccc", "cc", "c"],
  ["xc", "lxxx", "lxx", "lx", "l", "xl", "xxx", "xx", "x"],
  ["ix", "viii", "vii", "vi", "v", "iv", "iii", "ii", "i"],
]

// The word is normalized, so the ending 's has lost its apostrophe.
pub fn is_numeral(word: [Char]) -> Bool {
  first = word.find_where(char => not is_bracket(char)) else return false
  last = word.find_last_where(char => not is_bracket(char)) else return false
  bare = word[first..last + 1].map(char => "{char}").join("")
  if bare.chars.all(char => char is 'i' | 'v' | 'x' | 'l') { return true }

  var size = 0
  for ways in places {
    if ways.first_where(way => bare[size..].starts_with(way)) is some(found) { size += found.size }
  }

  size > 0 and bare[size..] is "" | "s" | "st" | "nd" | "rd" | "th"
}

fn is_bracket(char: Char) -> Bool {
  char is '<' | '>' or unicode.category(char) is :open_punctuation | :close_punctuation
}

// The run of I, V and X that the text ends in, even where that isn't a word of its own, as in
// HenryVIII.
pub fn final_run(text: Str) -> [u8] {
  last_other = text.bytes.find_last_where(byte => byte is not 'i' | 'v' | 'x') else return text
  text.bytes[last_other + 1..]
}
