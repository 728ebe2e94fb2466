// A flag such as Scotland's is a black flag, invisible tags that spell its region, and an end tag.
import unicode
import ./characters { is_invisible }

const black_flag: Char = '\u{1f3f4}'
const end_tag: Char = '\u{e007f}'

fn is_tag(char: Char) -> Bool { char is '\u{e0020}'..='\u{e007e}' }

// The character at that place, with its tags if it's a flag.
pub fn tagged_char(chars: [Char], at: Size) -> Text {
  if chars[at] != black_flag { return "{chars[at]}" }
  var tagged = "{black_flag}"
  for char in chars[at + 1..] {
    if char == end_tag { return tagged }
    if not is_invisible(char) { break }
    if is_tag(char) { tagged.push_char(char) }
  }

  "{black_flag}"
}

pub fn without_tags(text: Str) -> Text { unicode.split_where(text, char => is_tag(char)).join("") }

pub fn only_flags(text: Str) -> List<Char> {
  text.chars.filter(char => char == black_flag or is_tag(char))
}

// Each list is from `only_flags`. Returns true if both have flags, and not the same ones.
pub fn is_changed(one: [Char], other: [Char]) -> Bool {
  not one.is_empty() and not other.is_empty() and one != other
}
