// A flag such as Scotland's is a black flag, invisible tags that spell its region, and an end tag.
import unicode

const black_flag: Char = '\u{1f3f4}'
const end_tag: Char = '\u{e007f}'

fn is_tag(char: Char) -> Bool { char is '\u{e0020}'..='\u{e007e}' }

// The character at that place, with its tags if it's a flag.
pub fn tagged_char(chars: [Char], at: Size) -> Text {
  if chars[at] != black_flag { return "{chars[at]}" }
  var tagged = "{black_flag}"
  for char in chars[at + 1..] {
    if char == end_tag { return tagged }
    if not unicode.is_default_ignorable(char) { break }
    if is_tag(char) { tagged.push_char(char) }
  }

  "{black_flag}"
}

pub fn without_tags(text: Str) -> Text { unicode.split_where(text, char => is_tag(char)).join("") }

// Returns true if both texts have flags, and not the same ones.
pub fn differ(one: Str, other: Str) -> Bool {
  (first, second) = (only_flags(one), only_flags(other))
  not first.is_empty() and not second.is_empty() and first != second
}

fn only_flags(text: Str) -> List<Char> {
  text.chars.filter(char => char == black_flag or is_tag(char))
}
