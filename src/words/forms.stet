// The form in which an answer and a solution are compared. Its flags are set apart here, once, so
// that every rule on sizes and slips sees a flag as one character.
import ./flags

pub data Form {
  text: Text,
  chars: List<Char>,
  parts: List<Text>,  // The text is these, joined.
  flags: List<Char>,  // each flag in turn, with the tags that the other fields leave out
}

pub fn Form.new(normalized_parts: [Text]) -> Form {
  parts = normalized_parts.map(part => flags.without_tags(part))
  text = parts.join("")
  Form { text, chars: text.char_list(), parts, flags: flags.only_flags(normalized_parts.join("")) }
}
