// Which words are identical. They are if they have the same normalized text.
import text_search
import unicode
import ./characters { has_letter_or_digit, is_invisible }
import ./flags
import ./punctuation
import ./symbols

// Returns the text without its case, its accents, or the spaces and punctuation that don't count.
pub fn normalize(text: Str) -> Text { normalized_parts(text).join("") }

// The normalized text, cut wherever a space, a hyphen or a slash was left out of it.
pub fn normalized_parts(text: Str) -> List<Text> {
  chars = folded(text)
  counts = which_count(chars)
  var parts = List<Text>(), part = "", last_kept: Char = ' ', has_gap = false
  for index, char in chars {
    if not counts[index] {
      if char is ' ' | '-' | '/' { parts.push(replace(edit part, "")) }
      if not is_invisible(char) { has_gap = true }
      continue
    }

    // Whatever was left out between two numbers, as in "1, 2" or 6'2", a space still parts them.
    if has_gap and unicode.is_digit(last_kept) and unicode.is_digit(char) { part.push(' ') }
    part.add(flags.tagged_char(chars, index))
    last_kept = char
    has_gap = false
  }

  parts.push(part)
  parts
}

// Takes away case and accents, and reads any run of spaces as one and an ellipsis as three full
// stops. The library also reads some phonetic letters as plain ones.
fn folded(text: Str) -> List<Char> {
  plain = unicode.words(text).join(" ").replace("…", "...")
  text_search.fold(unicode.nfc(unicode.fold_full(plain))).char_list()
}

fn which_count(chars: [Char]) -> List<Bool> {
  if has_letter_or_digit(chars) {
    punctuation.which_count(chars)
  } else {
    symbols.which_count(chars)
  }
}
