// What counts in a text that has no letter or digit. There the punctuation may be the answer, as it
// is in Morse code.
import ./characters { is_invisible }
import ./punctuation { is_quote_or_tone }

// Says of each character whether it counts. Quotes, "?" and "!" do only if nothing else does.
pub fn which_count(chars: [Char]) -> List<Bool> {
  has_other = chars.any(char => is_seen(char) and not is_quote_or_tone(char))
  chars.map(char => is_seen(char) and not (has_other and is_quote_or_tone(char)))
}

fn is_seen(char: Char) -> Bool { char != ' ' and not is_invisible(char) }
