// The kinds of character that several rules on words speak of.
import unicode

// Unicode has a few letters that are invisible.
pub fn has_letter_or_digit(chars: [Char]) -> Bool {
  chars.any(char => (unicode.is_letter(char) or is_numeric(char)) and not is_invisible(char))
}

// In scripts such as Hindi and Thai, a letter may end in a vowel sign that's a Char of its own.
pub fn ends_letter(char: Char) -> Bool {
  is_mark = unicode.category(char) is :nonspacing_mark | :spacing_mark
  unicode.is_letter(char) or (is_mark and not is_invisible(char))
}

// Such as 2, ², ½ and Ⅷ.
pub fn is_numeric(char: Char) -> Bool {
  unicode.category(char) is :decimal_number | :other_number | :letter_number
}

pub fn is_invisible(char: Char) -> Bool { unicode.is_default_ignorable(char) }
