// Which spaces and punctuation count, in a text that has a letter or a digit.
import unicode
import ./characters { ends_letter, is_invisible }

// Says of each character whether it counts.
pub fn which_count(chars: [Char]) -> List<Bool> {
  var counts = List<Bool>(), last_kept: Char = ' '
  for index, char in chars {
    is_ignored = is_filler(chars, index) or is_joint(chars, index, last_kept)
    counts.push(not is_ignored)
    if not is_ignored { last_kept = char }
  }

  counts
}

// ## Everyday punctuation

// A space, an invisible character or everyday punctuation, unless it's part of a number, as in 3.14
// and .45.
fn is_filler(chars: [Char], at: Size) -> Bool {
  (before, after) = (chars.get(at - 1) else ' ', chars.get(at + 1) else ' ')
  match chars[at] {
    ' ' => true
    '.' | ',' | ':' | ';' => not after.is_digit() or can_be_joined(before, after)
    else => is_quote_or_tone(chars[at]) or is_invisible(chars[at])
  }
}

// The everyday punctuation that's never part of a number. A mark of tone asks or exclaims.
pub fn is_quote_or_tone(char: Char) -> Bool {
  is_apostrophe(char) or char is '"' | '“' | '”' | '«' | '»' | '!' | '?' | '¡' | '¿'
}

fn is_apostrophe(char: Char) -> Bool { char is '\'' | '‘' | '’' }

// ## Hyphens and slashes

// A hyphen or a slash that only joins two words, unlike those in -40, 1/2 and A-.
fn is_joint(chars: [Char], at: Size, last_kept: Char) -> Bool {
  (before, after) = (chars.get(at - 1) else ' ', chars.get(at + 1) else ' ')
  match (before, chars[at], after) {
    (_, '/', _) | (' ', '-', ' ') => can_be_joined(last_kept, first_after_filler(chars, at + 1))
    (_, '-', _) => {
      end = word_end(chars[..at])
      can_be_joined(end, after) or (unicode.is_letter(end) and begins_word(chars[at + 1..]))
    }
    else => false
  }
}

// Two letters can be, or a letter and a digit in either order, as in AC/DC, No.5 and R2-D2. Two
// digits can't, as in 1/2.
fn can_be_joined(before: Char, after: Char) -> Bool {
  if unicode.is_digit(before) { return unicode.is_letter(after) }
  ends_letter(before) and (unicode.is_letter(after) or unicode.is_digit(after))
}

fn first_after_filler(chars: [Char], start: Size) -> Char {
  for at in start..chars.size {
    if not is_filler(chars, at) { return chars[at] }
  }

  ' '
}

// The last character, or the letter before a final full stop or apostrophe, as in U.S. and o'.
fn word_end(chars: [Char]) -> Char {
  match chars.last_items(2) {
    [letter, mark] if ends_letter(letter) and (mark == '.' or is_apostrophe(mark)) => letter
    else => chars.last() else ' '
  }
}

// As what follows the hyphen does in anti-"hero", but not in "A-".
fn begins_word(chars: [Char]) -> Bool {
  first = chars.first_where(char => not is_quote_or_tone(char) and not is_invisible(char))
    else return false
  unicode.is_letter(first) or unicode.is_digit(first)
}
