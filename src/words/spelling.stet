// Compares words as a lenient quiz master would.
import text_search
import unicode
import ./characters { ends_letter, has_letter_or_digit }
import ./digits
import ./distance
import ./flags
import ./roman
import ./sharing

pub type Likeness = same | typo | similar | different

// Returns the text without its case, its accents, or the spaces and punctuation that don't change
// its meaning.
pub fn normalize(text: Str) -> Text { normalized_parts(text).join("") }

// The normalized text, cut wherever a space, a hyphen or a slash was left out of it.
fn normalized_parts(text: Str) -> List<Text> {
  plain = unicode.words(text).join(" ").replace("…", "...")
  chars = text_search.fold(unicode.nfc(unicode.fold_full(plain))).char_list()
  if not has_letter_or_digit(chars) { return [normalized_symbols(chars)] }

  var parts = List<Text>(), part = "", last_kept: Char = ' ', has_gap = false
  for index, char in chars {
    if is_filler(chars, index) or is_joint(chars, index, last_kept) {
      if char is ' ' | '-' | '/' { parts.push(replace(edit part, "")) }
      if not unicode.is_default_ignorable(char) { has_gap = true }
      continue
    }

    // Whatever was left out between two numbers, as in "1, 2" or 6'2", a space still parts them.
    if has_gap and unicode.is_digit(last_kept) and unicode.is_digit(char) { part.push(' ') }
    part.add(flags.tagged_char(chars, index))
    last_kept = char
    has_gap = false
  }

  parts.push(part)
  parts
}

// Without a letter or a digit, as in Morse code, the punctuation may be the answer.
fn normalized_symbols(chars: [Char]) -> Text {
  var visible = "", counted = ""
  for index, char in chars {
    if char == ' ' or unicode.is_default_ignorable(char) { continue }
    visible.push_char(char)
    if not never_counts(char) { counted.add(flags.tagged_char(chars, index)) }
  }

  // "?" and "!" are different answers.
  if counted.is_empty() { visible } else { counted }
}

// A space or everyday punctuation, unless it's part of a number, as in 3.14 and .45.
fn is_filler(chars: [Char], at: Size) -> Bool {
  (before, after) = (chars.get(at - 1) else ' ', chars.get(at + 1) else ' ')
  match chars[at] {
    ' ' => true
    '.' | ',' | ':' | ';' => not after.is_digit() or is_inside_name(before, after)
    else => never_counts(chars[at])
  }
}

fn never_counts(char: Char) -> Bool {
  is_apostrophe(char)
    or char is '"' | '“' | '”' | '«' | '»' | '!' | '?' | '¡' | '¿'
    or unicode.is_default_ignorable(char)
}

fn is_apostrophe(char: Char) -> Bool { char is '\'' | '‘' | '’' }

// A hyphen or a slash that only joins two words, unlike those in -40, 1/2 and A-.
fn is_joint(chars: [Char], at: Size, last_kept: Char) -> Bool {
  (before, after) = (chars.get(at - 1) else ' ', chars.get(at + 1) else ' ')
  match (before, chars[at], after) {
    (_, '/', _) | (' ', '-', ' ') => is_inside_name(last_kept, first_after_filler(chars, at + 1))
    (_, '-', _) => {
      end = word_end(chars[..at])
      is_inside_name(end, after) or (unicode.is_letter(end) and begins_word(chars[at + 1..]))
    }
    else => false
  }
}

fn first_after_filler(chars: [Char], start: Size) -> Char {
  for at in start..chars.size {
    if not is_filler(chars, at) { return chars[at] }
  }

  ' '
}

// The last character, or the letter before a final full stop or apostrophe, as in U.S. and o'.
fn word_end(chars: [Char]) -> Char {
  match chars.last_items(2) {
    [letter, mark] if ends_letter(letter) and (mark == '.' or is_apostrophe(mark)) => letter
    else => chars.last() else ' '
  }
}

// As what follows the hyphen does in anti-"hero", but not in "A-".
fn begins_word(chars: [Char]) -> Bool {
  first = chars.first_where(char => not never_counts(char)) else return false
  unicode.is_letter(first) or unicode.is_digit(first)
}

// As in AC/DC, No.5 and R2-D2, but not 1/2.
fn is_inside_name(before: Char, after: Char) -> Bool {
  if unicode.is_digit(before) { return unicode.is_letter(after) }
  ends_letter(before) and (unicode.is_letter(after) or unicode.is_digit(after))
}

// One slip often turns a short word into another, as with Iran and Iraq. This limits the slips in
// the whole solution, and in each of its words.
table typos_forgiven(size: Size) -> Int {
  0..=4  => 0
  5..=11 => 1
  else   => 2
}

// A space that's kept between two numbers is a word of its own, so it adds to the size of neither.
fn words_of(parts: [Text]) -> List<sharing.Word> {
  var words = List<sharing.Word>()
  for part in parts {
    for chars in part.char_list().chunks_by(char => char == ' ') {
      words.push(sharing.Word {
        chars,
        forgiven: if roman.is_numeral(chars) { 0 } else { typos_forgiven(chars.size) },
      })
    }
  }

  words
}

// The answer has to be normalized. The solution is as the host typed it, which shows its words.
pub fn compare(answer: Str, typed_solution: Str) -> Likeness {
  parts = normalized_parts(typed_solution)
  solution = parts.join("")
  if answer == solution { return :same }

  // A flag is one character, however many tags it has, but changing it to another is no slip.
  likeness =
    compare_unequal(flags.without_tags(answer), parts.map(part => flags.without_tags(part)))
  if likeness is :typo and flags.differ(answer, solution) { :similar } else { likeness }
}

// The parts are the solution's.
fn compare_unequal(answer: Str, parts: [Text]) -> Likeness {
  solution = parts.join("")
  size = solution.char_count()
  slips = distance.fewest_slips(answer.char_list(), solution.char_list())

  // Only the fewest slips are placed. With one to spare, an I that's added to Nebuchadnezzar II
  // could pass for two slips at the end of his name.
  is_typo = slips <= typos_forgiven(size)
    and has_letter_or_digit(solution.char_list())
    and has_same_numbers(answer, solution)
    and sharing.fits(answer.char_list(), words_of(parts), slips)
  if is_typo { return :typo }
  if slips <= size / 2 or is_part_of(answer, solution) or is_part_of(solution, answer) {
    return :similar
  }

  :different
}

// Apollo 13 isn't a typo for Apollo 11, and nor is Henry VII for Henry VIII.
fn has_same_numbers(answer: Str, solution: Str) -> Bool {
  digits.numbers_in(answer.char_list()) == digits.numbers_in(solution.char_list())
    and roman.final_run(answer) == roman.final_run(solution)
}

fn is_part_of(part: Str, whole: Str) -> Bool { part.char_count() >= 3 and whole.contains(part) }
