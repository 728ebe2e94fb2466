// Compares words as a lenient quiz master would.
import text_search
import unicode
import ./flags
import ./placing

pub type Likeness = same | typo | similar | different

// Returns the text without its case, its accents, or the spaces and punctuation that don't change
// its meaning.
pub fn normalize(text: Str) -> Text { normalized_parts(text).join("") }

// The normalized text, cut wherever a space, a hyphen or a slash was left out of it.
fn normalized_parts(text: Str) -> List<Text> {
  plain = unicode.words(text).join(" ").replace("…", "...")
  chars = text_search.fold(unicode.nfc(unicode.fold_full(plain))).char_list()
  if not has_letter_or_digit(chars) { return [normalized_symbols(chars)] }

  var parts = List<Text>(), part = "", last_kept: Char = ' ', has_gap = false
  for index, char in chars {
    if is_filler(chars, index) or is_joint(chars, index, last_kept) {
      if char is ' ' | '-' | '/' { parts.push(replace(edit part, "")) }
      if not unicode.is_default_ignorable(char) { has_gap = true }
      continue
    }

    // Whatever was left out between two numbers, as in "1, 2" or 6'2", a space still parts them.
    if has_gap and unicode.is_digit(last_kept) and unicode.is_digit(char) { part.push(' ') }
    part.add(flags.tagged_char(chars, index))
    last_kept = char
    has_gap = false
  }

  parts.push(part)
  parts
}

// Unicode has a few letters that are invisible.
fn has_letter_or_digit(chars: [Char]) -> Bool {
  chars.any(
    char => (unicode.is_letter(char) or is_numeric(char)) and not unicode.is_default_ignorable(char)
  )
}

// Without a letter or a digit, as in Morse code, the punctuation may be the answer.
fn normalized_symbols(chars: [Char]) -> Text {
  var visible = "", counted = ""
  for index, char in chars {
    if char == ' ' or unicode.is_default_ignorable(char) { continue }
    visible.push_char(char)
    if not never_counts(char) { counted.add(flags.tagged_char(chars, index)) }
  }

  // "?" and "!" are different answers.
  if counted.is_empty() { visible } else { counted }
}

// A space or everyday punctuation, unless it's part of a number, as in 3.14 and .45.
fn is_filler(chars: [Char], at: Size) -> Bool {
  (before, after) = (chars.get(at - 1) else ' ', chars.get(at + 1) else ' ')
  match chars[at] {
    ' ' => true
    '.' | ',' | ':' | ';' => not after.is_digit() or is_inside_name(before, after)
    else => never_counts(chars[at])
  }
}

fn never_counts(char: Char) -> Bool {
  is_apostrophe(char)
    or char is '"' | '“' | '”' | '«' | '»' | '!' | '?' | '¡' | '¿'
    or unicode.is_default_ignorable(char)
}

fn is_apostrophe(char: Char) -> Bool { char is '\'' | '‘' | '’' }

// A hyphen or a slash that only joins two words, unlike those in -40, 1/2 and A-.
fn is_joint(chars: [Char], at: Size, last_kept: Char) -> Bool {
  (before, after) = (chars.get(at - 1) else ' ', chars.get(at + 1) else ' ')
  match (before, chars[at], after) {
    (_, '/', _) | (' ', '-', ' ') => is_inside_name(last_kept, first_after_filler(chars, at + 1))
    (_, '-', _) => {
      end = word_end(chars[..at])
      is_inside_name(end, after) or (unicode.is_letter(end) and begins_word(chars[at + 1..]))
    }
    else => false
  }
}

fn first_after_filler(chars: [Char], start: Size) -> Char {
  for at in start..chars.size {
    if not is_filler(chars, at) { return chars[at] }
  }

  ' '
}

// The last character, or the letter before a final full stop or apostrophe, as in U.S. and o'.
fn word_end(chars: [Char]) -> Char {
  match chars.last_items(2) {
    [letter, mark] if ends_letter(letter) and (mark == '.' or is_apostrophe(mark)) => letter
    else => chars.last() else ' '
  }
}

// As what follows the hyphen does in anti-"hero", but not in "A-".
fn begins_word(chars: [Char]) -> Bool {
  first = chars.first_where(char => not never_counts(char)) else return false
  unicode.is_letter(first) or unicode.is_digit(first)
}

// As in AC/DC, No.5 and R2-D2, but not 1/2.
fn is_inside_name(before: Char, after: Char) -> Bool {
  if unicode.is_digit(before) { return unicode.is_letter(after) }
  ends_letter(before) and (unicode.is_letter(after) or unicode.is_digit(after))
}

// In scripts such as Hindi and Thai, a letter may end in a vowel sign that's a Char of its own.
fn ends_letter(char: Char) -> Bool {
  is_mark = unicode.category(char) is :nonspacing_mark | :spacing_mark
  unicode.is_letter(char) or (is_mark and not unicode.is_default_ignorable(char))
}

// One slip often turns a short word into another, as with Iran and Iraq. This limits the slips in
// the whole solution, and in each of its words.
table typos_forgiven(size: Size) -> Int {
  0..=4  => 0
  5..=11 => 1
  else   => 2
}

// A space that's kept between two numbers is a word of its own, so it adds to the size of neither.
fn words_of(parts: [Text]) -> List<placing.Word> {
  var words = List<placing.Word>()
  for part in parts {
    for chars in part.char_list().chunks_by(char => char == ' ') {
      words.push(placing.Word {
        chars,
        forgiven: if is_numeral(chars) { 0 } else { typos_forgiven(chars.size) },
      })
    }
  }

  words
}

// The ways to write the thousands, hundreds, tens and units. None comes after one that begins it.
const roman_places: List<List<Text>> = [
  ["mmm", "mm", "m"],
  ["cm", "dccc", "dcc", "dc", "d", "cd", "ccc", "cc", "c"],
  ["xc", "lxxx", "lxx", "lx", "l", "xl", "xxx", "xx", "x"],
  ["ix", "viii", "vii", "vi", "v", "iv", "iii", "ii", "i"],
]

// The word is normalized, so the ending 's has lost its apostrophe.
fn is_numeral(word: [Char]) -> Bool {
  first = word.find_where(char => not is_bracket(char)) else return false
  last = word.find_last_where(char => not is_bracket(char)) else return false
  bare = word[first..last + 1].map(char => "{char}").join("")
  if bare.chars.all(char => char is 'i' | 'v' | 'x' | 'l') { return true }

  var size = 0
  for ways in roman_places {
    if ways.first_where(way => bare[size..].starts_with(way)) is some(found) { size += found.size }
  }

  size > 0 and bare[size..] is "" | "s" | "st" | "nd" | "rd" | "th"
}

fn is_bracket(char: Char) -> Bool {
  char is '<' | '>' or unicode.category(char) is :open_punctuation | :close_punctuation
}

// The answer has to be normalized. The solution is as the host typed it, which shows its words.
pub fn compare(answer: Str, typed_solution: Str) -> Likeness {
  parts = normalized_parts(typed_solution)
  solution = parts.join("")
  if answer == solution { return :same }

  // A flag is one character, however many tags it has, but changing it to another is no slip.
  likeness =
    compare_unequal(flags.without_tags(answer), parts.map(part => flags.without_tags(part)))
  if likeness is :typo and flags.differ(answer, solution) { :similar } else { likeness }
}

// The parts are the solution's.
fn compare_unequal(answer: Str, parts: [Text]) -> Likeness {
  solution = parts.join("")
  size = solution.char_count()
  slips = edit_distance(answer.char_list(), solution.char_list())

  // Only the fewest slips are placed. With one to spare, an I that's added to Nebuchadnezzar II
  // could pass for two slips at the end of his name.
  is_typo = slips <= typos_forgiven(size)
    and has_letter_or_digit(solution.char_list())
    and has_same_numbers(answer, solution)
    and placing.fits(answer.char_list(), words_of(parts), slips)
  if is_typo { return :typo }
  if slips <= size / 2 or is_part_of(answer, solution) or is_part_of(solution, answer) {
    return :similar
  }

  :different
}

// Apollo 13 isn't a typo for Apollo 11, and nor is Henry VII for Henry VIII.
fn has_same_numbers(answer: Str, solution: Str) -> Bool {
  numbers_in(answer) == numbers_in(solution) and roman_ending(answer) == roman_ending(solution)
}

fn roman_ending(text: Str) -> [u8] {
  last_other = text.bytes.find_last_where(byte => byte is not 'i' | 'v' | 'x') else return text
  text.bytes[last_other + 1..]
}

// Each number, with the signs that come before it. Letters part one number from the next.
fn numbers_in(text: Str) -> List<List<Char>> {
  var found = List<List<Char>>()
  for run in text.char_list().chunks_by(char => ends_letter(char)) {
    if run.find_last_where(char => is_numeric(char)) is some(last) { found.push(run[..last + 1]) }
  }

  found
}

// Such as 2, ², ½ and Ⅷ.
fn is_numeric(char: Char) -> Bool {
  unicode.category(char) is :decimal_number | :other_number | :letter_number
}

fn is_part_of(part: Str, whole: Str) -> Bool { part.char_count() >= 3 and whole.contains(part) }

// The fewest slips that turn one text into the other. A slip adds, drops or replaces a character,
// or swaps two neighbors, and no character slips twice.
fn edit_distance(from: [Char], to: [Char]) -> Int {
  // Item j of row i is the distance from from[..i] to to[..j]. Only the last three rows are kept.
  var row = List.filled_by(to.size + 1, j => Int(j))
  var above = List.filled(to.size + 1, 0), two_above = List.filled(to.size + 1, 0)
  for i in 1..=from.size {
    swap(edit two_above, edit above)
    swap(edit above, edit row)
    row[0] = i
    for j in 1..=to.size {
      replacing = above[j - 1] + if from[i - 1] == to[j - 1] { 0 } else { 1 }
      row[j] = min(replacing, min(above[j], row[j - 1]) + 1)
      if i > 1 and j > 1 and from[i - 1] == to[j - 2] and from[i - 2] == to[j - 1] {
        row[j] = min(row[j], two_above[j - 2] + 1)
      }
    }
  }

  row[to.size]
}
