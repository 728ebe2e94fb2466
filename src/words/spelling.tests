import unicode
import ./normalizing { normalize }

test normalize {
  "  São   PAULO! "   => "saopaulo"
  "Sa\u{303}o Paulo"  => "saopaulo"
  "St. John’s"        => "stjohns"
  "Straße"            => "strasse"
  "Catch-22"          => "catch22"
  "zero\u{200b}width" => "zerowidth"
  "C++"               => "c++"
  "anti-“hero”"       => "antihero"
  "A-"                => "a-"
  "-40"               => "-40"
  "3.14."             => "3.14"
  "1  1/2"            => "1 1/2"
  "1, 2"              => "1 2"
  "1\u{200b}2"        => "12"
  "AC / DC"           => "acdc"
  "x / .5"            => "x/.5"
  "x - (y)"           => "x-(y)"
  "6' - 2\""          => "6-2"
  "3.-a"              => "3-a"
  "Colt ,45"          => "colt,45"
  "𝟑/a"               => "𝟑a"
  "❤\u{fe0f}/a"       => "❤/a"
  "?"                 => "?"
  "½."                => "½"
  "東京"              => "東京"
}

test "neither a character's case nor how its accent is encoded makes another answer" {
  for code in 0x21..0x1_f000 {
    char = Char.of(u32(code)) else continue
    typed = "a{char}b"
    for other in [unicode.upper(typed), unicode.lower(typed), unicode.nfd(typed)] {
      if other != typed {
        expect (typed, normalize(other)) == (typed, normalize(typed))
      }
    }
  }
}

table Piece       | text: Str | is_digit: Bool {
  latin           | "R"       | false
  accented        | "é"       | false
  cyrillic        | "ж"       | false
  with_vowel_sign | "दी"      | false
  digit           | "2"       | true
  arabic_digit    | "٣"       | true
}

// The last three columns are what counts of it.
table Joint      | text: Str | between_digits: Str | from_letter_to_digit: Str | before_letter: Str {
  nothing        | ""        | ""                  | ""                        | ""
  space          | " "       | " "                 | ""                        | ""
  hyphen         | "-"       | "-"                 | ""                        | ""
  spaced_hyphen  | " - "     | "-"                 | ""                        | ""
  leading_minus  | " -"      | "-"                 | "-"                       | "-"
  trailing_minus | "- "      | "-"                 | "-"                       | "-"
  full_stop      | "."       | "."                 | ""                        | ""
  leading_point  | " ."      | "."                 | "."                       | ""
  slash          | "/"       | "/"                 | ""                        | ""
  spaced_slash   | " / "     | "/"                 | ""                        | ""
  leading_slash  | " /"      | "/"                 | ""                        | ""
  trailing_slash | "/  "     | "/"                 | ""                        | ""
  comma          | ","       | ","                 | ""                        | ""
  colon          | ":"       | ":"                 | ""                        | ""
  semicolon      | ";"       | ";"                 | ""                        | ""
  bracket        | "("       | "("                 | "("                       | "("
}

// Each piece after the first comes with two ways of joining it on.
test "two ways of joining letters and digits differ exactly where what counts of them does" (
  first: Piece,
  rest: List<(Joint, Joint, Piece)>,
) {
  var one = "{first.text}", other = "{first.text}", last = first, is_same_answer = true
  for (joint, other_joint, piece) in rest {
    one.add("{joint.text}{piece.text}")
    other.add("{other_joint.text}{piece.text}")
    is_same_joint = if last.is_digit and piece.is_digit {
      joint.between_digits == other_joint.between_digits
    } else if piece.is_digit {
      joint.from_letter_to_digit == other_joint.from_letter_to_digit
    } else {
      joint.before_letter == other_joint.before_letter
    }

    if not is_same_joint { is_same_answer = false }
    expect (normalize(one) == normalize(other)) == is_same_answer
    last = piece
  }
}

test "a full stop or an apostrophe after a letter doesn't change how a hyphen or a slash is read" {
  (left, right) = (each(Piece.all.filter(piece => not piece.is_digit)).text, each(Piece.all).text)
  for joint in Joint.all.filter(joint => joint.between_digits is "-" | "/") {
    for mark in [".", "'", "’"] {
      expect normalized_parts("{left}{mark}{joint.text}{right}")
        == normalized_parts("{left}{joint.text}{right}")
    }
  }
}

test "a slash or a spaced hyphen parts two titles, whatever everyday punctuation they have" {
  dressings = [("", ""), ("\"", "\""), ("« ", " »"), ("¡", "!"), ("¿", " ?"), ("…", "...")]
  joint = each(" - ", "/", " /", "/ ", " / ")
  for (open, close) in dressings {
    for (next_open, next_close) in dressings {
      parts = normalized_parts("{open}Wham{close}{joint}{next_open}Freedom{next_close}")
      expect parts.filter(part => not part.is_empty()) == ["wham", "freedom"]
    }
  }
}

test "a hyphen or a slash counts at either end of a word, apart from a slash between two" {
  (mark, piece) = (each("-", "/"), each(Piece.all).text)
  endings = ["", " a", ".", ", a", ",a", ")", "\"", "\" a", "!", "/a", "\u{200b}"]
  for (left, right) in endings.map(ending => (piece, ending)) + [("", piece), ("a ", piece)] {
    is_ignored = mark == "/" and (left == "a " or right is " a" | ", a" | ",a" | "\" a")
    expect (normalize("{left}{mark}{right}") == normalize("{left}{right}")) == is_ignored
  }
}

// The characters whose reading depends on their neighbors, and some for them to stand beside.
table Key           | text: Str | is_everyday: Bool {
  letter            | "a"       | false
  digit             | "1"       | false
  hyphen            | "-"       | false
  slash             | "/"       | false
  bracket           | ")"       | false
  space             | " "       | true
  full_stop         | "."       | true
  comma             | ","       | true
  colon             | ":"       | true
  semicolon         | ";"       | true
  apostrophe        | "’"       | true
  quote             | "\""      | true
  bang              | "!"       | true
  query             | "?"       | true
  ellipsis          | "…"       | true
  opening_bang      | "¡"       | true
  opening_query     | "¿"       | true
  opening_guillemet | "«"       | true
  closing_guillemet | "»"       | true
}

fn text_of(keys: [Key]) -> Text { keys.map(key => key.text).join("") }

test "everyday punctuation after an answer never makes it another answer" (keys: List<Key>) {
  for size in 0..=keys.size {
    answer = "a{text_of(keys[..size])}"
    ending = text_of(keys[size..].filter(key => key.is_everyday))
    expect normalize("{answer}{ending}") == normalize(answer)
  }
}

test "an ellipsis is three full stops, wherever it is" (keys: List<Key>) {
  for size in 0..=keys.size {
    (before, after) = (text_of(keys[..size]), text_of(keys[size..]))
    expect normalize("{before}…{after}") == normalize("{before}...{after}")
  }
}

test "a minus is never lost, whatever is on the far side of its space" (keys: List<Key>) {
  for size in 0..=keys.size {
    expect normalize("{text_of(keys[..size])} -40").ends_with("-40")
    expect normalize("O- {text_of(keys[size..])}").starts_with("o-")
  }
}

fn digit_runs(text: Str) -> List<Text> {
  unicode
    .split_where(text, char => not char.is_digit())
    .filter(run => not run.is_empty())
    .map(run => "{run}")
}

test "no two numbers are ever run together, and none is cut in two" (keys: List<Key>) {
  for size in 0..=keys.size {
    answer = "1{text_of(keys[..size])}2"
    expect digit_runs(normalize(answer)) == digit_runs(answer)
  }
}

fn mark_for(answer: Str, solution: Str) -> Mark { mark(normalize(answer), [solution]) }

test mark_for {
  "new-york", "New York"             => :right
  "Canbera", "Canberra"              => :typo
  "Pairs", "Paris"                   => :typo
  "Shwarzeneger", "Schwarzenegger"   => :typo
  "Shwarzenager", "Schwarzenegger"   => :doubtful
  "Масква", "Москва"                 => :typo
  "Iran", "Iraq"                     => :doubtful
  "Austria", "Australia"             => :doubtful
  "Apollo 13", "Apollo 11"           => :doubtful
  "Henry VII", "Henry VIII"          => :doubtful
  "Louis XVI", "Louis XIV"           => :doubtful
  "Hnery VIII", "Henry VIII"         => :typo
  "Apolo 11", "Apollo 11"            => :typo
  "Spider-Men", "Spider-Man"         => :doubtful
  "Alpha/Zeta", "Alpha/Beta"         => :doubtful
  "Alpha Zeta", "Alpha / Beta"       => :doubtful
  "UK-Mexico", "U.S.-Mexico"         => :doubtful
  "Rone,1900", "Rome,1900"           => :typo
  "St.Pawl", "St.Paul"               => :typo
  "St.Pawl", "St. Paul"              => :doubtful
  "Liam O'Dee", "Liam O'Dea"         => :doubtful
  "Liam O'Shee", "Liam O'Shea"       => :typo
  "Mamma e Figli", "Mamma ! Figli"   => :typo
  "Vitaminn C", "Vitamin C"          => :typo
  "Vitamins C", "Vitamin C"          => :doubtful
  "Cival War", "Civil War"           => :typo
  "Apolo 11 1969", "Apollo 11 1969"  => :typo
  "Bay1 2nd floor", "Day1 2nd floor" => :doubtful
  "Day1 2nd flor", "Day1 2nd floor"  => :typo
  "????", "?????"                    => :doubtful
  "273 degrees", "-273 degrees"      => :doubtful
  "2.62 miles", "26.2 miles"         => :doubtful
  "Bach", "Johann Sebastian Bach"    => :doubtful
  "Lima or Quito", "Lima"            => :doubtful
  "a", "Canberra"                    => :wrong
  "Sydney", "Canberra"               => :wrong
  "B", "A"                           => :wrong
}

// `counted` is what counts of it, in a text that has no letter or digit.
table Sign         | text: Str  | counted: Str {
  dot              | "."        | "."
  dash             | "-"        | "-"
  comma            | ","        | ","
  colon            | ":"        | ":"
  semicolon        | ";"        | ";"
  ellipsis         | "…"        | "..."
  slash            | "/"        | "/"
  bracket          | ")"        | ")"
  emoji            | "🙂"       | "🙂"
  space            | " "        | ""
  wide_space       | "\u{3000}" | ""
  zero_width       | "\u{200b}" | ""
  invisible_letter | "\u{3164}" | ""
  quote            | "\""       | ""
  query            | "?"        | ""
  bang             | "!"        | ""
}

fn typed_as(signs: [Sign]) -> Text { signs.map(sign => sign.text).join("") }

// "?" isn't "!", so those count if nothing else does.
fn counted_of(signs: [Sign]) -> Text {
  counted = signs.map(sign => sign.counted).join("")
  if not counted.is_empty() { return counted }
  typed_as(signs.filter(sign => sign is :quote | :query | :bang))
}

type Signs = List<Sign> where it.size <= 14

test "with no letter or digit, an answer scores exactly if what counts of it is the solution's" (
  solution: Signs,
) {
  var answers = List<List<Sign>>()
  for at in 0..=solution.size {
    rest = solution[min(at + 1, solution.size)..]
    answers.push(solution[..at] + rest)
    for sign in Sign.all {
      answers += [solution[..at] + [sign] + solution[at..], solution[..at] + [sign] + rest]
    }
  }

  for answer in answers {
    found = mark_for(typed_as(answer), typed_as(solution))
    expect (answer, found is :right) == (answer, counted_of(answer) == counted_of(solution))
    expect (answer, found) != (answer, :typo)
  }
}

fn as_tags(region: Str) -> Text {
  region.bytes.map(byte => "{Char.of(0xe_0000 + u32(byte)) else panic("it's a tag")}").join("")
}

// With no region, this is the plain black flag.
fn flag_of(region: Str) -> Text {
  if region.is_empty() { "🏴" } else { "🏴{as_tags(region)}\u{e007f}" }
}

test "no flag scores for another, however alike their tags are, and whatever is around them" {
  regions = ["", "gbsct", "gbeng", "gbwls", "ustx", "ustn", "usnt", "ust"]
  (before, after) = (each("", "Up ", "Glasgow", "Northumberland ", "🏴"), each("", "!", "forever"))
  for region in regions {
    for other in regions {
      found = mark_for("{before}{flag_of(other)}{after}", "{before}{flag_of(region)}{after}")
      expect (other, region, found)
        == (other, region, if other == region { :right } else { :doubtful })
    }
  }
}

test "a flag is one character, so its tags change nothing about the slips beside it" {
  flag = flag_of(each("", "gbsct"))
  expect mark_for("Scotlnd{flag}", "Scotland{flag}") == :typo
  expect mark_for("Scotland", "Scotland{flag}") == :typo
  expect mark_for("Scotland{flag}", "Scotland") == :typo
  expect mark_for("Air{flag}", "Ayr{flag}") == :doubtful
  expect mark_for("Lima{flag}", "Oslo{flag}") == :wrong
}

test "no invisible character makes a difference, unless it's one of a flag's tags" {
  scotland = flag_of("gbsct")
  for code in 0x80..0xe_1000 {
    char = Char.of(u32(code)) else continue
    if not unicode.is_default_ignorable(char) { continue }
    for text in ["Paris", "❤", "?", "🏴", scotland] {
      expect normalize("{char}{text}{char}") == normalize(text)
    }

    if not (0xe_0020 <= code <= 0xe_007f) {
      expect normalize(scotland.char_list().map(own => "{own}{char}").join(""))
        == normalize(scotland)
    }
  }

  tags = "{as_tags("gbsct")}\u{e007f}"
  for text in ["Paris", "❤", "🏴 ", scotland] {
    expect normalize("{text}{tags}") == normalize(text)
  }
}

test "changing a short word or a Roman numeral is never a typo, whatever is around it" {
  words = [
    "C", "D", "II", "III", "L", "XL", "XVII", "XVIII", "XXVIII", "York", "Yrok", "O'Dea", "Ode",
  ]
  joint = each(" ", "-", "/")
  before = each("", "Vitamin{joint}", "Nebuchadnezzar{joint}")
  after = each("", "{joint}South", "{joint}Massachusetts")
  for word in words {
    for other in words {
      expect mark_for("{before}{other}{after}", "{before}{word}{after}") != :typo
    }
  }
}

const roman_values = [
  ("M", 1000),
  ("CM", 900),
  ("D", 500),
  ("CD", 400),
  ("C", 100),
  ("XC", 90),
  ("L", 50),
  ("XL", 40),
  ("X", 10),
  ("IX", 9),
  ("V", 5),
  ("IV", 4),
  ("I", 1),
]

fn as_roman(number: Int) -> Text {
  var text = "", left = number
  for (letters, value) in roman_values {
    text.add(letters.repeat(left / value))
    left = left % value
  }

  text
}

// Each way of dropping, replacing, doubling or swapping one character of an ASCII word.
fn single_slips(word: Str) -> List<Text> {
  var slips = List<Text>()
  for at in 0..word.size {
    (before, char, after) = (word[..at], word[at..at + 1], word[at + 1..])
    for typed in ["", "D", char.repeat(2)] { slips.push("{before}{typed}{after}") }
    if not after.is_empty() { slips.push("{before}{after[..1]}{char}{after[1..]}") }
  }

  slips
}

type Numeral = Int where 1 <= it <= 3_999

test "no slip is forgiven anywhere in a numeral, with any ending or brackets" (number: Numeral) {
  for ending in ["", "'s", "S", "st", "nd", "rd", "th"] {
    for (open, close) in [("", ""), ("(", ")"), ("[", ""), ("", ")\}")] {
      word = "{open}{as_roman(number)}{ending}{close}"
      solution = "Henry {word} wives"
      expect mark_for("Henri {word} wives", solution) == :typo
      for slip in single_slips(word) { expect mark_for("Henry {slip} wives", solution) != :typo }
    }
  }
}

test "a word of a numeral's letters keeps its typo, unless it's standard or only I, V, X and L" {
  standard = Set.of(List.filled_by(3_999, i => as_roman(i + 1)))
  for numeral in standard {
    for letter in ["", "I", "V", "X", "L", "C", "D", "M"] {
      for word in ["{letter}{numeral}", "{numeral}{letter}"] {
        is_protected =
          word.size < 5 or standard.has(word) or word.bytes.all(byte => "IVXL".has(byte))
        expect (word, mark_for("Z{word[1..]} Z", "{word} Z") == :typo) == (word, not is_protected)
      }
    }
  }
}

const unsigned = ["1", "5", "11", "15", "1.5", "1,5", "1/5", "²", "³", "₄", "½", "1½", "1¾", "Ⅷ"]
const signed = ["-5", "+5", ".5", "-.5", "$5", "-$5", "⁻²"]

// The word is long enough for two slips, so only the rule about numbers can refuse them.
test "changing a number is never a typo, however it's written, but a slip beside one is" {
  firsts = unsigned[..] + signed[..]
  seconds = unsigned[..] + [""]
  numbers = "{each(firsts)}x{each(seconds)}"
  solution = "{numbers}centimeters"
  expect mark_for("{numbers}centimetres", solution) == :typo
  for first in firsts {
    for second in seconds {
      answer = "{first}x{second}centimeters"
      expect mark_for(answer, solution) != :typo
    }
  }
}

// One way of misspelling a solution. `slipped` has a word's index for each slip in that word.
data Misspelling { text: Text = "", slips: Int = 0, slipped: List<Int> = [] }

// Lists every way of making up to `budget` slips in letters[at..]. Each letter comes with the index
// of its word, and a slip types an a or a b.
fn misspellings(
  letters: [(Char, Int)],
  at: Size,
  budget: Int,
  start: Misspelling,
) -> List<Misspelling> {
  // What's typed next, how many letters it stands for, and the words that it's a slip in.
  var moves = List<(Text, Int, List<Int>)>()
  neighbors = letters[max(at - 1, 0)..min(at + 1, letters.size)].map(letter => letter.1)
  for typed in ["a", "b"] { moves.push((typed, 0, neighbors)) }
  if letters[at..] is [(char, word), ..] {
    moves.push(("{char}", 1, []))
    for typed in ["", "a", "b"] { moves.push((typed, 1, [word])) }
  }

  if letters[at..] is [(char, word), (next, next_word), ..] {
    moves.push(("{next}{char}", 2, [word, next_word]))
  }

  var found: List<Misspelling> = if at == letters.size { [start] } else { [] }
  for (typed, size, words) in moves {
    slips = start.slips + if words.is_empty() { 0 } else { 1 }
    if slips > budget { continue }
    longer = Misspelling {
      text: start.text + typed,
      slips,
      slipped: start.slipped + Set.of(words).keys(),
    }

    found.append(misspellings(letters, at + size, budget, longer))
  }

  found
}

// With so few letters, a slip can often be placed in several ways.
table Word | text: Str      | forgiven: Int {
  one      | "a"            | 0
  four     | "baab"         | 0
  five     | "abbab"        | 1
  numeral  | "xlvil"        | 0
  eleven   | "babaabbabab"  | 1
  twelve   | "aababbababba" | 2
}

fn expect_every_misspelling_marked(words: [Word]) {
  solution = words.map(word => word.text).join(" ")
  var letters = List<(Char, Int)>()
  for index, word in words {
    for char in word.text.chars { letters.push((char, index)) }
  }

  budget = [5, 12].count(size => letters.size >= size)
  for answer, ways in misspellings(letters, 0, budget, Misspelling {}).group_by(way => way.text) {
    fewest = ways.map(way => way.slips).min()
    fits = ways.any(way => {
      way.slips == fewest
        and way.slipped.all(
          word => way.slipped.count(other => other == word) <= words[word].forgiven
        )
    })

    expected: Mark = if fewest == 0 { :right } else if fits { :typo } else { :doubtful }
    expect (answer, mark_for(answer, solution)) == (answer, expected)
  }
}

test "a misspelling is a typo exactly if its fewest slips can be shared out among the words" {
  set_time_limit(120s)
  (first, last) = (each(Word.all), each(Word.all))
  expect_every_misspelling_marked([first, last])
  expect_every_misspelling_marked([first, :one, :five])
}
