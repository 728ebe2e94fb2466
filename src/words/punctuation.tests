import ../helpers/marks { mark_for }
import ./normalizing { normalize, normalized_parts }

// Everyday punctuation makes no difference.
test mark_for {
  "Help…", "Help!"  => :right
  "¡Help!", "Help!" => :right
  "«Help»", "Help!" => :right
  "„Help“", "Help"  => :right
}

// Other quotation marks count, and so do brackets.
test mark_for {
  "‹Help›", "Help" => :doubtful
  "2x+1", "2(x+1)" => :doubtful
}

// A slash, or a hyphen with spaces on both sides, makes no difference between two words.
test mark_for {
  "ACDC", "AC/DC"                                        => :right
  "7 - Eleven", "7-Eleven"                               => :right
  "Queen Bohemian Rhapsody", "Queen - Bohemian Rhapsody" => :right
}

// Nor does a hyphen directly between them, even after a full stop or an apostrophe.
test mark_for {
  "7 Eleven", "7-Eleven"              => :right
  "vitamin-c", "Vitamin C"            => :right
  "1.6e19", "1.6e-19"                 => :right
  "U.S.-Mexico", "US-Mexico"          => :right
  "Jack-o'-lantern", "Jack-o-lantern" => :right
}

// Any other hyphen or slash counts.
test mark_for {
  "O blood", "O- blood"   => :doubtful
  "minus -40", "minus 40" => :doubtful
  "40", "-40"             => :doubtful
  "A", "A-"               => :doubtful
  "O-.", "O"              => :wrong
  "A, B-", "A-, B-"       => :doubtful
  "21", "2 - 1"           => :doubtful
  "21", "2-1"             => :doubtful
  "12", "1 / 2"           => :doubtful
  "12", "1/2"             => :doubtful
}

// . , : ; count directly before a digit, unless they directly follow a letter.
test mark_for {
  "314", "3.14"                             => :doubtful
  "316", "3:16"                             => :doubtful
  "Colt 45", "Colt .45"                     => :doubtful
  "Chanel No.5", "Chanel No. 5"             => :right
  "Blade Runner:2049", "Blade Runner: 2049" => :right
  "Paris,1900", "Paris, 1900"               => :right
}

// ## Generated answers

table Piece       | text: Str | is_digit: Bool {
  latin           | "R"       | false
  accented        | "é"       | false
  cyrillic        | "ж"       | false
  with_vowel_sign | "दी"      | false
  digit           | "2"       | true
  arabic_digit    | "٣"       | true
}

// The last three columns are what counts of it.
table Joint      | text: Str | between_digits: Str | from_letter_to_digit: Str | before_letter: Str {
  nothing        | ""        | ""                  | ""                        | ""
  space          | " "       | " "                 | ""                        | ""
  hyphen         | "-"       | "-"                 | ""                        | ""
  spaced_hyphen  | " - "     | "-"                 | ""                        | ""
  leading_minus  | " -"      | "-"                 | "-"                       | "-"
  trailing_minus | "- "      | "-"                 | "-"                       | "-"
  full_stop      | "."       | "."                 | ""                        | ""
  leading_point  | " ."      | "."                 | "."                       | ""
  slash          | "/"       | "/"                 | ""                        | ""
  spaced_slash   | " / "     | "/"                 | ""                        | ""
  leading_slash  | " /"      | "/"                 | ""                        | ""
  trailing_slash | "/  "     | "/"                 | ""                        | ""
  comma          | ","       | ","                 | ""                        | ""
  colon          | ":"       | ":"                 | ""                        | ""
  semicolon      | ";"       | ";"                 | ""                        | ""
  bracket        | "("       | "("                 | "("                       | "("
}

// Each piece after the first comes with two ways of joining it on.
test "two ways of joining letters and digits differ exactly where what counts of them does" (
  first: Piece,
  rest: List<(Joint, Joint, Piece)>,
) {
  var one = "{first.text}", other = "{first.text}", last = first, is_same_answer = true
  for (joint, other_joint, piece) in rest {
    one.add("{joint.text}{piece.text}")
    other.add("{other_joint.text}{piece.text}")
    is_same_joint = if last.is_digit and piece.is_digit {
      joint.between_digits == other_joint.between_digits
    } else if piece.is_digit {
      joint.from_letter_to_digit == other_joint.from_letter_to_digit
    } else {
      joint.before_letter == other_joint.before_letter
    }

    if not is_same_joint { is_same_answer = false }
    expect (normalize(one) == normalize(other)) == is_same_answer
    last = piece
  }
}

test "a full stop or an apostrophe after a letter doesn't change how a hyphen or a slash is read" {
  (left, right) = (each(Piece.all.filter(piece => not piece.is_digit)).text, each(Piece.all).text)
  for joint in Joint.all.filter(joint => joint.between_digits is "-" | "/") {
    for mark in [".", "'", "’"] {
      expect normalized_parts("{left}{mark}{joint.text}{right}")
        == normalized_parts("{left}{joint.text}{right}")
    }
  }
}

test "a slash or a spaced hyphen parts two titles, whatever everyday punctuation they have" {
  dressings = [("", ""), ("\"", "\""), ("« ", " »"), ("¡", "!"), ("¿", " ?"), ("…", "...")]
  joint = each(" - ", "/", " /", "/ ", " / ")
  for (open, close) in dressings {
    for (next_open, next_close) in dressings {
      parts = normalized_parts("{open}Wham{close}{joint}{next_open}Freedom{next_close}")
      expect parts.filter(part => not part.is_empty()) == ["wham", "freedom"]
    }
  }
}

test "a hyphen or a slash counts at either end of a word, apart from a slash between two" {
  (mark, piece) = (each("-", "/"), each(Piece.all).text)
  endings = ["", " a", ".", ", a", ",a", ")", "\"", "\" a", "!", "/a", "\u{200b}"]
  for (left, right) in endings.map(ending => (piece, ending)) + [("", piece), ("a ", piece)] {
    is_ignored = mark == "/" and (left == "a " or right is " a" | ", a" | ",a" | "\" a")
    expect (normalize("{left}{mark}{right}") == normalize("{left}{right}")) == is_ignored
  }
}

// The characters whose reading depends on their neighbors, and some for them to stand beside.
table Key           | text: Str | is_everyday: Bool {
  letter            | "a"       | false
  digit             | "1"       | false
  hyphen            | "-"       | false
  slash             | "/"       | false
  bracket           | ")"       | false
  space             | " "       | true
  full_stop         | "."       | true
  comma             | ","       | true
  colon             | ":"       | true
  semicolon         | ";"       | true
  apostrophe        | "’"       | true
  quote             | "\""      | true
  bang              | "!"       | true
  query             | "?"       | true
  ellipsis          | "…"       | true
  opening_bang      | "¡"       | true
  opening_query     | "¿"       | true
  opening_guillemet | "«"       | true
  closing_guillemet | "»"       | true
}

fn text_of(keys: [Key]) -> Text { keys.map(key => key.text).join("") }

test "everyday punctuation after an answer never makes it another answer" (keys: List<Key>) {
  for size in 0..=keys.size {
    answer = "a{text_of(keys[..size])}"
    ending = text_of(keys[size..].filter(key => key.is_everyday))
    expect normalize("{answer}{ending}") == normalize(answer)
  }
}

test "an ellipsis is three full stops, wherever it is" (keys: List<Key>) {
  for size in 0..=keys.size {
    (before, after) = (text_of(keys[..size]), text_of(keys[size..]))
    expect normalize("{before}…{after}") == normalize("{before}...{after}")
  }
}

test "a minus is never lost, whatever is on the far side of its space" (keys: List<Key>) {
  for size in 0..=keys.size {
    expect normalize("{text_of(keys[..size])} -40").ends_with("-40")
    expect normalize("O- {text_of(keys[size..])}").starts_with("o-")
  }
}

fn digit_runs(text: Str) -> List<Text> {
  unicode
    .split_where(text, char => not char.is_digit())
    .filter(run => not run.is_empty())
    .map(run => "{run}")
}

test "no two numbers are ever run together, and none is cut in two" (keys: List<Key>) {
  for size in 0..=keys.size {
    answer = "1{text_of(keys[..size])}2"
    expect digit_runs(normalize(answer)) == digit_runs(answer)
  }
}
