test normalize {
  "  São   PAULO! "   => "saopaulo"
  "Sa\u{303}o Paulo"  => "saopaulo"
  "St. John’s"        => "stjohns"
  "Straße"            => "strasse"
  "Catch-22"          => "catch22"
  "zero\u{200b}width" => "zerowidth"
  "C++"               => "c++"
  "A-"                => "a-"
  "-40"               => "-40"
  "3.14."             => "3.14"
  "1  1/2"            => "1 1/2"
  "1, 2"              => "1 2"
  "AC / DC"           => "ac/dc"
  "𝟑/a"               => "𝟑a"
  "❤\u{fe0f}/a"       => "❤/a"
  "?"                 => "?"
  "東京"              => "東京"
}

table Piece       | text: Str | is_digit: Bool {
  latin           | "R"       | false
  accented        | "é"       | false
  cyrillic        | "ж"       | false
  with_vowel_sign | "दी"      | false
  digit           | "2"       | true
  arabic_digit    | "٣"       | true
}

table Joint | text: Str {
  nothing   | ""
  space     | " "
  hyphen    | "-"
  full_stop | "."
  slash     | "/"
}

// Each piece after the first comes with two ways of joining it on.
test "how letters and digits are joined only makes a difference between two digits" (
  first: Piece,
  rest: List<(Joint, Joint, Piece)>,
) {
  var one = "{first.text}", other = "{first.text}", last = first, is_same_answer = true
  for (joint, other_joint, piece) in rest {
    one.add("{joint.text}{piece.text}")
    other.add("{other_joint.text}{piece.text}")
    if last.is_digit and piece.is_digit and joint != other_joint { is_same_answer = false }
    expect (normalize(one) == normalize(other)) == is_same_answer
    last = piece
  }
}

test "a hyphen or a slash counts at either end of a word" {
  (mark, piece) = (each("-", "/"), each(Piece.all).text)
  (left, right) = each(("", piece), (piece, ""), ("a ", piece), (piece, " a"))
  expect normalize("{left}{mark}{right}") != normalize("{left}{right}")
}

fn likeness(answer: Str, solution: Str) -> Likeness {
  compare(normalize(answer), normalize(solution))
}

test likeness {
  "new-york", "New York"           => :same
  "Canbera", "Canberra"            => :typo
  "Pairs", "Paris"                 => :typo
  "Shwarzeneger", "Schwarzenegger" => :typo
  "Shwarzenager", "Schwarzenegger" => :similar
  "Масква", "Москва"               => :typo
  "Iran", "Iraq"                   => :similar
  "Austria", "Australia"           => :similar
  "Apollo 13", "Apollo 11"         => :similar
  "Henry VII", "Henry VIII"        => :similar
  "Louis XVI", "Louis XIV"         => :similar
  "Hnery VIII", "Henry VIII"       => :typo
  "Apolo 11", "Apollo 11"          => :typo
  "273 degrees", "-273 degrees"    => :similar
  "2.62 miles", "26.2 miles"       => :similar
  "Bach", "Johann Sebastian Bach"  => :similar
  "Lima or Quito", "Lima"          => :similar
  "a", "Canberra"                  => :different
  "Sydney", "Canberra"             => :different
  "B", "A"                         => :different
}

// Tries every slip at the start of the text.
fn slow_distance(from: [Char], to: [Char]) -> Int {
  if from.is_empty() or to.is_empty() { return from.size + to.size }
  var best = slow_distance(from[1..], to[1..]) + if from[0] == to[0] { 0 } else { 1 }
  best = min(best, 1 + min(slow_distance(from[1..], to), slow_distance(from, to[1..])))
  if from is [a, b, ..] and to is [c, d, ..] and a == d and b == c {
    best = min(best, 1 + slow_distance(from[2..], to[2..]))
  }

  best
}

type Letter = u8 where 'a' <= it <= 'c'
type ShortWord = List<Letter> where it.size <= 6

test "the edit distance agrees with trying every slip" (first: ShortWord, second: ShortWord) {
  (from, to) = (first.map(letter => Char(letter)), second.map(letter => Char(letter)))
  expect edit_distance(from, to) == slow_distance(from, to)
}
