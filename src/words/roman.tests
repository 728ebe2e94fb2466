import ../helpers/marks { mark_for }

// No slip is forgiven in a final run of I, V and X, whether or not it's a numeral.
test mark_for {
  "Henry VII", "Henry VIII"    => :doubtful
  "Louis XVI", "Louis XIV"     => :doubtful
  "Mississippy", "Mississippi" => :doubtful
}

// Nor is one in a numeral, wherever that is.
test mark_for {
  "Henry VII of England", "Henry VIII of England" => :doubtful
  "Henry VIII of England", "Henry III of England" => :doubtful
  "Henry II of England", "Henry III of England"   => :doubtful
  "Louis XVII of France", "Louis XVIII of France" => :doubtful
  "Super Bowl L", "Super Bowl XL"                 => :doubtful
  "MCMXL", "MCMXC"                                => :doubtful
  "MCMXD", "MCMXC"                                => :doubtful
}

// A numeral may have brackets or an ending.
test mark_for {
  "Henry (VII)", "Henry (VIII)"             => :doubtful
  "Henry the VIIth", "Henry the VIIIth"     => :doubtful
  "Henry VII's wives", "Henry VIII's wives" => :doubtful
  "Henry VIIIs wives", "Henry VIII's wives" => :right
}

// The words beside a numeral keep their typos.
test mark_for {
  "Hnery VIII", "Henry VIII"                     => :typo
  "Henry III of Englend", "Henry III of England" => :typo
  "Henry VIII's wifes", "Henry VIII's wives"     => :typo
  "Henri (VIII)", "Henry (VIII)"                 => :typo
}

// So do words that only look like one.
test mark_for {
  "Cival War", "Civil War"    => :typo
  "Civel War", "Civil War"    => :typo
  "Vivad", "Vivid"            => :typo
  "Lileth", "Lilith"          => :typo
  "Henry(VII)", "Henry(VIII)" => :typo
}

const roman_values = [
  ("M", 1000),
  ("CM", 900),
  ("D", 500),
  ("CD", 400),
  ("C", 100),
  ("XC", 90),
  ("L", 50),
  ("XL", 40),
  ("X", 10),
  ("IX", 9),
  ("V", 5),
  ("IV", 4),
  ("I", 1),
]

fn as_roman(number: Int) -> Text {
  var text = "", left = number
  for (letters, value) in roman_values {
    text.add(letters.repeat(left / value))
    left = left % value
  }

  text
}

// Each way of dropping, replacing, doubling or swapping one character of an ASCII word.
fn single_slips(word: Str) -> List<Text> {
  var slips = List<Text>()
  for at in 0..word.size {
    (before, char, after) = (word[..at], word[at..at + 1], word[at + 1..])
    for typed in ["", "D", char.repeat(2)] { slips.push("{before}{typed}{after}") }
    if not after.is_empty() { slips.push("{before}{after[..1]}{char}{after[1..]}") }
  }

  slips
}

type Numeral = Int where 1 <= it <= 3_999

test "no slip is forgiven anywhere in a numeral, with any ending or brackets" (number: Numeral) {
  for ending in ["", "'s", "S", "st", "nd", "rd", "th"] {
    for (open, close) in [("", ""), ("(", ")"), ("[", ""), ("", ")\}")] {
      word = "{open}{as_roman(number)}{ending}{close}"
      solution = "Henry {word} wives"
      expect mark_for("Henri {word} wives", solution) == :typo
      for slip in single_slips(word) { expect mark_for("Henry {slip} wives", solution) != :typo }
    }
  }
}

test "a word of a numeral's letters keeps its typo, unless it's standard or only I, V, X and L" {
  standard = Set.of(List.filled_by(3_999, i => as_roman(i + 1)))
  for numeral in standard {
    for letter in ["", "I", "V", "X", "L", "C", "D", "M"] {
      for word in ["{letter}{numeral}", "{numeral}{letter}"] {
        is_protected =
          word.size < 5 or standard.has(word) or word.bytes.all(byte => "IVXL".has(byte))
        expect (word, mark_for("Z{word[1..]} Z", "{word} Z") == :typo) == (word, not is_protected)
      }
    }
  }
}
