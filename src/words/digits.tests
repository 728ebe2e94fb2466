import ../helpers/marks { mark_for }

// No slip is forgiven in a number, though one beside it is.
test mark_for {
  "Apollo 13", "Apollo 11"   => :doubtful
  "Apolo 11", "Apollo 11"    => :typo
  "2.62 miles", "26.2 miles" => :doubtful
  "11h5m", "1h15m"           => :doubtful
  "902x10", "90210"          => :doubtful
  "E=mc³", "E=mc²"           => :doubtful
  "H₂SO₃", "H₂SO₄"           => :doubtful
}

// A number includes the signs before it, but not a unit after it.
test mark_for {
  "273 degrees", "-273 degrees" => :doubtful
  "$50000", "-$50000"           => :doubtful
  "5000km", "5000m"             => :typo
}

// One that's written in letters, or in Chinese or Japanese numerals, is an ordinary word.
test mark_for {
  "Eight", "Eighty"                  => :typo
  "第一次世界大战", "第二次世界大战" => :typo
}

const unsigned = ["1", "5", "11", "15", "1.5", "1,5", "1/5", "²", "³", "₄", "½", "1½", "1¾", "Ⅷ"]
const signed = ["-5", "+5", ".5", "-.5", "$5", "-$5", "⁻²"]

// The word is long enough for two slips, so only the rule about numbers can refuse them.
test "changing a number is never a typo, however it's written, but a slip beside one is" {
  firsts = unsigned[..] + signed[..]
  seconds = unsigned[..] + [""]
  numbers = "{each(firsts)}x{each(seconds)}"
  solution = "{numbers}centimeters"
  expect mark_for("{numbers}centimetres", solution) == :typo
  for first in firsts {
    for second in seconds {
      answer = "{first}x{second}centimeters"
      expect mark_for(answer, solution) != :typo
    }
  }
}
