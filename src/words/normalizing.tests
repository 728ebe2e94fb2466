import ../helpers/marks { mark_for }

test normalize {
  "  São   PAULO! "   => "saopaulo"
  "Sa\u{303}o Paulo"  => "saopaulo"
  "St. John’s"        => "stjohns"
  "Straße"            => "strasse"
  "Catch-22"          => "catch22"
  "zero\u{200b}width" => "zerowidth"
  "C++"               => "c++"
  "anti-“hero”"       => "antihero"
  "A-"                => "a-"
  "-40"               => "-40"
  "3.14."             => "3.14"
  "1  1/2"            => "1 1/2"
  "1, 2"              => "1 2"
  "1\u{200b}2"        => "12"
  "AC / DC"           => "acdc"
  "x / .5"            => "x/.5"
  "x - (y)"           => "x-(y)"
  "6' - 2\""          => "6-2"
  "3.-a"              => "3-a"
  "Colt ,45"          => "colt,45"
  "𝟑/a"               => "𝟑a"
  "❤\u{fe0f}/a"       => "❤/a"
  "?"                 => "?"
  "½."                => "½"
  "東京"              => "東京"
}

// Case and accents make no difference, and some phonetic letters are read as plain ones.
test mark_for {
  "new-york", "New York" => :right
  "s", "ʃ"               => :right
}

test "neither a character's case nor how its accent is encoded makes another answer" {
  for code in 0x21..0x1_f000 {
    char = Char.of(u32(code)) else continue
    typed = "a{char}b"
    for other in [unicode.upper(typed), unicode.lower(typed), unicode.nfd(typed)] {
      if other != typed {
        expect (typed, normalize(other)) == (typed, normalize(typed))
      }
    }
  }
}

// Invisible characters make no difference.
test mark_for {
  "\u{2764}", "\u{2764}\u{fe0f}" => :right
  "Paris\u{200b}", "Paris"       => :right
}

// Two numbers are never run together. punctuation.tests tries generated punctuation between them.
test mark_for {
  "62", "6'2\""     => :doubtful
  "6' 2\"", "6'2\"" => :right
}
