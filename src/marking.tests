import ./question { Spelling }

fn mark_for_mumbai(answer: Str) -> Mark {
  mark(meaning_of(:word, answer), :word(["Mumbai", "Bombay"]))
}

test mark_for_mumbai {
  "MUMBAI"      => :right
  "bombay."     => :right
  "Bomby"       => :typo
  "Bombai"      => :doubtful
  "Navi Mumbai" => :doubtful
  "Delhi"       => :wrong
}

fn mark_for(answer: Str, solution: Spelling) -> Mark {
  mark(meaning_of(:word, answer), :word([solution]))
}

test mark_for {
  "Chanel No.5", "Chanel No. 5"                   => :right
  "7 Eleven", "7-Eleven"                          => :right
  "ACDC", "AC/DC"                                 => :right
  "Queen Bohemian Rhapsody", "Queen - Bohemian Rhapsody" => :right
  "Queen Bohemian Rapsody", "Queen - Bohemian Rhapsody" => :typo
  "Vitamin D", "Vitamin - C"                      => :doubtful
  "7 - Eleven", "7-Eleven"                        => :right
  "U.S.-Mexico", "US-Mexico"                      => :right
  "Jack-o'-lantern", "Jack-o-lantern"             => :right
  "Blade Runner:2049", "Blade Runner: 2049"       => :right
  "Paris,1900", "Paris, 1900"                     => :right
  "Help…", "Help!"                                => :right
  "¡Help!", "Help!"                               => :right
  "«Help»", "Help!"                               => :right
  "O blood", "O- blood"                           => :doubtful
  "minus -40", "minus 40"                         => :doubtful
  "21", "2 - 1"                                   => :doubtful
  "12", "1 / 2"                                   => :doubtful
  "316", "3:16"                                   => :doubtful
  "Colt 45", "Colt .45"                           => :doubtful
  "2x+1", "2(x+1)"                                => :doubtful
  "40", "-40"                                     => :doubtful
  "314", "3.14"                                   => :doubtful
  "12", "1/2"                                     => :doubtful
  "21", "2-1"                                     => :doubtful
  "62", "6'2\""                                   => :doubtful
  "6' 2\"", "6'2\""                               => :right
  "A", "A-"                                       => :doubtful
  "O-.", "O"                                      => :wrong
  "A, B-", "A-, B-"                               => :doubtful
  "Vitamin D", "Vitamin C"                        => :doubtful
  "Vitamn C", "Vitamin C"                         => :typo
  "vitamin-c", "Vitamin C"                        => :right
  "North America", "South America"                => :doubtful
  "Suoth America", "South America"                => :typo
  "Suoth Amerika", "South America"                => :typo
  "Henry VII of England", "Henry VIII of England" => :doubtful
  "Henry VIII of England", "Henry III of England" => :doubtful
  "Henry II of England", "Henry III of England"   => :doubtful
  "Henry III of Englend", "Henry III of England"  => :typo
  "Louis XVII of France", "Louis XVIII of France" => :doubtful
  "Super Bowl L", "Super Bowl XL"                 => :doubtful
  "MCMXL", "MCMXC"                                => :doubtful
  "MCMXD", "MCMXC"                                => :doubtful
  "Henry VII's wives", "Henry VIII's wives"       => :doubtful
  "Henry VIII's wifes", "Henry VIII's wives"      => :typo
  "Henry VIIIs wives", "Henry VIII's wives"       => :right
  "Henry (VII)", "Henry (VIII)"                   => :doubtful
  "Henri (VIII)", "Henry (VIII)"                  => :typo
  "Henry the VIIth", "Henry the VIIIth"           => :doubtful
  "Civel War", "Civil War"                        => :typo
  "Vivad", "Vivid"                                => :typo
  "Lileth", "Lilith"                              => :typo
  "E=mc³", "E=mc²"                                => :doubtful
  "H₂SO₃", "H₂SO₄"                                => :doubtful
  "11h5m", "1h15m"                                => :doubtful
  "902x10", "90210"                               => :doubtful
  "$50000", "-$50000"                             => :doubtful
  "Ireland", "Iceland"                            => :typo
  "Mississippy", "Mississippi"                    => :doubtful
  "--..", "-.-."                                  => :doubtful
  "..---", ".----"                                => :doubtful
  ";)", ":)"                                      => :doubtful
  "!", "?"                                        => :wrong
  "\u{2764}", "\u{2764}\u{fe0f}"                  => :right
  "Paris\u{200b}", "Paris"                        => :right
  "%?", "%"                                       => :right
  "s", "ʃ"                                        => :right
  "1.6e19", "1.6e-19"                             => :right
  "„Help“", "Help"                                => :right
  "...?", "..."                                   => :right
  "Eight", "Eighty"                               => :typo
  "第一次世界大战", "第二次世界大战"              => :typo
  "Henry(VII)", "Henry(VIII)"                     => :typo
  "5000km", "5000m"                               => :typo
  "‹Help›", "Help"                                => :doubtful
}

test "each spelling has its own words, and the best mark wins" {
  answer = meaning_of(:word, "New Yrok")
  expect mark(answer, :word(["New York"])) == :doubtful
  expect mark(answer, :word(["New York", "NewYork"])) == :typo
}

fn mark_for_everest(answer: Str) -> Mark { mark(meaning_of(:number, answer), :number(8849, 50)) }

test mark_for_everest {
  "8,849"          => :right
  "8799"           => :right
  "8899.0"         => :right
  "8899.000001"    => :wrong
  "8.849"          => :wrong
  "-8849"          => :wrong
  "-9223372036854" => :wrong
  "8849 m"         => :doubtful
}

fn mark_for_planets(answer: Str) -> Mark {
  mark(meaning_of(:order(["Mars", "Venus", "Earth"]), answer), :order("BCA"))
}

test mark_for_planets {
  "b c a"              => :right
  "CBA"                => :wrong
  "BC"                 => :doubtful
  "Venus, Earth, Mars" => :doubtful
}

fn mark_for_abc(answer: Str) -> Mark {
  mark(meaning_of(:order(["one", "two", "three"]), answer), :order("ABC"))
}

// An arrow is skipped whichever way it points, but a no-break space isn't.
test mark_for_abc {
  "A > B > C"       => :right
  "C > B > A"       => :wrong
  "A\u{a0}B\u{a0}C" => :doubtful
}
