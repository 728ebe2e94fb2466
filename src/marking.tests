fn mark_for_mumbai(answer: Str) -> Mark {
  mark(meaning_of(:word, answer), :word(["Mumbai", "Bombay"]))
}

test mark_for_mumbai {
  "MUMBAI"      => :right
  "bombay."     => :right
  "Bomby"       => :typo
  "Bombai"      => :doubtful
  "Navi Mumbai" => :doubtful
  "Delhi"       => :wrong
}

fn mark_for(answer: Str, solution: Spelling) -> Mark {
  mark(meaning_of(:word, answer), :word([solution]))
}

test mark_for {
  "Chanel No.5", "Chanel No. 5" => :right
  "7 Eleven", "7-Eleven"        => :right
  "ACDC", "AC/DC"               => :right
  "40", "-40"                   => :doubtful
  "314", "3.14"                 => :doubtful
  "12", "1/2"                   => :doubtful
  "21", "2-1"                   => :doubtful
  "A", "A-"                     => :doubtful
}

fn mark_for_everest(answer: Str) -> Mark { mark(meaning_of(:number, answer), :number(8849, 50)) }

test mark_for_everest {
  "8,849"          => :right
  "8799"           => :right
  "8899.0"         => :right
  "8899.000001"    => :wrong
  "-8849"          => :wrong
  "-9223372036854" => :wrong
  "8849 m"         => :doubtful
}

fn mark_for_planets(answer: Str) -> Mark {
  mark(meaning_of(:order(["Mars", "Venus", "Earth"]), answer), :order("BCA"))
}

test mark_for_planets {
  "b c a"              => :right
  "CBA"                => :wrong
  "BC"                 => :doubtful
  "Venus, Earth, Mars" => :doubtful
}
