// The first marks of numbers and orderings. Those of words are tested in words/, rule by rule.

fn mark_for_everest(answer: Str) -> Mark { mark(meaning_of(:number, answer), :number(8849, 50)) }

test mark_for_everest {
  "8,849"          => :right
  "8799"           => :right
  "8899.0"         => :right
  "8899.000001"    => :wrong
  "8.849"          => :wrong
  "-8849"          => :wrong
  "-9223372036854" => :wrong
  "8849 m"         => :doubtful
}

fn mark_for_planets(answer: Str) -> Mark {
  mark(meaning_of(:order(["Mars", "Venus", "Earth"]), answer), :order("BCA"))
}

test mark_for_planets {
  "b c a"              => :right
  "CBA"                => :wrong
  "BC"                 => :doubtful
  "Venus, Earth, Mars" => :doubtful
}

fn mark_for_abc(answer: Str) -> Mark {
  mark(meaning_of(:order(["one", "two", "three"]), answer), :order("ABC"))
}

// An arrow is skipped whichever way it points, but a no-break space isn't.
test mark_for_abc {
  "A > B > C"       => :right
  "C > B > A"       => :wrong
  "A\u{a0}B\u{a0}C" => :doubtful
}
