fn mark_for_mumbai(answer: Str) -> Mark {
  mark(meaning_of(:word, answer), :word(["Mumbai", "Bombay"]))
}

test mark_for_mumbai {
  "MUMBAI"      => :right
  "bombay."     => :right
  "Bombai"      => :typo
  "Navi Mumbai" => :doubtful
  "Delhi"       => :wrong
}
