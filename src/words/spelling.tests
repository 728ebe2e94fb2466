import ../helpers/marks { mark_for }
import ../marking { meaning_of }

// A word is doubtful if either it or the solution contains the other, and the shorter has three.
test mark_for {
  "Bach", "Johann Sebastian Bach" => :doubtful
  "Lima or Quito", "Lima"         => :doubtful
  "a", "Canberra"                 => :wrong
}

// It's wrong if neither does, and it has more slips than half of the solution's size.
test mark_for {
  "Sydney", "Canberra" => :wrong
  "B", "A"             => :wrong
}

// ## Several spellings

fn mark_for_mumbai(answer: Str) -> Mark {
  marking.mark(meaning_of(:word, answer), :word(["Mumbai", "Bombay"]))
}

test mark_for_mumbai {
  "MUMBAI"      => :right
  "bombay."     => :right
  "Bomby"       => :typo
  "Bombai"      => :doubtful
  "Navi Mumbai" => :doubtful
  "Delhi"       => :wrong
}

test "each spelling has its own words, and the best mark wins" {
  answer = meaning_of(:word, "New Yrok")
  expect marking.mark(answer, :word(["New York"])) == :doubtful
  expect marking.mark(answer, :word(["New York", "NewYork"])) == :typo
}
