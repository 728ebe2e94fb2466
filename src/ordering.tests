test read {
  "BCA", 3        => "BCA"
  "b, c -> a.", 3 => "BCA"
  "BC", 3         => none
  "BCB", 3        => none
  "BCD", 3        => none
  "BCAD", 3       => none
  "BCÅ", 3        => none
}

expect read(letters, 26) == letters
