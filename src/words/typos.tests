import ../helpers/marks { mark_for }

// One slip is forgiven in a solution of 5 characters, and two in one of 12.
test mark_for {
  "Iran", "Iraq"                   => :doubtful
  "Pairs", "Paris"                 => :typo
  "Canbera", "Canberra"            => :typo
  "Масква", "Москва"               => :typo
  "Austria", "Australia"           => :doubtful
  "Shwarzeneger", "Schwarzenegger" => :typo
  "Shwarzenager", "Schwarzenegger" => :doubtful
}

// No slip is forgiven in a word of under 5 characters, and only one in a word of under 12.
test mark_for {
  "Vitamin D", "Vitamin C"         => :doubtful
  "Vitamn C", "Vitamin C"          => :typo
  "North America", "South America" => :doubtful
  "Suoth America", "South America" => :typo
  "Suoth Amerika", "South America" => :typo
}

// The solution is parted into words by its spaces, and by the hyphens and slashes that are ignored.
test mark_for {
  "Spider-Men", "Spider-Man"                            => :doubtful
  "Alpha/Zeta", "Alpha/Beta"                            => :doubtful
  "Alpha Zeta", "Alpha / Beta"                          => :doubtful
  "UK-Mexico", "U.S.-Mexico"                            => :doubtful
  "Vitamin D", "Vitamin - C"                            => :doubtful
  "Queen Bohemian Rapsody", "Queen - Bohemian Rhapsody" => :typo
  "St.Pawl", "St. Paul"                                 => :doubtful
}

// Other punctuation doesn't part it.
test mark_for {
  "St.Pawl", "St.Paul"     => :typo
  "Rone,1900", "Rome,1900" => :typo
}

// A word's size leaves out any punctuation that's ignored, and a space between two numbers.
test mark_for {
  "Liam O'Dee", "Liam O'Dea"         => :doubtful
  "Liam O'Shee", "Liam O'Shea"       => :typo
  "Mamma e Figli", "Mamma ! Figli"   => :typo
  "Apolo 11 1969", "Apollo 11 1969"  => :typo
  "Bay1 2nd floor", "Day1 2nd floor" => :doubtful
  "Day1 2nd flor", "Day1 2nd floor"  => :typo
}

// There's no dictionary.
test mark_for {
  "Ireland", "Iceland" => :typo
}

test "changing a short word or a Roman numeral is never a typo, whatever is around it" {
  words = [
    "C", "D", "II", "III", "L", "XL", "XVII", "XVIII", "XXVIII", "York", "Yrok", "O'Dea", "Ode",
  ]
  joint = each(" ", "-", "/")
  before = each("", "Vitamin{joint}", "Nebuchadnezzar{joint}")
  after = each("", "{joint}South", "{joint}Massachusetts")
  for word in words {
    for other in words {
      expect mark_for("{before}{other}{after}", "{before}{word}{after}") != :typo
    }
  }
}
