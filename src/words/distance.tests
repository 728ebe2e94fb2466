// Tries every slip at the start of the text.
fn slow_distance(from: [Char], to: [Char]) -> Int {
  if from.is_empty() or to.is_empty() { return from.size + to.size }
  var best = slow_distance(from[1..], to[1..]) + if from[0] == to[0] { 0 } else { 1 }
  best = min(best, 1 + min(slow_distance(from[1..], to), slow_distance(from, to[1..])))
  if from is [a, b, ..] and to is [c, d, ..] and a == d and b == c {
    best = min(best, 1 + slow_distance(from[2..], to[2..]))
  }

  best
}

type Letter = u8 where 'a' <= it <= 'c'
type ShortWord = List<Letter> where it.size <= 6

test "the edit distance agrees with trying every slip" (first: ShortWord, second: ShortWord) {
  (from, to) = (first.map(letter => Char(letter)), second.map(letter => Char(letter)))
  expect fewest_slips(from, to) == slow_distance(from, to)
}
