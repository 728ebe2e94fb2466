// Counts the slips between two texts.

// The fewest slips that turn one text into the other. A slip adds, drops or replaces a character,
// or swaps two neighbors, and no character slips twice.
pub fn fewest_slips(from: [Char], to: [Char]) -> Int {
  // Item j of row i is the distance from from[..i] to to[..j]. Only the last three rows are kept.
  var row = List.filled_by(to.size + 1, j => Int(j))
  var above = List.filled(to.size + 1, 0), two_above = List.filled(to.size + 1, 0)
  for i in 1..=from.size {
    swap(edit two_above, edit above)
    swap(edit above, edit row)
    row[0] = i
    for j in 1..=to.size {
      replacing = above[j - 1] + if from[i - 1] == to[j - 1] { 0 } else { 1 }
      row[j] = min(replacing, min(above[j], row[j - 1]) + 1)
      if i > 1 and j > 1 and from[i - 1] == to[j - 2] and from[i - 2] == to[j - 1] {
        row[j] = min(row[j], two_above[j - 2] + 1)
      }
    }
  }

  row[to.size]
}
