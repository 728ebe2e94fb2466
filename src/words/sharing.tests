import ../helpers/marks { mark_for }
import ../marking { Mark }

// A character that's added between two words is a slip in both, unless it can be placed in one.
test mark_for {
  "Vitamins C", "Vitamin C" => :doubtful
  "Vitaminn C", "Vitamin C" => :typo
}

// One way of misspelling a solution. `slipped` has a word's index for each slip in that word.
data Misspelling { text: Text = "", slips: Int = 0, slipped: List<Int> = [] }

// Lists every way of making up to `budget` slips in letters[at..]. Each letter comes with the index
// of its word, and a slip types an a or a b.
fn misspellings(
  letters: [(Char, Int)],
  at: Size,
  budget: Int,
  start: Misspelling,
) -> List<Misspelling> {
  // What's typed next, how many letters it stands for, and the words that it's a slip in.
  var moves = List<(Text, Int, List<Int>)>()
  neighbors = letters[max(at - 1, 0)..min(at + 1, letters.size)].map(letter => letter.1)
  for typed in ["a", "b"] { moves.push((typed, 0, neighbors)) }
  if letters[at..] is [(char, word), ..] {
    moves.push(("{char}", 1, []))
    for typed in ["", "a", "b"] { moves.push((typed, 1, [word])) }
  }

  if letters[at..] is [(char, word), (next, next_word), ..] {
    moves.push(("{next}{char}", 2, [word, next_word]))
  }

  var found: List<Misspelling> = if at == letters.size { [start] } else { [] }
  for (typed, size, words) in moves {
    slips = start.slips + if words.is_empty() { 0 } else { 1 }
    if slips > budget { continue }
    longer = Misspelling {
      text: start.text + typed,
      slips,
      slipped: start.slipped + Set.of(words).keys(),
    }

    found.append(misspellings(letters, at + size, budget, longer))
  }

  found
}

// With so few letters, a slip can often be placed in several ways.
table ModelWord | text: Str      | forgiven: Int {
  one           | "a"            | 0
  four          | "baab"         | 0
  five          | "abbab"        | 1
  numeral       | "xlvil"        | 0
  eleven        | "babaabbabab"  | 1
  twelve        | "aababbababba" | 2
}

fn expect_every_misspelling_marked(words: [ModelWord]) {
  solution = words.map(word => word.text).join(" ")
  var letters = List<(Char, Int)>()
  for index, word in words {
    for char in word.text.chars { letters.push((char, index)) }
  }

  budget = [5, 12].count(size => letters.size >= size)
  for answer, ways in misspellings(letters, 0, budget, Misspelling {}).group_by(way => way.text) {
    fewest = ways.map(way => way.slips).min()
    fits = ways.any(way => {
      way.slips == fewest
        and way.slipped.all(
          word => way.slipped.count(other => other == word) <= words[word].forgiven
        )
    })

    expected: Mark = if fewest == 0 { :right } else if fits { :typo } else { :doubtful }
    expect (answer, mark_for(answer, solution)) == (answer, expected)
  }
}

test "a misspelling is a typo exactly if its fewest slips can be shared out among the words" {
  set_time_limit(120s)
  (first, last) = (each(ModelWord.all), each(ModelWord.all))
  expect_every_misspelling_marked([first, last])
  expect_every_misspelling_marked([first, :one, :five])
}
