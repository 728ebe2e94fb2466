import ../helpers/marks { mark_for }
import ./normalizing { normalize }
import ./spelling

// . , : ; count where there's no letter or digit.
test mark_for {
  ";)", ":)" => :doubtful
}

// The other everyday punctuation counts only if there's nothing else.
test mark_for {
  "%?", "%"     => :right
  "...?", "..." => :right
  "!", "?"      => :wrong
}

// No slip is forgiven.
test mark_for {
  "--..", "-.-."   => :doubtful
  "..---", ".----" => :doubtful
  "????", "?????"  => :doubtful
}

// `counted` is what counts of it, in a text that has no letter or digit.
table Sign         | text: Str  | counted: Str {
  dot              | "."        | "."
  dash             | "-"        | "-"
  comma            | ","        | ","
  colon            | ":"        | ":"
  semicolon        | ";"        | ";"
  ellipsis         | "…"        | "..."
  slash            | "/"        | "/"
  bracket          | ")"        | ")"
  emoji            | "🙂"       | "🙂"
  space            | " "        | ""
  wide_space       | "\u{3000}" | ""
  zero_width       | "\u{200b}" | ""
  invisible_letter | "\u{3164}" | ""
  quote            | "\""       | ""
  query            | "?"        | ""
  bang             | "!"        | ""
}

fn typed_as(signs: [Sign]) -> Text { signs.map(sign => sign.text).join("") }

// "?" isn't "!", so those count if nothing else does.
fn counted_of(signs: [Sign]) -> Text {
  counted = signs.map(sign => sign.counted).join("")
  if not counted.is_empty() { return counted }
  typed_as(signs.filter(sign => sign is :quote | :query | :bang))
}

type Signs = List<Sign> where it.size <= 14

test "with no letter or digit, an answer scores exactly if what counts of it is the solution's" (
  solution: Signs,
) {
  var answers = List<List<Sign>>()
  for at in 0..=solution.size {
    rest = solution[min(at + 1, solution.size)..]
    answers.push(solution[..at] + rest)
    for sign in Sign.all {
      answers += [solution[..at] + [sign] + solution[at..], solution[..at] + [sign] + rest]
    }
  }

  for answer in answers {
    // The solution may be empty, which `mark_for` doesn't take.
    found = spelling.mark(normalize(typed_as(answer)), [typed_as(solution)])
    expect (answer, found is :right) == (answer, counted_of(answer) == counted_of(solution))
    expect (answer, found) != (answer, :typo)
  }
}
