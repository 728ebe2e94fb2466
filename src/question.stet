// A question, in two halves: the Prompt that everyone is shown, and the Solution that's kept back.
import ./numbers { Number }

pub type Points = Int where 1 <= it <= 1_000

// An answer or a solution, as someone typed it.
pub type Spelling = Text where 1 <= it.size <= 200

pub type Kind = word | number | order(items: List<Text>)

pub data Prompt { kind: Kind, points: Points, text: Text }

pub type Solution =
  | word(spellings: List<Spelling>)
  | number(value: Number, margin: Number)
  | order(letters: Text)

pub data Question { prompt: Prompt, solution: Solution }
