// The whole state of a quiz. Its secrets are private to this module.
import ./board { Board, Name }

pub type Quiz {
  // Every change copies the Quiz, so the board is shared between the copies.
  board: Frozen<Board>,
  codes: List<Text> = [],  // each team's secret, by TeamId
}

pub fn Quiz.new() -> Quiz { Quiz { board: Frozen.of(Board()) } }

pub fn Quiz.has_code(self, code: Str) -> Bool { @codes.has(code) }

pub fn Quiz.add_team(edit self, name: Name, code: Str) {
  require not @has_code(code)

  @board.edit_value(board => board.add_team(name))
  @codes.push(code)
}
