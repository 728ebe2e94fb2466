// The whole state of a quiz. Its secrets are private to this module, which only gives out each
// viewer's View.
import sha256
import ./board { Board, Name, TeamId }

pub type Quiz {
  // Every change copies the Quiz, so the board is shared between the copies.
  pub readonly board: Frozen<Board>,
  codes: List<Text> = [],  // each team's secret, by TeamId
}

pub fn Quiz.new() -> Quiz { Quiz { board: Frozen.of(Board()) } }

// ## Teams

pub fn Quiz.team_with_code(self, code: Str) -> TeamId? {
  @codes.find_where(known => sha256.constant_time_eq(known, code))
}

pub fn Quiz.add_team(edit self, name: Name, code: Str) {
  require @team_with_code(code) is none

  @board.edit_value(board => board.add_team(name))
  @codes.push(code)
}

// ## Views

pub type Viewer = host | team(TeamId)

// All that one viewer may know.
pub data View {
  board: Frozen<Board>,
  codes: List<Text> = [],  // only for the host
}

pub fn View.empty() -> View { View { board: Frozen.of(Board()) } }

// Both have to be one viewer's Views of one Quiz.
pub fn View.differs_from(self, earlier: View) -> Bool { @board.revision != earlier.board.revision }

pub fn Quiz.view(self, viewer: Viewer) -> View {
  View { board: @board, codes: if viewer is :host { @codes } else { [] } }
}
