// What each viewer is shown of the quiz.
part of quiz

pub type Viewer = host | team(TeamId)

// A team sees its own sheet. The host only sees how many teams have an answer.
pub type Sheets = own(Draft?) | answered(Int)

pub data OpenView {
  number: Int,
  prompt: Prompt,
  seconds_left: Int,
  is_paused: Bool,
  sheets: Sheets,
}

// All that one viewer may know.
pub data View {
  board: Frozen<Board>,
  codes: List<Text> = [],  // only for the host
  open: OpenView? = none,
}

pub fn View.empty() -> View { View { board: Frozen.of(Board()) } }

// Both have to be one viewer's Views of one Quiz.
pub fn View.differs_from(self, earlier: View) -> Bool {
  @board.revision != earlier.board.revision or @open != earlier.open
}

// However far behind a viewer is, `differs_from` notices any change to its View.
pub proof fn no_change_is_missed(earlier: Quiz, later: Quiz, viewer: Viewer) {
  require later.follows(earlier)

  claim later.view(viewer).differs_from(earlier.view(viewer))
    == not identical(later.view(viewer), earlier.view(viewer))
}

pub fn Quiz.view(self, viewer: Viewer) -> View {
  View {
    board: @board,
    codes: if viewer is :host { @codes.value } else { [] },
    open: @open.map(open => open.view(viewer, @board.rounds.size + 1)),
  }
}

fn OpenQuestion.view(self, viewer: Viewer, number: Int) -> OpenView {
  sheets: Sheets = match viewer {
    :host => :answered(@drafts.count((_, draft) => draft.answer is not none))
    :team(team) => :own(@drafts.get(team)?.value)
  }

  is_paused = @countdown is :paused(_)
  OpenView { number, prompt: @question.prompt, seconds_left: @seconds_left, is_paused, sheets }
}
