// The quiz that all connections share. Each command is one change to it, and a change that fails
// or panics leaves it as it was.
import clock
import shared_state { SharedState, Tx }
import tasks
import ./board { TeamId }
import ./commands { HostCommand }
import ./quiz { Quiz, View, Viewer }

// A code is typed on a phone, so it has no characters that look alike. It has 59 random bits.
const code_alphabet = "abcdefghjkmnpqrstuvwxyz23456789"
const code_size = 12

const host_view_changed = tasks.Notify.new()
const team_view_changed = tasks.Notify.new()

pub shared port Room = SharedState<Quiz>

pub fn new() -> SharedState<Quiz> { shared_state.new(Quiz()) }

pub fn team_with_code(code: Str) -> TeamId? {
  shared_state.read(Room, quiz => quiz.team_with_code(code))
}

pub fn view(viewer: Viewer) -> View { shared_state.read(Room, quiz => quiz.view(viewer)) }

// This is woken whenever the viewer's View may have changed.
pub fn view_changed(viewer: Viewer) -> tasks.Notify {
  match viewer {
    :host => host_view_changed
    :team(team) => team_view_changed.derive(team)
  }
}

fn wake_everyone(quiz: Quiz, edit tx: Tx) {
  tx.wake_all(view_changed(:host))
  for team in 0..quiz.board.teams.size { tx.wake_all(view_changed(:team(team))) }
}

pub fn run_for_host(command: HostCommand) {
  shared_state.change(Room, (quiz, tx) => {
    match command {
      :add_team(name) => quiz.add_team(name, unused_code(quiz))
    }

    wake_everyone(quiz, edit tx)
  })
}

fn unused_code(quiz: Quiz) -> Text {
  loop {
    var code = ""
    for _ in 0..code_size {
      code.push_char(Char(code_alphabet[clock.random_id(code_alphabet.size)]))
    }

    if quiz.team_with_code(code) is none { return code }
  }
}
