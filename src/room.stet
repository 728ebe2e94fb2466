// The quiz that all connections share, and the wakes that tell them when it has changed. Everything
// that's read here has been saved. runner.stet makes the changes.
import shared_state { SharedState, Tx }
import tasks
import ./quiz { Entry, Quiz, View, Viewer }
import ./staging { Staging }
import ./teams { TeamId }

pub const next_tick_changed = tasks.Notify.new()
const host_view_changed = tasks.Notify.new()
const team_view_changed = tasks.Notify.new()

pub shared port Room = SharedState<Staging>

pub fn new(saved: Quiz) -> SharedState<Staging> { shared_state.new(Staging(saved)) }

pub fn team_with_code(code: Str) -> TeamId? {
  claim Quiz.team_with_code(_, code) returned result

  shared_state.read(Room, room => room.saved.team_with_code(code))
}

pub fn view(viewer: Viewer) -> View {
  claim any Quiz.view(_, _) returned seen { identical(seen, result) }

  shared_state.read(Room, room => room.saved.view(viewer))
}

pub fn next_tick() -> MonotonicTime? { shared_state.read(Room, room => room.saved.next_tick()) }

// This is woken whenever the viewer's View may have changed.
pub fn view_changed(viewer: Viewer) -> tasks.Notify {
  match viewer {
    :host => host_view_changed
    :team(team) => team_view_changed.derive(team)
  }
}

pub fn wake_everyone(quiz: Quiz, edit tx: Tx) {
  tx.wake_all(next_tick_changed)
  tx.wake_all(view_changed(:host))
  for team in 0..quiz.board.teams.size { tx.wake_all(view_changed(:team(team))) }
}

// The entries are those that have just been saved.
pub fn wake_affected(quiz: Quiz, entries: [Entry], edit tx: Tx) {
  tx.wake_all(view_changed(:host))
  for entry in entries {
    :draft(team, _) = entry else return wake_everyone(quiz, edit tx)
    tx.wake_all(view_changed(:team(team)))
  }
}
