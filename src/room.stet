// The quiz that all connections share. Each command is one change to it, and a change that fails
// or panics leaves it as it was.
import clock
import shared_state { SharedState, Tx }
import tasks
import ./commands { HostCommand, PlayerCommand }
import ./quiz { Draft, Quiz, View, Viewer }
import ./teams { Name, TeamId }

// A code is typed on a phone, so it has no characters that look alike. It has 79 random bits,
// and is long enough for auth_throttle to exempt it from the limit on wrong tries.
const code_alphabet = "abcdefghjkmnpqrstuvwxyz23456789"
const code_size = 16

const next_tick_changed = tasks.Notify.new()
const host_view_changed = tasks.Notify.new()
const team_view_changed = tasks.Notify.new()

pub shared port Room = SharedState<Quiz>

pub fn new() -> SharedState<Quiz> { shared_state.new(Quiz()) }

pub fn team_with_code(code: Str) -> TeamId? {
  claim Quiz.team_with_code(_, code) returned result

  shared_state.read(Room, quiz => quiz.team_with_code(code))
}

pub fn view(viewer: Viewer) -> View {
  claim any Quiz.view(_, _) returned seen { identical(seen, result) }

  shared_state.read(Room, quiz => quiz.view(viewer))
}

// This is woken whenever the viewer's View may have changed.
pub fn view_changed(viewer: Viewer) -> tasks.Notify {
  match viewer {
    :host => host_view_changed
    :team(team) => team_view_changed.derive(team)
  }
}

fn wake_everyone(quiz: Quiz, edit tx: Tx) {
  tx.wake_all(view_changed(:host))
  for team in 0..quiz.board.teams.size { tx.wake_all(view_changed(:team(team))) }
}

pub fn run_for_player(team: TeamId, author: Name, command: PlayerCommand) {
  // Nothing else decides what the player is told.
  claim if succeeds { apply_for_player returned _ }
  claim if fails why { apply_for_player failed why }

  shared_state.change(Room, (quiz, tx) => {
    apply_for_player(edit quiz, team, author, command, Clock.monotonic())
    tx.wake_all(view_changed(:team(team)))
    tx.wake_all(view_changed(:host))
  })
}

// This uses no port, so secrecy.stet can prove that a player learns no secret from it.
pub fn apply_for_player(
  edit quiz: Quiz,
  team: TeamId,
  author: Name,
  command: PlayerCommand,
  now: MonotonicTime,
) {
  match command {
    :draft(number, answer) => quiz.set_draft(team, number, Draft { author, answer }, now)
  }
}

pub fn run_for_host(command: HostCommand) {
  shared_state.change(Room, (quiz, tx) => {
    match command {
      :add_team(name) => quiz.add_team(name, unused_code(quiz))
      :ask(question, seconds) => quiz.ask(question, seconds, Clock.monotonic())
      :pause(number) => quiz.pause(number, Clock.monotonic())
      :resume(number) => quiz.resume(number, Clock.monotonic())
      :close(number) => quiz.close_early(number)
      :rule(number, spelling, ruling) => quiz.rule(number, spelling, ruling)
    }

    tx.wake_all(next_tick_changed)
    wake_everyone(quiz, edit tx)
  })
}

fn unused_code(quiz: Quiz) -> Text {
  claim quiz.team_with_code(result) is none

  loop {
    var code = ""
    for _ in 0..code_size {
      code.push_char(Char(code_alphabet[clock.random_id(code_alphabet.size)]))
    }

    if quiz.team_with_code(code) is none { return code }
  }
}

// The room's one clock. It counts each question down and closes it, until its task is canceled.
pub fn run_clock() {
  while not tasks.is_canceled() {
    due = next_tick()
    timeout = if due is some(time) { time - Clock.monotonic() } else { forever }
    if next_tick_changed.wait_until(timeout, () => next_tick() != due) { continue }

    // A panic while marking mustn't end the server, which has the only copy of the scores.
    tasks.isolated(() => tick()) catch why {
      Log.line("the clock couldn't tick: {why}")
      _ = tasks.sleep(1s)
    }
  }
}

fn next_tick() -> MonotonicTime? { shared_state.read(Room, quiz => quiz.next_tick()) }

fn tick() {
  shared_state.change(Room, (quiz, tx) => {
    quiz.tick(Clock.monotonic())
    wake_everyone(quiz, edit tx)
  })
}
