// The quiz that all connections share. Each command, or burst of drafts, is one change to it, and
// a change that fails or panics leaves it as it was. Nobody is told of one until it has been saved.
import clock
import shared_state { SharedState, Tx }
import tasks
import ./archive { Archive }
import ./commands { HostCommand }
import ./quiz { Draft, Entry, Quiz, View, Viewer }
import ./refusal { Refusal }
import ./staging { Staging }
import ./teams { Name, TeamId }

// A code is typed on a phone, so it has no characters that look alike. It has 79 random bits,
// and is long enough for auth_throttle to exempt it from the limit on wrong tries.
const code_alphabet = "abcdefghjkmnpqrstuvwxyz23456789"
const code_size = 16

const change_made = tasks.Notify.new()
const save_ended = tasks.Notify.new()
const next_tick_changed = tasks.Notify.new()
const host_view_changed = tasks.Notify.new()
const team_view_changed = tasks.Notify.new()

pub shared port Room = SharedState<Staging>

pub fn new(saved: Quiz) -> SharedState<Staging> { shared_state.new(Staging(saved)) }

pub fn team_with_code(code: Str) -> TeamId? {
  claim Quiz.team_with_code(_, code) returned result

  shared_state.read(Room, room => room.saved.team_with_code(code))
}

pub fn view(viewer: Viewer) -> View {
  claim any Quiz.view(_, _) returned seen { identical(seen, result) }

  shared_state.read(Room, room => room.saved.view(viewer))
}

// This is woken whenever the viewer's View may have changed.
pub fn view_changed(viewer: Viewer) -> tasks.Notify {
  match viewer {
    :host => host_view_changed
    :team(team) => team_view_changed.derive(team)
  }
}

fn wake_everyone(quiz: Quiz, edit tx: Tx) {
  tx.wake_all(next_tick_changed)
  tx.wake_all(view_changed(:host))
  for team in 0..quiz.board.teams.size { tx.wake_all(view_changed(:team(team))) }
}

// What the quiz made of one of a player's lines, before any save.
pub type Attempt = taken | refused(Refusal) | unreadable(Refusal)

// Returns none if the player is to be told OK.
pub fn Attempt.refusal(self, is_saved: Bool) -> Refusal? {
  claim (result is none) == (self is :taken and is_saved)

  match self {
    :unreadable(why) => why
    :refused(why) if is_saved => why
    :taken if is_saved => none
    :refused(_) | :taken => :not_saved
  }
}

// Runs the lines in order as one change, so that they share a sync. Returns why each was refused,
// if it was.
pub fn run_for_player(team: TeamId, author: Name, lines: [List<u8>]) -> List<Refusal?> {
  claim result.size == lines.size
  claim if result.has(none) { save_change returned true }

  // Apart from the disk, nothing else decides what the player is told.
  claim any apply_all(_, _, _, applied) returned attempts {
    applied == lines and every i, attempt in attempts {
      result[i] == attempt.refusal(true) or result[i] == :not_saved
    }
  }

  var quiz = latest_quiz()
  attempts = apply_all(edit quiz, team, author, lines)
  is_saved = if attempts.has(:taken) { save_change(quiz) } else { wait_for_earlier_changes() }
  attempts.map(attempt => attempt.refusal(is_saved))
}

fn apply_all(edit quiz: Quiz, team: TeamId, author: Name, lines: [List<u8>]) -> List<Attempt> {
  claim result.size == lines.size
  claim every i, attempt in result { apply_for_player(line: lines[i]) returned attempt }

  var attempts = List<Attempt>()
  for line in lines {
    attempts.push(apply_for_player(edit quiz, team, author, line, Clock.monotonic()))
  }

  attempts
}

// This uses no port, so secrecy.stet can prove that a player learns no secret from it.
pub fn apply_for_player(
  edit quiz: Quiz,
  team: TeamId,
  author: Name,
  line: [u8],
  now: MonotonicTime,
) -> Attempt {
  command = commands.parse_player_command(line) catch why { return :unreadable(why) }
  :draft(number, answer) = command
  quiz.set_draft(team, number, Draft { author, answer }, now) catch why { return :refused(why) }
  :taken
}

pub fn run_for_host(command: HostCommand) {
  claim if succeeds { change returned _ }

  change(quiz => {
    match command {
      :add_team(name) => quiz.add_team(name, unused_code(quiz))
      :ask(question, seconds) => quiz.ask(question, seconds, Clock.monotonic())
      :pause(number) => quiz.pause(number, Clock.monotonic())
      :resume(number) => quiz.resume(number, Clock.monotonic())
      :close(number) => quiz.close_early(number)
      :rule(number, spelling, ruling) => quiz.rule(number, spelling, ruling)
      :correct(number, solution) => quiz.correct(number, solution)
    }
  })
}

fn unused_code(quiz: Quiz) -> Text {
  claim quiz.team_with_code(result) is none

  loop {
    var code = ""
    for _ in 0..code_size {
      code.push_char(Char(code_alphabet[clock.random_id(code_alphabet.size)]))
    }

    if quiz.team_with_code(code) is none { return code }
  }
}

// ## Saving

// Makes a change, and returns once it has been saved.
fn change(apply: nonblocking fn(edit Quiz) fails Refusal) {
  claim if succeeds { save_change returned true }

  var quiz = latest_quiz()
  apply(edit quiz) catch refusal {
    fail if wait_for_earlier_changes() { refusal } else { Refusal.not_saved }
  }

  if not save_change(quiz) { fail Refusal.not_saved }
}

// Nothing may wait between this and `save_change`, or another change could come between.
fn latest_quiz() -> Quiz { shared_state.read(Room, room => room.latest) }

// Returns true once the quiz has been saved, or false if it couldn't be.
fn save_change(take changed: Quiz) -> Bool {
  claim if result {
    any Staging.stage(_, _) returned number { Staging.outcome(_, number) returned :saved }
  }

  wait_for_save(shared_state.change(Room, (room, tx) => {
    tx.wake_all(change_made)
    room.stage(changed)
  }))
}

// A refusal may be due to a change that isn't saved yet, as when a team's name has just been taken.
// Returns false if that couldn't be saved.
fn wait_for_earlier_changes() -> Bool {
  number = shared_state.read(Room, room => room.last_waiting()) else return true
  wait_for_save(number)
}

fn wait_for_save(number: Int) -> Bool {
  _ = save_ended.wait_until(forever, () => outcome_of(number) is not :waiting)
  outcome_of(number) is :saved
}

fn outcome_of(number: Int) -> staging.Outcome {
  shared_state.read(Room, room => room.outcome(number))
}

// Saves the changes that are waiting, and then shows them, until its task is canceled.
pub fn run_saver(edit archive: Archive) {
  while change_made.wait_until(
    forever,
    () => shared_state.read(Room, room => room.last_waiting() is not none),
  ) {
    save_waiting(edit archive)
  }
}

fn save_waiting(edit archive: Archive) {
  // A quiz is only shown, and its changes confirmed, once that very quiz has been saved.
  claim before Staging.confirm(_, _, shown) {
    any Archive.save(_, _, written) returned _ { identical(written, shown) }
  }

  batch = shared_state.read(Room, room => room)
  entries = archive.save(batch.saved, batch.latest) catch why {
    Log.line("the quiz couldn't be saved: {why}")
    return shared_state.change(Room, (room, tx) => {
      room.drop_unsaved()
      tx.wake_all(save_ended)
    })
  }

  shared_state.change(Room, (room, tx) => {
    room.confirm(batch.last_made, batch.latest)
    tx.wake_all(save_ended)
    wake_affected(room.saved, entries, edit tx)
  })
}

fn wake_affected(quiz: Quiz, entries: [Entry], edit tx: Tx) {
  tx.wake_all(view_changed(:host))
  for entry in entries {
    :draft(team, _) = entry else return wake_everyone(quiz, edit tx)
    tx.wake_all(view_changed(:team(team)))
  }
}

// ## The clock

// The room's one clock. It counts each question down and closes it, until its task is canceled.
pub fn run_clock() {
  while not tasks.is_canceled() {
    due = next_tick()
    timeout = if due is some(time) { time - Clock.monotonic() } else { forever }
    if next_tick_changed.wait_until(timeout, () => next_tick() != due) { continue }

    // A panic while marking mustn't end the server.
    tasks.isolated(() => tick()) catch why {
      Log.line("the clock couldn't tick: {why}")
      _ = tasks.sleep(1s)
    }
  }
}

fn next_tick() -> MonotonicTime? { shared_state.read(Room, room => room.saved.next_tick()) }

fn tick() {
  change(quiz => quiz.tick(Clock.monotonic())) catch _ {
    is_due = shared_state.change(Room, (room, tx) => {
      now = Clock.monotonic()
      room.count_down(now)
      wake_everyone(room.saved, edit tx)
      room.saved.is_due(now)
    })

    // A closing that wasn't saved is tried again each second.
    if is_due { _ = tasks.sleep(1s) }
  }
}
