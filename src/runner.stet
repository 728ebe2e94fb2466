// Runs commands on the room's quiz. Each command, or burst of drafts, is one change to it, and a
// change that fails or panics leaves it as it was. Nobody is told of one until it has been saved.
import ./codes
import ./commands { HostCommand }
import ./quiz { Draft, Quiz }
import ./refusal { Refusal }
import ./saver
import ./teams { Name, TeamId }

// What the quiz made of one of a player's lines, before any save.
pub type Attempt = taken | refused(Refusal) | unreadable(Refusal)

// Returns none if the player is to be told OK.
pub fn Attempt.refusal(self, is_saved: Bool) -> Refusal? {
  claim (result is none) == (self is :taken and is_saved)

  match self {
    :unreadable(why) => why
    :refused(why) if is_saved => why
    :taken if is_saved => none
    :refused(_) | :taken => :not_saved
  }
}

// Runs the lines in order as one change, so that they share a sync. Returns why each was refused,
// if it was.
pub fn run_for_player(team: TeamId, author: Name, lines: [List<u8>]) -> List<Refusal?> {
  claim result.size == lines.size
  claim if result.has(none) { saver.save returned true }

  // Apart from the disk, nothing else decides what the player is told.
  claim any apply_all(_, _, _, applied) returned attempts {
    applied == lines and every i, attempt in attempts {
      result[i] == attempt.refusal(true) or result[i] == :not_saved
    }
  }

  var quiz = saver.latest_quiz()
  attempts = apply_all(edit quiz, team, author, lines)
  is_saved = if attempts.has(:taken) { saver.save(quiz) } else { saver.wait_for_earlier_changes() }
  attempts.map(attempt => attempt.refusal(is_saved))
}

fn apply_all(edit quiz: Quiz, team: TeamId, author: Name, lines: [List<u8>]) -> List<Attempt> {
  claim result.size == lines.size
  claim every i, attempt in result { apply_for_player(line: lines[i]) returned attempt }

  var attempts = List<Attempt>()
  for line in lines {
    attempts.push(apply_for_player(edit quiz, team, author, line, Clock.monotonic()))
  }

  attempts
}

// This uses no port, so secrecy.stet can prove that a player learns no secret from it.
pub fn apply_for_player(
  edit quiz: Quiz,
  team: TeamId,
  author: Name,
  line: [u8],
  now: MonotonicTime,
) -> Attempt {
  command = commands.parse_player_command(line) catch why { return :unreadable(why) }
  :draft(number, answer) = command
  quiz.set_draft(team, number, Draft { author, answer }, now) catch why { return :refused(why) }
  :taken
}

pub fn run_for_host(command: HostCommand) {
  claim if succeeds { change returned _ }

  change(quiz => {
    match command {
      :add_team(name) => quiz.add_team(name, codes.unused_in(quiz))
      :ask(question, seconds) => quiz.ask(question, seconds, Clock.monotonic())
      :pause(number) => quiz.pause(number, Clock.monotonic())
      :resume(number) => quiz.resume(number, Clock.monotonic())
      :close(number) => quiz.close_early(number)
      :rule(number, spelling, ruling) => quiz.rule(number, spelling, ruling)
      :correct(number, solution) => quiz.correct(number, solution)
    }
  })
}

// Makes a change, and returns once it has been saved.
pub fn change(apply: nonblocking fn(edit Quiz) fails Refusal) {
  claim if succeeds { saver.save returned true }

  var quiz = saver.latest_quiz()
  apply(edit quiz) catch refusal {
    fail if saver.wait_for_earlier_changes() { refusal } else { Refusal.not_saved }
  }

  if not saver.save(quiz) { fail Refusal.not_saved }
}
