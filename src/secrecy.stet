// The proof that nothing a team is sent depends on a secret. The server never runs this.
import ./commands
import ./question { Prompt, Question, Solution }
import ./quiz { Draft, Event, Quiz, Seconds, View }
import ./round { Ruling }
import ./runner
import ./teams { Name, TeamId }
import ./updates

// What happens in two quizzes at once. Where a step has a pair, each quiz gets one half.
pub type Step =
  | team_sends(author: Name, line: List<u8>, now: MonotonicTime)
  | rival_writes(only_in_first: Bool, rival: TeamId, number: Int, draft: Draft, now: MonotonicTime)
  | ask(prompt: Prompt, solutions: (Solution, Solution), seconds: Seconds, now: MonotonicTime)
  | add_team(name: Name, codes: (Text, Text))
  | rule(number: Int, spelling: Text, ruling: Ruling)
  | correct(number: Int, solution: Text)
  | tick(now: MonotonicTime)
  | pause(number: Int, now: MonotonicTime)
  | resume(number: Int, now: MonotonicTime)

// Takes a step in two quizzes that differ only in what's secret from the team. Returns true if one
// of its phones, which has been shown any View at all, is sent the same in both.
pub fn a_team_is_sent_no_secrets(
  edit first: Quiz,
  edit second: Quiz,
  team: TeamId,
  shown: View,
  step: Step,
) -> Bool fails nothing {
  proved require first.differs_only_in_secrets(second, team)

  claim result

  // So it's just as true of the next step, until the question closes.
  claim first.differs_only_in_secrets(second, team)

  match step {
    :team_sends(author, line, now) => {
      if reply(edit first, team, author, line, now) != reply(edit second, team, author, line, now) {
        return false
      }
    }
    :rival_writes(only_in_first, rival, number, draft, now) => if rival != team {
      edit world = if only_in_first { first } else { second }
      _ = world.apply(:draft(rival, number, draft, now))
    }
    :ask(prompt, (one, other), seconds, now) => {
      _ = first.apply(:ask(Question { prompt, solution: one }, seconds, now))
      _ = second.apply(:ask(Question { prompt, solution: other }, seconds, now))
    }
    :add_team(name, (one, other)) => if can_add(first, name, one) and can_add(second, name, other) {
      _ = first.apply(:add_team(name, one))
      _ = second.apply(:add_team(name, other))
    }
    :rule(number, spelling, ruling) => {
      _ = first.apply(:rule(number, spelling, ruling))
      _ = second.apply(:rule(number, spelling, ruling))
    }
    :correct(number, solution) => {
      _ = first.apply(:correct(number, solution))
      _ = second.apply(:correct(number, solution))
    }
    :tick(now) => if not first.is_due(now) {
      first.tick(now)
      second.tick(now)
    }
    :pause(number, now) => {
      _ = first.apply(:pause(number, now))
      _ = second.apply(:pause(number, now))
    }
    :resume(number, now) => {
      _ = first.apply(:resume(number, now))
      _ = second.apply(:resume(number, now))
    }
  }

  lines(first, team, shown) == lines(second, team, shown)
}

// A name that has a code in it is refused, so a team can tell that a name it's shown has none.
fn can_add(quiz: Quiz, name: Name, code: Str) -> Bool {
  quiz.team_with_code(code) is none and not quiz.gives_away_code(name, code)
}

fn reply(edit quiz: Quiz, team: TeamId, author: Name, line: [u8], now: MonotonicTime) -> Text {
  runner.apply(edit quiz, commands.from_player(team, author, line), now).line()
}

fn lines(quiz: Quiz, team: TeamId, shown: View) -> List<Text> {
  pieces(shown, quiz.view(:team(team)), team)
}

fn pieces(shown: View, latest: View, team: TeamId) -> List<Text> {
  var sent = List<Text>()
  updates.write(shown, latest, :team(team), piece => sent.push(piece))
  sent
}
