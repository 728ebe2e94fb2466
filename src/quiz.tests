import ./helpers/histories { Steps, history }
import ./updates

test "the deadline decides whether a draft or a pause is in time, though the clock hasn't ticked" {
  var quiz = Quiz()
  quiz.add_team("Owls", "code")
  start = Clock.monotonic()
  prompt = Prompt { kind: :word, points: 1, text: "Capital of Peru?" }
  quiz.ask(Question { prompt, solution: :word(["Lima"]) }, 30, start)

  draft = Draft { author: "Ann", answer: "Lima" }
  expect quiz.set_draft(0, 1, draft, start + 30s - 1us) succeeds
  expect quiz.set_draft(0, 1, draft, start + 30s) fails :closed
  expect quiz.pause(1, start + 30s) fails :closed
  expect quiz.resume(1, start + 30s) fails :closed
  expect quiz.pause(1, start + 30s - 1us) succeeds
  expect quiz.view(:host).open?.seconds_left == 1
}

type Answers = List<Spelling> where it.size <= 4

// If marking panicked on one team's answer, the question would never close for anyone.
test "whatever the teams write, the question closes and the host can rule on it" (
  spelling: Spelling,
  answers: Answers,
) {
  (kind, solution) = each(
    (question.Kind.word, question.Solution.word([spelling])),
    (:number, :number(8849, 10)),
    (:order(["hen", "egg"]), :order("BA")),
  )
  var quiz = Quiz()
  start = Clock.monotonic()
  quiz.ask(Question { prompt: Prompt { kind, points: 1, text: "What?" }, solution }, 30, start)
  for team, answer in answers + [spelling] {
    quiz.add_team("Team {team}", "code {team}")
    quiz.set_draft(team, 1, Draft { author: "Ann", answer }, start)
  }

  quiz.tick(start + 30s)
  if kind is :word { expect quiz.board.rounds[0].mark_of(answers.size) == :right }
  for group in quiz.board.rounds[0].groups() { quiz.rule(1, group.answer.spelling, :accept) }
  expect quiz.board.standings.all(standing => standing.score.total == 1)
}

// Saves each state's entries since the one before, and reads them back.
fn restored_from(states: [Quiz]) -> Quiz {
  var replay = Replay(), earlier = Quiz()
  for state in states {
    record = bytes.encode(state.entries_since(earlier))
    entries = bytes.try_decode<List<Entry>>(record) else panic("the entries can't be read")
    for entry in entries { expect replay.add(entry) }
    earlier = state
  }

  replay.quiz()
}

// What everyone is sent on signing in, both now and once any open question has been closed.
fn sign_in_lines(take quiz: Quiz) -> Text {
  var lines = ""
  for _ in 0..2 {
    for viewer in [Viewer.host, :team(0), :team(1), :team(2)] {
      updates.write(View.empty(), quiz.view(viewer), viewer, piece => lines.add(piece))
    }

    _ = quiz.apply(:close(quiz.board.rounds.size + 1))
  }

  lines
}

test "however many changes are saved at once, the quiz comes back the same, but paused" (
  steps: Steps,
) {
  states = history(steps)
  for later, state in states {
    expected = sign_in_lines(state).replace("TIME", "PAUSED")
    expect sign_in_lines(restored_from(states[..later + 1])) == expected
    for earlier in states[..later] {
      expect sign_in_lines(restored_from([earlier, state])) == expected
    }
  }
}
