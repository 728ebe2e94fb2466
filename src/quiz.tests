test "the deadline decides whether a draft is in time, though the clock hasn't ticked" {
  var quiz = Quiz()
  quiz.add_team("Owls", "code")
  start = Clock.monotonic()
  prompt = Prompt { kind: :word, points: 1, text: "Capital of Peru?" }
  quiz.ask(Question { prompt, solution: :word(["Lima"]) }, 30, start)

  draft = Draft { author: "Ann", answer: "Lima" }
  expect quiz.set_draft(0, 1, draft, start + 30s - 1us) succeeds
  expect quiz.set_draft(0, 1, draft, start + 30s) fails :closed
}
