import ./question { Prompt }

// The marks are those that an earlier server might have saved.
fn restored_marks(answers: [(Spelling, Mark)]) -> List<Mark?> {
  prompt = Prompt { kind: :word, points: 1, text: "S in Morse code?" }
  var saved = SavedRound { question: Question { prompt, solution: :word(["..."]) }, answers: Map() }
  for team, (spelling, mark) in answers { saved.answers[team] = SavedAnswer { spelling, mark } }
  round = saved.restored()
  List.filled_by(answers.size, team => round.mark_of(team))
}

test "saved answers that have become identical share the better mark, whichever came first" {
  (better, worse) = each(
    (Mark.right, Mark.wrong),
    (:right, :rejected),
    (:accepted, :right),
    (:rejected, :doubtful),
    (:doubtful, :wrong),
  )
  expect restored_marks([("...", better), (". . .", worse)]) == [better, better]
  expect restored_marks([(". . .", worse), ("...", better)]) == [better, better]
}

test "saved answers that are no longer identical keep their marks" {
  expect restored_marks([(".-", :accepted), ("-.", :accepted)]) == [:accepted, :accepted]
}
