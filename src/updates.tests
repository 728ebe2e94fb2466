// A socket has to fill up before a client skips a View, so these tests skip them without one.
import ./helpers/histories { Steps, history }
import ./question { Question }
import ./quiz { Quiz }
import ./helpers/screens { Screen, show, shown_lines }

// As talk.stet does, this sends nothing unless the Views differ.
fn catch_up(edit screen: Screen, before: View, after: View, viewer: Viewer) {
  if not after.differs_from(before) { return }
  write(before, after, viewer, piece => show(edit screen, piece.lines().map(line => "{line}")))
}

test "however many changes a client skips, it then shows what one that reconnects does" (
  steps: Steps,
) {
  states = history(steps)
  for viewer in [Viewer.host, :team(0), :team(1)] {
    views = states.map(quiz => quiz.view(viewer))
    fresh = views.map(view => {
      var screen = Screen()
      catch_up(edit screen, View.empty(), view, viewer)
      screen
    })

    for later in 0..views.size {
      for earlier in 0..later {
        var screen = copy fresh[earlier]
        catch_up(edit screen, views[earlier], views[later], viewer)
        expect shown_lines(screen) == shown_lines(fresh[later])
      }
    }
  }
}

test "a long history is sent in pieces, with no line lost or repeated between them" {
  var quiz = Quiz(), expected = "", pieces = List<Text>()
  text = "Why".pad_end(1_000, '?')
  for number in 1..=50 {
    prompt = Prompt { kind: :word, points: 1, text }
    quiz.ask(Question { prompt, solution: :word(["because"]) }, 30, Clock.monotonic())
    quiz.close_early(number)
    expected.add("QUESTION {number} word 1 {text}\nCLOSED {number} because\n")
  }

  write(View.empty(), quiz.view(:host), :host, piece => pieces.push(piece))
  expect pieces.size > 1
  expect pieces.join("") == expected
}
