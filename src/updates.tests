// A socket has to fill up before a client skips a View, so these tests skip them without one.
import ./question { Question, Spelling }
import ./quiz { Draft, Event, Quiz }
import ./round { Ruling }
import ./screens { Screen, show, shown_lines }

table Guess | text: Spelling {
  right     | "Kyiv"
  doubtful  | "Kiev"
  shouted   | "KIEV"
}

type Team = Size where it < 3

type Step =
  | add_team
  | ask(is_ordering: Bool)
  | draft(Team, is_by_ann: Bool, guess: Guess?)
  | let_a_second_pass
  | pause
  | resume
  | close
  | rule(question: u8, guess: Guess, ruling: Ruling)

type Steps = List<Step> where it.size <= 24

fn question(is_ordering: Bool) -> Question {
  if is_ordering {
    prompt = Prompt { kind: :order(["hen", "egg"]), points: 1, text: "Which came first?" }
    return Question { prompt, solution: :order("BA") }
  }

  prompt = Prompt { kind: :word, points: 2, text: "Capital of Ukraine?" }
  Question { prompt, solution: :word(["Kyiv"]) }
}

fn event_for(step: Step, quiz: Quiz, now: MonotonicTime) -> Event {
  (team_count, open) = (quiz.board.teams.size, quiz.board.rounds.size + 1)
  match step {
    :add_team => :add_team("Team{team_count}", "code{team_count}")
    :ask(is_ordering) => :ask(question(is_ordering), 3, now)
    :draft(team, is_by_ann, guess) => {
      author = if is_by_ann { "Ann" } else { "Bo" }
      :draft(team % team_count, open, Draft { author, answer: guess?.text }, now)
    }
    :let_a_second_pass => :tick(now)
    :pause => :pause(open, now)
    :resume => :resume(open, now)
    :close => :close(open)
    :rule(number, guess, ruling) => :rule(number % open + 1, guess.text, ruling)
  }
}

// Returns the quiz as it was after each step. It starts with an answer that can be ruled on.
fn history(steps: [Step]) -> List<Quiz> {
  opening: List<Step> = [:add_team, :ask(false), :draft(0, true, :doubtful), :close, :ask(false)]
  var quiz = Quiz(), now = Clock.monotonic(), states = List<Quiz>()
  for step in opening + steps {
    if step is :let_a_second_pass { now += 1s }
    if quiz.apply(event_for(step, quiz, now)) is none { states.push(quiz) }
  }

  states
}

// As talk.stet does, this sends nothing unless the Views differ.
fn catch_up(edit screen: Screen, before: View, after: View, viewer: Viewer) {
  if not after.differs_from(before) { return }
  write(before, after, viewer, piece => show(edit screen, piece.lines().map(line => "{line}")))
}

test "however many changes a client skips, it then shows what one that reconnects does" (
  steps: Steps,
) {
  states = history(steps)
  for viewer in [Viewer.host, :team(0), :team(1)] {
    views = states.map(quiz => quiz.view(viewer))
    fresh = views.map(view => {
      var screen = Screen()
      catch_up(edit screen, View.empty(), view, viewer)
      screen
    })

    for later in 0..views.size {
      for earlier in 0..later {
        var screen = copy fresh[earlier]
        catch_up(edit screen, views[earlier], views[later], viewer)
        expect shown_lines(screen) == shown_lines(fresh[later])
      }
    }
  }
}

test "a long history is sent in pieces, with no line lost or repeated between them" {
  var quiz = Quiz(), expected = "", pieces = List<Text>()
  text = "Why".pad_end(1_000, '?')
  for number in 1..=50 {
    prompt = Prompt { kind: :word, points: 1, text }
    quiz.ask(Question { prompt, solution: :word(["because"]) }, 30, Clock.monotonic())
    quiz.close_early(number)
    expected.add("QUESTION {number} word 1 {text}\nCLOSED {number} because\n")
  }

  write(View.empty(), quiz.view(:host), :host, piece => pieces.push(piece))
  expect pieces.size > 1
  expect pieces.join("") == expected
}
