// Plays generated steps on a Quiz, for the tests that compare one of its states with a later one.
import ../question { Prompt, Question, Spelling }
import ../quiz { Draft, Event, Quiz }
import ../round { Ruling }

pub table Guess | text: Spelling {
  right         | "Kyiv"
  doubtful      | "Kiev"
  shouted       | "KIEV"
}

// Some of these change the marks, and some only the solution.
pub table Correction | text: Text {
  as_asked           | "Kyiv"
  reversed           | "Kiev"
  extended           | "Kyiv | Kyyiv"
  letters            | "AB"
}

pub type Team = Size where it < 3

pub type Step =
  | add_team
  | ask(is_ordering: Bool)
  | draft(Team, is_by_ann: Bool, guess: Guess?)
  | let_a_second_pass
  | pause
  | resume
  | close
  | rule(question: u8, guess: Guess, ruling: Ruling)
  | correct(question: u8, Correction)

pub type Steps = List<Step> where it.size <= 24

fn question(is_ordering: Bool) -> Question {
  if is_ordering {
    prompt = Prompt { kind: :order(["hen", "egg"]), points: 1, text: "Which came first?" }
    return Question { prompt, solution: :order("BA") }
  }

  prompt = Prompt { kind: :word, points: 2, text: "Capital of Ukraine?" }
  Question { prompt, solution: :word(["Kyiv"]) }
}

fn event_for(step: Step, quiz: Quiz, now: MonotonicTime) -> Event {
  (team_count, open) = (quiz.board.teams.size, quiz.board.rounds.size + 1)
  match step {
    :add_team => :add_team("Team{team_count}", "code{team_count}")
    :ask(is_ordering) => :ask(question(is_ordering), 3, now)
    :draft(team, is_by_ann, guess) => {
      author = if is_by_ann { "Ann" } else { "Bo" }
      :draft(team % team_count, open, Draft { author, answer: guess?.text }, now)
    }
    :let_a_second_pass => :tick(now)
    :pause => :pause(open, now)
    :resume => :resume(open, now)
    :close => :close(open)
    :rule(number, guess, ruling) => :rule(number % open + 1, guess.text, ruling)
    :correct(number, correction) => :correct(number % open + 1, correction.text)
  }
}

// Returns the quiz as it was after each step. It starts with an answer that can be ruled on.
pub fn history(steps: [Step]) -> List<Quiz> {
  opening: List<Step> = [:add_team, :ask(false), :draft(0, true, :doubtful), :close, :ask(false)]
  var quiz = Quiz(), now = Clock.monotonic(), states = List<Quiz>()
  for step in opening + steps {
    if step is :let_a_second_pass { now += 1s }
    if quiz.apply(event_for(step, quiz, now)) is none { states.push(quiz) }
  }

  states
}
