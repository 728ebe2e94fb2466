// Opening a question, and closing it.
part of quiz

const max_questions = 200

pub fn Quiz.ask(edit self, question: Question, seconds: Seconds, now: MonotonicTime) {
  claim identical(@board, old @board)
  claim succeeds == (old @open is none and @board.rounds.size < max_questions)
  claim if succeeds {
    @open is some(open)
      and open.question == question
      and open.countdown == :running(now + 1s * seconds)
      and open.drafts.is_empty()
  }

  if @open is not none { fail Refusal.still_open }
  if @board.rounds.size >= max_questions { fail Refusal.too_many_questions }
  @open = OpenQuestion { question, countdown: :running(now + 1s * seconds), seconds_left: seconds }
}

// Questions are numbered from 1. A command names its question, so one that's delayed can't land on
// the next.
fn Quiz.check_is_open(self, number: Int) {
  if 1 <= number <= @board.rounds.size { fail Refusal.closed }
  if @open is none or number != @board.rounds.size + 1 { fail Refusal.no_such_question }
}

// A closing adds one round, whose answers are just what was on each team's sheet. Each is marked
// against that question's solution.
spec fn is_closing(before: Quiz, after: Quiz) -> Bool {
  open = before.open else return false
  round = after.board.rounds.last() else return false
  after.open is none
    and identical(after.board.rounds[..after.board.rounds.size - 1], before.board.rounds[..])
    and after.board.teams == before.board.teams
    and round.question == open.question
    and round.has_first_marks()
    and every team: TeamId {
      round.answers.get(team)?.spelling == open.drafts.get(team)?.answer
    }
}

pub fn Quiz.close_early(edit self, number: Int) {
  claim succeeds == (old @open is not none and number == old @board.rounds.size + 1)
  claim if succeeds { is_closing(old self, self) }

  @check_is_open(number)
  @close()
}

fn Quiz.close(edit self) {
  open = @open.take() else panic("only an open question is closed")
  @board.edit_value(board => board.add_round(open.marked()))
}

fn OpenQuestion.marked(self) -> Round {
  claim result.question == @question and result.has_first_marks()
  claim every team: TeamId {
    result.answers.get(team)?.spelling == @drafts.get(team)?.answer
  }

  var round = Round(@question)
  for team, draft in @drafts {
    invariant round.question == @question and round.has_first_marks()
    invariant every id: TeamId {
      round.answers.get(id)?.spelling == if _rest.has(id) { none } else { @drafts.get(id)?.answer }
    }

    if draft.answer is some(answer) { round.hand_in(team, answer) }
  }

  round
}
