// The host's rulings and corrections, which change the marks of a question that has closed.
part of quiz

pub fn Quiz.rule(edit self, number: Int, spelling: Str, ruling: Ruling) {
  spec rounds = old @board.rounds
  spec is_closed = 1 <= number <= rounds.size

  // However old the question is, the host can rule on any answer that was given, and on no other.
  claim succeeds
    == (is_closed and any _, answer in rounds[number - 1].answers {
      answer.meaning == rounds[number - 1].meaning_of(spelling)
    })

  // It marks that answer to that question, and leaves all else alone.
  claim if succeeds {
    every i, round in @board.rounds {
      every meaning: Meaning {
        round.marks.get(meaning)
          == if i == number - 1 and meaning == round.meaning_of(spelling) {
            some(ruling.mark)
          } else {
            rounds[i].marks.get(meaning)
          }
      }
    }
  }

  claim @board.rounds.size == rounds.size and @board.teams == old @board.teams
  claim identical(@open, old @open)

  @check_is_closed(number)
  @board.edit_value(board => board.rule(number - 1, spelling, ruling))
}

pub fn Quiz.correct(edit self, number: Int, written: Str) {
  spec rounds = old @board.rounds

  // However old the question is, the host can give it any solution of its kind.
  claim succeeds
    == (1 <= number <= rounds.size
      and solutions.read(rounds[number - 1].question.prompt.kind, written) is not none)

  claim if old @open is not none and number == rounds.size + 1 { fails Refusal.still_open }

  claim if succeeds {
    solutions.read(rounds[number - 1].question.prompt.kind, written) is some(solution)
      and @board.rounds[number - 1].question.solution == solution
      and every meaning: Meaning {
        @board.rounds[number - 1].marks.get(meaning)
          == rounds[number - 1].mark_against(solution, meaning)
      }
  }

  // It leaves all else alone. That its own prompt and answers stay is part of `follows`.
  claim every i, round in rounds { i == number - 1 or identical(@board.rounds[i], round) }
  claim @board.rounds.size == rounds.size and @board.teams == old @board.teams
  claim identical(@open, old @open) and @codes == old @codes

  @check_is_closed(number)
  kind = @board.rounds[number - 1].question.prompt.kind
  solution = solutions.read(kind, written) else fail Refusal.bad_solution
  @board.edit_value(board => board.correct(number - 1, solution))
}

fn Quiz.check_is_closed(self, number: Int) {
  if @open is not none and number == @board.rounds.size + 1 { fail Refusal.still_open }
  if not (1 <= number <= @board.rounds.size) { fail Refusal.no_such_question }
}
