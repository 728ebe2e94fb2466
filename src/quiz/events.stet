// A night as a list of events, for the proofs and tests that play one. The server never runs this.
part of quiz

// Each of the calls by which runner.stet changes the Quiz.
pub type Event =
  | add_team(name: Name, code: Text)
  | ask(question: Question, seconds: Seconds, now: MonotonicTime)
  | draft(team: TeamId, number: Int, draft: Draft, now: MonotonicTime)
  | tick(now: MonotonicTime)
  | pause(number: Int, now: MonotonicTime)
  | resume(number: Int, now: MonotonicTime)
  | close(number: Int)
  | rule(number: Int, spelling: Text, ruling: Ruling)
  | correct(number: Int, solution: Text)

// Returns why the event was refused, if it was.
pub fn Quiz.apply(edit self, event: Event) -> Refusal? {
  spec rounds = old @board.rounds

  // A round starts with its first marks, which only a ruling on that very answer changes, or a
  // correction of that very question.
  claim every i in rounds.size..@board.rounds.size { @board.rounds[i].has_first_marks() }
  claim every i, round in rounds {
    every meaning: Meaning {
      @board.rounds[i].marks.get(meaning)
        == if event is :rule(number, spelling, ruling)
            and result is none
            and i == number - 1
            and meaning == round.meaning_of(spelling) {
              some(ruling.mark)
            } else if event is :correct(number, _) and result is none and i == number - 1 {
              round.mark_against(@board.rounds[i].question.solution, meaning)
            } else {
              round.marks.get(meaning)
            }
    }
  }

  match event {
    // The server draws another code if that one is in use.
    :add_team(name, code) => if @team_with_code(code) is none {
      @add_team(name, code) catch why { return why }
    }
    :ask(question, seconds, now) => @ask(question, seconds, now) catch why { return why }
    :draft(team, number, draft, now) => @set_draft(team, number, draft, now) catch why {
      return why
    }
    :tick(now) => @tick(now)
    :pause(number, now) => @pause(number, now) catch why { return why }
    :resume(number, now) => @resume(number, now) catch why { return why }
    :close(number) => @close_early(number) catch why { return why }
    :rule(number, spelling, ruling) => @rule(number, spelling, ruling) catch why { return why }
    :correct(number, solution) => @correct(number, solution) catch why { return why }
  }

  none
}
