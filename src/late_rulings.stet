// The proof that it makes no difference how late a ruling comes. The server never runs this.
part of board

// All that can happen to a Board.
pub type Change =
  | add_team(Name)
  | add_round(Round)
  | rule(index: Size, spelling: Text, ruling: Ruling)

fn Board.apply(edit self, change: Change) {
  match change {
    :add_team(name) => @add_team(name)
    :add_round(round) => @add_round(round)
    :rule(index, spelling, ruling) => if index < @rounds.size { @rule(index, spelling, ruling) }
  }
}

// Plays the rest of the night twice, with one ruling made first and with it made last. A refused
// command changes nothing, so it's enough to cover the nights on which none is refused.
pub fn late_ruling_scores_the_same(
  start: Board,
  index: Size,
  spelling: Str,
  ruling: Ruling,
  meanwhile: [Change],
) -> Bool {
  proved require index < start.rounds.size

  // If the host rules twice on the same answer, it does matter which ruling comes last.
  spec kind = start.rounds[index].question.prompt.kind
  spec ruled = marking.meaning_of(kind, spelling)
  proved require every change in meanwhile {
    not (change is :rule(other_index, other, _)
      and other_index == index
      and marking.meaning_of(kind, other) == ruled)
  }

  claim if succeeds { result }

  var at_once = copy start, late = copy start
  at_once.rule(index, spelling, ruling)
  for change in meanwhile {
    invariant at_once.teams == late.teams
    invariant index < late.rounds.size and at_once.rounds.size == late.rounds.size
    invariant late.rounds[index].question.prompt.kind == kind
    invariant every i in 0..late.rounds.size {
      at_once.rounds[i].question == late.rounds[i].question
        and identical(at_once.rounds[i].answers, late.rounds[i].answers)
    }

    invariant every i in 0..late.rounds.size {
      every meaning: Meaning {
        at_once.rounds[i].marks.get(meaning)
          == if i == index and meaning == ruled {
            some(ruling.mark)
          } else {
            late.rounds[i].marks.get(meaning)
          }
      }
    }

    at_once.apply(change)
    late.apply(change)
  }

  late.rule(index, spelling, ruling)
  proof same_marks_give_same_scores(at_once, late)
  at_once.standings.map(standing => standing.score)
    == late.standings.map(standing => standing.score)
}

proof fn same_marks_give_same_scores(one: Board, other: Board) {
  require one.teams.size == other.teams.size and one.rounds.size == other.rounds.size
  require every i in 0..one.rounds.size {
    one.rounds[i].question == other.rounds[i].question
      and identical(one.rounds[i].answers, other.rounds[i].answers)
      and every meaning: Meaning {
        one.rounds[i].marks.get(meaning) == other.rounds[i].marks.get(meaning)
      }
  }

  claim one.standings.map(standing => standing.score)
    == other.standings.map(standing => standing.score)

  prove every team in 0..one.teams.size {
    score_of(one.rounds, team) == score_of(other.rounds, team)
  } by {
    prove every i in 0..one.rounds.size { one.rounds[i].win(team) == other.rounds[i].win(team) }
    prove one.rounds.map(round => round.win(team)) == other.rounds.map(round => round.win(team))
  }
}
