// The scoreboard, which holds the part of a quiz that isn't secret.
import unicode
import ./marking { Meaning }
import ./question { Solution }
import ./refusal { Refusal }
import ./round { Round, Ruling }
import ./scoring { Score, Standing }
import ./teams { Name, TeamId }

const max_teams = 200

pub type Board {
  pub readonly teams: List<Name> = [],
  pub readonly rounds: List<Frozen<Round>> = [],
  pub readonly standings: List<Standing> = [],  // by TeamId
  pub readonly revision: Int = 0,  // Every change raises this, so it's quick to tell two apart.
}
  // The standings are never out of date.
  claim @standings.size == @teams.size
  claim every team, standing in @standings {
    standing.score == scoring.score(@rounds.map(round => round.win(team)))
  }
  claim scoring.is_ranked(@standings)

  claim every pub method { @follows(old self) }
  claim every pub method {
    if fails { identical(self, old self) }
  }

// How a Board may differ from an earlier one. Any change raises the revision, and none removes or
// renames a team, or touches the prompt or the answers of a round that has closed.
pub spec fn Board.follows(self, earlier: Board) -> Bool {
  (@revision > earlier.revision or identical(self, earlier))
    and earlier.teams.is_prefix_of(@teams)
    and earlier.rounds.size <= @rounds.size
    and every i in 0..earlier.rounds.size {
      @rounds[i].question.prompt == earlier.rounds[i].question.prompt
        and identical(@rounds[i].answers, earlier.rounds[i].answers)
    }
}

pub fn Board.new() -> Board { Board {} }

pub fn Board.restored(take teams: List<Name>, take rounds: List<Frozen<Round>>) -> Board {
  standings = standings_of(teams.size, rounds)

  // The revision is past the empty Board's, which is what a new connection has been shown.
  Board { teams, rounds, standings, revision: 1 }
}

// There's room for another team, and no team has that name.
pub spec fn Board.can_register(self, name: Name) -> Bool {
  @teams.size < 200 and every other in @teams { unicode.name_key(other) != unicode.name_key(name) }
}

pub fn Board.add_team(edit self, name: Name) {
  claim succeeds == (old self).can_register(name)
  claim if succeeds {
    @teams == old @teams + [name] and identical(@rounds, old @rounds)
  }

  if @teams.size >= max_teams { fail Refusal.too_many_teams }
  key = unicode.name_key(name)
  if @teams.any(other => unicode.name_key(other) == key) { fail Refusal.name_taken }
  @revise(@teams + [name], @rounds)
}

pub fn Board.add_round(edit self, take round: Round) {
  @revise(@teams, @rounds + [Frozen.of(round)])
}

pub fn Board.rule(edit self, index: Size, spelling: Str, ruling: Ruling) {
  require index < @rounds.size

  // However old the round is, the host can rule on any answer that was given.
  spec ruled = marking.meaning_of(old @rounds[index].question.prompt.kind, spelling)

  claim succeeds == old @rounds[index].marks.has(ruled)
  claim if succeeds { @rounds[index].marks.get(ruled) == ruling.mark }

  var rounds = @rounds
  rounds[index].edit_value(round => round.rule(spelling, ruling))
  @revise(@teams, rounds)
}

pub fn Board.correct(edit self, index: Size, solution: Solution) {
  require index < @rounds.size

  var rounds = @rounds
  rounds[index].edit_value(round => round.correct(solution))
  @revise(@teams, rounds)
}

// Scores are never adjusted. They're worked out again from the marks after every change, so they
// can't depend on the order in which those changes were made.
fn Board.revise(edit self, take teams: List<Name>, take rounds: List<Frozen<Round>>) {
  standings = standings_of(teams.size, rounds)
  self = Board { teams, rounds, standings, revision: @revision + 1 }
}

fn standings_of(team_count: Size, rounds: [Frozen<Round>]) -> List<Standing> {
  claim result.size == team_count
  claim every team in 0..team_count { result[team].score == score_of(rounds, team) }
  claim scoring.is_ranked(result)

  scoring.ranked(List.filled_by(team_count, team => score_of(rounds, team)))
}

fn score_of(rounds: [Frozen<Round>], team: TeamId) -> Score {
  scoring.score(rounds.map(round => round.win(team)))
}

pub spec fn Board.has_same_answers(self, other: Board) -> Bool {
  @teams == other.teams and @rounds.size == other.rounds.size and every i in 0..@rounds.size {
    @rounds[i].question == other.rounds[i].question and every team: TeamId {
      @rounds[i].answers.get(team) == other.rounds[i].answers.get(team)
    }
  }
}

pub proof fn same_marks_give_same_standings(one: Board, other: Board) {
  require one.has_same_answers(other)
  require every i in 0..one.rounds.size {
    every meaning: Meaning {
      one.rounds[i].marks.get(meaning) == other.rounds[i].marks.get(meaning)
    }
  }

  claim one.standings == other.standings

  prove every team in 0..one.teams.size {
    score_of(one.rounds, team) == score_of(other.rounds, team)
  } by {
    prove one.rounds.map(round => round.win(team)) == other.rounds.map(round => round.win(team))
  }

  prove one.standings.map(standing => standing.score)
    == other.standings.map(standing => standing.score)
}
