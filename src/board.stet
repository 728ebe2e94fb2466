// The scoreboard, which holds the part of a quiz that isn't secret.
import unicode
import ./refusal { Refusal }
import ./round { Round, Ruling }
import ./scoring { Score, Standing }
import ./teams { Name, TeamId }

const max_teams = 200

pub type Board {
  pub readonly teams: List<Name> = [],
  pub readonly rounds: List<Frozen<Round>> = [],
  pub readonly standings: List<Standing> = [],  // by TeamId
  pub readonly revision: Int = 0,  // Every change raises this, so it's quick to tell two apart.
}

pub fn Board.new() -> Board { Board {} }

pub fn Board.add_team(edit self, name: Name) {
  if @teams.size >= max_teams { fail Refusal.too_many_teams }
  key = unicode.name_key(name)
  if @teams.any(other => unicode.name_key(other) == key) { fail Refusal.name_taken }
  @teams.push(name)
  @rescore()
}

pub fn Board.add_round(edit self, take round: Round) {
  @rounds.push(Frozen.of(round))
  @rescore()
}

pub fn Board.rule(edit self, index: Size, spelling: Str, ruling: Ruling) {
  require index < @rounds.size

  @rounds[index].edit_value(round => round.rule(spelling, ruling))
  @rescore()
}

// Scores are never adjusted. They're worked out again from the marks after every change, so they
// can't depend on the order in which those changes were made.
fn Board.rescore(edit self) {
  @standings = scoring.ranked(List.filled_by(@teams.size, team => score_of(@rounds, team)))
  @revision += 1
}

fn score_of(rounds: [Frozen<Round>], team: TeamId) -> Score {
  scoring.score(rounds.map(round => round.win(team)))
}
