// The scoreboard, which holds the part of a quiz that isn't secret.
import unicode
import ./refusal { Refusal }
import ./round { Round }
import ./teams { Name }

const max_teams = 200

pub type Board {
  pub readonly teams: List<Name> = [],
  pub readonly rounds: List<Frozen<Round>> = [],
  pub readonly revision: Int = 0,  // Every change raises this, so it's quick to tell two apart.
}

pub fn Board.new() -> Board { Board {} }

pub fn Board.add_team(edit self, name: Name) {
  if @teams.size >= max_teams { fail Refusal.too_many_teams }
  key = unicode.name_key(name)
  if @teams.any(other => unicode.name_key(other) == key) { fail Refusal.name_taken }
  @teams.push(name)
  @revision += 1
}

pub fn Board.add_round(edit self, take round: Round) {
  @rounds.push(Frozen.of(round))
  @revision += 1
}
