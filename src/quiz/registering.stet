// The teams and their codes.
part of quiz

pub fn Quiz.team_with_code(self, code: Str) -> TeamId? {
  claim every team, known in @codes { (result == team) == (known == code) }
  claim if result is some(team) { team < @board.teams.size }

  @codes.find_where(known => sha256.constant_time_eq(known, code))
}

// Says whether the name has a code in it, if a team with `new_code` is added.
pub fn Quiz.gives_away_code(self, name: Name, new_code: Str) -> Bool {
  folded = unicode.fold_full(name)
  folded.contains(new_code) or @codes.any(code => folded.contains(code))
}

pub fn Quiz.add_team(edit self, name: Name, code: Str) {
  proved require @team_with_code(code) is none

  claim succeeds == ((old @board).can_register(name) and not (old self).gives_away_code(name, code))

  // The new code admits its holder to the new team, and every other code works as it did.
  claim if succeeds {
    @board.teams == old @board.teams + [name] and @team_with_code(code) == old @board.teams.size
  }

  claim every other: Text {
    other == code or @team_with_code(other) == (old self).team_with_code(other)
  }

  claim if succeeds { @codes == old @codes + [code] }
  claim identical(@board.rounds, old @board.rounds) and identical(@open, old @open)

  if @gives_away_code(name, code) { fail Refusal.bad_name }
  @board.edit_value(board => board.add_team(name))
  @codes.edit_value(codes => codes.push(code))
}
