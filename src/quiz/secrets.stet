// What's secret from a team, and the proof that its View has none of it. The server never runs
// this.
part of quiz

// The two quizzes may have different codes, solutions and rivals' drafts, and the team can't tell.
pub proof fn a_team_sees_no_secrets(first: Quiz, second: Quiz, team: TeamId) {
  require identical(first.board, second.board)
  require first.open is some(one)
    and second.open is some(other)
    and one.question.prompt == other.question.prompt
    and one.seconds_left == other.seconds_left
    and (one.countdown is :paused(_)) == (other.countdown is :paused(_))
    and one.drafts.get(team) == other.drafts.get(team)

  claim identical(first.view(:team(team)), second.view(:team(team)))
}

// The two may have different codes, solutions to the open question, and rivals' drafts.
pub spec fn Quiz.differs_only_in_secrets(self, other: Quiz, team: TeamId) -> Bool {
  if not identical(@board, other.board) { return false }
  one = @open else return other.open is none
  other.open is some(another)
    and one.question.prompt == another.question.prompt
    and one.countdown == another.countdown
    and one.seconds_left == another.seconds_left
    and one.drafts.get(team) == another.drafts.get(team)
}
