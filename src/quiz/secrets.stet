// What's secret from a team. The server never runs this.
part of quiz

// The two may have different codes, solutions to the open question, and rivals' drafts.
pub spec fn Quiz.differs_only_in_secrets(self, other: Quiz, team: TeamId) -> Bool {
  if not identical(@board, other.board) { return false }
  one = @open else return other.open is none
  other.open is some(another)
    and one.question.prompt == another.question.prompt
    and one.countdown == another.countdown
    and one.seconds_left == another.seconds_left
    and one.drafts.get(team) == another.drafts.get(team)
}

// secrecy.stet proves that the text which a team is sent has no secrets. This adds that its View
// has none, even in what isn't sent. So they can't leak by anything else that's decided from the
// View, such as whether the team's connections have a change to look at. It also lets the deadlines
// differ.
pub proof fn a_view_holds_no_secrets(first: Quiz, second: Quiz, team: TeamId) {
  require identical(first.board, second.board)
  require first.open is some(one)
    and second.open is some(other)
    and one.question.prompt == other.question.prompt
    and one.seconds_left == other.seconds_left
    and (one.countdown is :paused(_)) == (other.countdown is :paused(_))
    and one.drafts.get(team) == other.drafts.get(team)

  claim identical(first.view(:team(team)), second.view(:team(team)))
}
