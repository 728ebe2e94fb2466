// Writing on a team's sheet.
part of quiz

pub fn Quiz.set_draft(edit self, team: TeamId, number: Int, draft: Draft, now: MonotonicTime) {
  // One deadline decides for every team.
  claim succeeds == ((old self).has_time_for(number, now) and not (old self).is_paused())
  claim if succeeds {
    @open is some(after) and after.drafts.get(team)?.value == draft
  }

  // No rival can tell that this team wrote anything.
  claim every rival: TeamId {
    rival == team or identical(@view(:team(rival)), (old self).view(:team(rival)))
  }

  @check_has_time(number, now)
  edit open = @open else panic("the question is open")
  if open.countdown is :paused(_) { fail Refusal.paused }
  open.drafts[team] = Frozen.of(draft)
}
