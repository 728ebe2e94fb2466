// The open question's time: counting it down, pausing it and resuming it.
part of quiz

// What the open question has left at that moment, which may be less than nothing.
spec fn OpenQuestion.left_at(self, now: MonotonicTime) -> Duration {
  match @countdown {
    :running(deadline) => deadline - now
    :paused(left) => left
  }
}

// When the countdown next changes, or none if no question is running.
pub fn Quiz.next_tick(self) -> MonotonicTime? {
  // The clock is never told to sleep past the deadline.
  claim if @open is some(open) and open.countdown is :running(deadline) {
    result is some(time) and time <= deadline
  } else {
    result is none
  }

  open = try @open
  :running(deadline) = open.countdown else return none
  deadline - 1s * (open.seconds_left - 1)
}

pub fn Quiz.is_due(self, now: MonotonicTime) -> Bool {
  @open is some(open) and open.countdown is :running(deadline) and now >= deadline
}

// Brings the countdown up to date, and closes the question if its time is up.
pub fn Quiz.tick(edit self, now: MonotonicTime) {
  claim if old @open is some(before) and before.left_at(now) > 0s {
    identical(@board, old @board)
      and @open is some(after)
      and identical(after, OpenQuestion { ..before, seconds_left: after.seconds_left })
  } else {
    @open is none
  }

  claim if old @open is not none and @open is none { is_closing(old self, self) }

  // The countdown is the time that's left, rounded up. No question stays open for over a day.
  claim if @open is some(open) and open.countdown is :running(deadline) and deadline - now <= 24h {
    1s * (open.seconds_left - 1) < deadline - now <= 1s * open.seconds_left
  }

  edit open = @open else return
  :running(deadline) = open.countdown else return
  if now >= deadline { return @close() }
  open.seconds_left = whole_seconds(deadline - now)
}

// The two differ at most in the seconds that they show.
pub spec fn Quiz.differs_only_in_count(self, other: Quiz) -> Bool {
  identical(@board, other.board) and @codes == other.codes and match (@open, other.open) {
    (some(one), some(another)) =>
      identical(one, OpenQuestion { ..another, seconds_left: one.seconds_left })
    (none, none) => true
    else => false
  }
}

fn whole_seconds(left: TimeLeft) -> Int { left.round_up(1s).seconds() }

// Nothing that's marked or scored has changed.
spec fn only_the_clock_differs(before: Quiz, after: Quiz) -> Bool {
  identical(after.board, before.board)
    and before.open is some(earlier)
    and after.open is some(later)
    and later.question == earlier.question
    and identical(later.drafts, earlier.drafts)
}

spec fn Quiz.has_time_for(self, number: Int, now: MonotonicTime) -> Bool {
  @open is some(open) and number == @board.rounds.size + 1 and open.left_at(now) > 0s
}

pub fn Quiz.pause(edit self, number: Int, now: MonotonicTime) {
  claim succeeds == (old self).has_time_for(number, now)
  claim if succeeds { @is_paused() and only_the_clock_differs(old self, self) }
  claim if old @open is some(before) and @open is some(after) {
    after.left_at(now) == before.left_at(now)
  }

  @check_has_time(number, now)
  edit open = @open else panic("the question is open")
  if open.countdown is :running(deadline) { open.pause_with(deadline - now) }
}

fn OpenQuestion.pause_with(edit self, left: TimeLeft) {
  (@countdown, @seconds_left) = (:paused(left), whole_seconds(left))
}

pub fn Quiz.resume(edit self, number: Int, now: MonotonicTime) {
  claim succeeds == (old self).has_time_for(number, now)
  claim if succeeds { only_the_clock_differs(old self, self) }
  claim if succeeds and old @open is some(before) {
    @open is some(after) and after.countdown == :running(now + before.left_at(now))
  }

  claim if not (old self).is_paused() { identical(self, old self) }

  @check_has_time(number, now)
  edit open = @open else panic("the question is open")
  if open.countdown is :paused(left) { open.countdown = :running(now + left) }
}

// The deadline decides, even if the tick that closes the question is running late.
fn Quiz.check_has_time(self, number: Int, now: MonotonicTime) {
  @check_is_open(number)
  if @is_due(now) { fail Refusal.closed }
}
