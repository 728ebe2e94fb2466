// Keeps changes out of sight until they're saved. They collect while the disk is busy, so that a
// room full of drafts shares one sync.
import ./quiz { Quiz }

pub type Outcome = waiting | saved | not_saved

// Changes are numbered from 1, and a number is never used again.
pub type Staging {
  pub readonly saved: Quiz,   // the only one that anybody is shown
  pub readonly latest: Quiz,  // with the changes that are waiting
  pub readonly last_made: Int = 0,
  last_saved: Int = 0,
  last_dropped: Int = 0,
}
  claim @last_saved <= @last_made and @last_dropped <= @last_made

  // A change that was dropped is never reported as saved, whatever is saved after it.
  claim every method {
    every change: Int {
      if (old self).outcome(change) is :not_saved { @outcome(change) is :not_saved }
    }
  }

  // Nothing but a save confirms a change, or shows one other than the countdown.
  claim every method except [confirm, count_down] { identical(@saved, old @saved) }
  claim every method except [confirm] {
    every change: Int {
      if @outcome(change) is :saved { (old self).outcome(change) is :saved }
    }
  }

pub fn Staging.new(saved: Quiz) -> Staging { Staging { saved, latest: saved } }

// A change that was saved counts as not saved if a later one is dropped before anyone asks. That's
// safe, since `ERR not_saved` doesn't say that nothing happened.
pub fn Staging.outcome(self, change: Int) -> Outcome {
  if change <= @last_dropped { return :not_saved }
  if change <= @last_saved { :saved } else { :waiting }
}

// The number of the latest change, unless none is waiting.
pub fn Staging.last_waiting(self) -> Int? {
  if @outcome(@last_made) is :waiting { @last_made } else { none }
}

// Returns the change's number.
pub fn Staging.stage(edit self, take changed: Quiz) -> Int {
  claim result > old @last_made and @last_waiting() == result and identical(@latest, changed)

  @latest = changed
  @last_made += 1
  @last_made
}

// Call this once the quiz has been saved as it was after that change.
pub fn Staging.confirm(edit self, change: Int, take quiz: Quiz) {
  require change <= @last_made

  (@saved, @last_saved) = (quiz, change)
}

pub fn Staging.drop_unsaved(edit self) {
  claim identical(@latest, @saved) and @last_waiting() is none

  (@latest, @last_dropped) = (@saved, @last_made)
}

// Moves the countdown on when its tick couldn't be saved. This never closes the question.
pub fn Staging.count_down(edit self, now: MonotonicTime) {
  claim @saved.differs_only_in_count(old @saved)

  if not @saved.is_due(now) { @saved.tick(now) }
  if not @latest.is_due(now) { @latest.tick(now) }
}
