// Saves the room's changes, as many at a time as are waiting, and only then shows them.
import shared_state
import tasks
import ./archive { Archive }
import ./quiz { Quiz }
import ./room { Room }
import ./staging { Outcome, Staging }

const change_made = tasks.Notify.new()
const save_ended = tasks.Notify.new()

// ## For a task that makes a change

// The quiz with every change so far, saved or not. Nothing may wait between this and `save`, or
// another change could come between.
pub fn latest_quiz() -> Quiz { shared_state.read(Room, staging => staging.latest) }

// Returns true once the quiz has been saved, or false if it couldn't be.
pub fn save(take changed: Quiz) -> Bool {
  claim if result {
    any Staging.stage(_, _) returned number { Staging.outcome(_, number) returned :saved }
  }

  wait_for_save(shared_state.change(Room, (staging, tx) => {
    tx.wake_all(change_made)
    staging.stage(changed)
  }))
}

// Returns true once the changes that are waiting have been saved, or false if they couldn't be.
pub fn wait_for_earlier_changes() -> Bool { wait_for_save(last_waiting() else return true) }

fn wait_for_save(number: Int) -> Bool {
  _ = save_ended.wait_until(forever, () => outcome_of(number) is not :waiting)
  outcome_of(number) is :saved
}

fn outcome_of(number: Int) -> Outcome {
  shared_state.read(Room, staging => staging.outcome(number))
}

fn last_waiting() -> Int? { shared_state.read(Room, staging => staging.last_waiting()) }

// ## The saver's own task

// Runs until its task is canceled.
pub fn run(edit archive: Archive) {
  while change_made.wait_until(forever, () => last_waiting() is not none) {
    save_waiting(edit archive)
  }
}

fn save_waiting(edit archive: Archive) {
  // A quiz is only shown, and its changes confirmed, once that very quiz has been saved.
  claim before Staging.confirm(_, _, shown) {
    any Archive.save(_, _, written) returned _ { identical(written, shown) }
  }

  batch = shared_state.read(Room, staging => staging)
  entries = archive.save(batch.saved, batch.latest) catch why {
    Log.line("the quiz couldn't be saved: {why}")
    return shared_state.change(Room, (staging, tx) => {
      staging.drop_unsaved()
      tx.wake_all(save_ended)
    })
  }

  shared_state.change(Room, (staging, tx) => {
    staging.confirm(batch.last_made, batch.latest)
    tx.wake_all(save_ended)
    room.wake_affected(staging.saved, entries, edit tx)
  })
}
