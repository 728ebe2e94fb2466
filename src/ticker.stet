// The room's one clock, which counts each question down and closes it.
import shared_state
import tasks
import ./room { Room }
import ./runner

// Runs until its task is canceled.
pub fn run() {
  while not tasks.is_canceled() {
    due = room.next_tick()
    timeout = if due is some(time) { time - Clock.monotonic() } else { forever }
    if room.next_tick_changed.wait_until(timeout, () => room.next_tick() != due) { continue }

    // A panic while marking mustn't end the server.
    tasks.isolated(() => tick()) catch why {
      Log.line("the clock couldn't tick: {why}")
      _ = tasks.sleep(1s)
    }
  }
}

fn tick() {
  if runner.run([:tick]) != [:ok] { count_down_unsaved() }
}

// The countdown goes on while the disk is failing, but a closing has to be saved, so that's tried
// again each second.
fn count_down_unsaved() {
  is_due = shared_state.change(Room, (staging, tx) => {
    now = Clock.monotonic()
    staging.count_down(now)
    room.wake_everyone(staging.saved, edit tx)
    staging.saved.is_due(now)
  })

  if is_due { _ = tasks.sleep(1s) }
}
