// Moves the lane along with the machine's clock.
import tasks
import ./commands
import ./state { database }

// This only sets how fresh a caller's view is. Signals are timed to the microsecond regardless.
const tick = 100ms

// A tick that takes longer than this means that a save or the process was stuck. Nobody could give
// an order then, so the lane doesn't make that time up.
const longest_tick = 1s

// Runs until it's canceled. While nothing can be saved, the lane stands still.
pub fn keep_time() {
  var last_tick = Clock.monotonic(), is_stalled = false
  while tasks.sleep(tick) is :woke {
    now = Clock.monotonic()
    elapsed = min(now - replace(edit last_tick, now), longest_tick)
    if database.state().lane.is_at_rest() { continue }

    _ = tasks.isolated(() => commands.apply(:advance(elapsed))) catch e {
      if not is_stalled and not tasks.is_canceled() { Log.line("the lane has stalled: {e}") }
      is_stalled = true
      continue
    }

    if is_stalled { Log.line("the lane is moving again") }
    is_stalled = false
  }
}
