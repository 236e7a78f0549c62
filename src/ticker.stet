// Ties simulated time to the real clock.
import shared_state
import tasks
import ./network { Shared }

const interval = 50ms

// If the machine falls behind, the simulation slows down. Trying to catch up could put it further
// behind.
const max_catch_up = 200ms

// Clients get a turn after each slice of simulated time.
const max_slice = 1s

// Simulated seconds for each real one.
pub type Speed = Int where 1 <= it <= 100

// Runs until it's canceled.
pub fn run(speed: Speed) {
  var last_tick = Clock.monotonic()
  while tasks.sleep(interval) is :woke {
    now = Clock.monotonic()
    time = min(now - last_tick, max_catch_up) * speed
    last_tick = now
    advance(time)
  }
}

fn advance(time: Duration) {
  var left = time
  while left > 0s and tasks.yield_now() {
    slice = min(left, max_slice)
    shared_state.change(Shared, (state, _) => state.advance(slice))
    left -= slice
  }
}
