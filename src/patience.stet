// How long keys may still wait for the disk. Waiting uses the time up, and it comes back at the
// same rate, so the waits of keys that come close together don't add up.

// The longest that the game lags behind the keys for the disk's sake.
pub const longest_wait = 200ms

pub shared port KeyWaits = Patience { left_at, spend }

pub type Patience { left: Duration = longest_wait, waited_until: MonotonicTime? = none }

pub fn Patience.new() -> Patience { Patience {} }

pub fn Patience.left_at(self, now: MonotonicTime) -> Duration {
  min(@left + (now - (@waited_until else now)), longest_wait)
}

pub fn Patience.spend(edit self, began: MonotonicTime, ended: MonotonicTime) {
  (@left, @waited_until) = (max(@left_at(began) - (ended - began), 0ms), ended)
}

test "waiting uses patience up, and it comes back at the same rate" {
  var patience = Patience.new()
  start = Clock.monotonic()
  patience.spend(start, start + 150ms)
  expect patience.left_at(start + 150ms) == 50ms
  expect patience.left_at(start + 200ms) == 100ms
  expect patience.left_at(start + 1m) == 200ms
}
