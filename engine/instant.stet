// Simulated time.

import ./span { Span }

// With a plain float for `since_start`, fast reactions late in a long run would have waits that
// round to nothing, and the clock would stall.
//
// `time` is the instant rounded up, so a moment has reached the instant exactly if it's >= `time`.
pub type Instant { pub readonly time: F64, pub readonly since_start: Span }

pub fn Instant.start() -> Instant { Instant.at(0.0) }

pub fn Instant.at(time: F64) -> Instant { Instant { time, since_start: Span.of(time) } }

// Returns how long it is from this instant to `later`.
pub fn Instant.until(self, later: Instant) -> F64 { later.since_start.minus(@since_start) }

// Returns `other` if its time is later than this instant's, and otherwise this instant.
pub fn Instant.or_later(self, other: Instant) -> Instant {
  if other.time <= @time { self } else { other }
}

// Returns the instant that's `wait` later. An infinite wait gives a time that never comes.
pub fn Instant.plus(self, wait: F64) -> Instant {
  since_start = @since_start.plus(wait)

  // Adding 1 to the bits gives the next float. A branch here would be mispredicted half the time.
  time = F64.from_bits(since_start.nearest.bits() + u64(since_start.remainder > 0.0))
  Instant { time, since_start }
}
