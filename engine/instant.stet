// Simulated time.

// An instant is `nearest + remainder`, where the remainder is the part that's too small for the
// float to hold. Without it, fast reactions late in a long run would have waits that round to
// nothing, and the clock would stall.
//
// `time` is the instant rounded up, so a moment has reached the instant exactly if it's >= `time`.
pub type Instant { pub readonly time: F64, pub readonly nearest: F64, remainder: F64 }

pub fn Instant.start() -> Instant { Instant.at(0.0) }

pub fn Instant.at(time: F64) -> Instant { Instant { time, nearest: time, remainder: 0.0 } }

// Returns how long it is from this instant to `later`.
pub fn Instant.until(self, later: Instant) -> F64 {
  (later.nearest - @nearest) + (later.remainder - @remainder)
}

// Returns the instant that's `wait` later. An infinite wait gives a time that never comes.
pub fn Instant.plus(self, wait: F64) -> Instant {
  step = wait + @remainder
  nearest = @nearest + step
  if not nearest.is_finite() { return Instant { time: nearest, nearest, remainder: 0.0 } }

  // This is Knuth's two-sum, which finds exactly what that addition lost.
  added = nearest - @nearest
  remainder = (@nearest - (nearest - added)) + (step - added)

  // Adding 1 to the bits gives the next float. A branch here would be mispredicted half the time.
  time = F64.from_bits(nearest.bits() + u64(remainder > 0.0))
  Instant { time, nearest, remainder }
}
