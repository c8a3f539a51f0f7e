// Simulated time.

// A time, and the part of it that was too small for the float to hold. Without that remainder, fast
// reactions late in a long run would have waits that round to nothing, and the clock would stall.
pub type Instant { pub readonly time: F64, remainder: F64 }

pub fn Instant.start() -> Instant { Instant { time: 0.0, remainder: 0.0 } }

// Returns the instant that's `wait` later. An infinite wait gives a time that never comes.
pub fn Instant.plus(self, wait: F64) -> Instant {
  step = wait + @remainder
  time = @time + step
  if not time.is_finite() { return Instant { time, remainder: 0.0 } }

  // This is Knuth's two-sum, which finds exactly what that addition lost.
  added = time - @time
  Instant { time, remainder: (@time - (time - added)) + (step - added) }
}
