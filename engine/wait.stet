// The wait for the next event, whose pace a dose can change partway through.

import ./instant { Instant }

// The smallest float above 0.
const shortest_wait = 5e-324

// A wait has a random `length`, which is 1 on average. Starting at `from`, it's used up at `pace`,
// which is the total of the propensities.
pub type Wait {
  pub readonly from: Instant,
  pub readonly length: F64,
  pub readonly pace: F64,
  pub readonly end: Instant,
}

// A true wait always takes some time, but the formula gives none if the length is 0 or the pace is
// infinite.
pub fn Wait.new(from: Instant, length: F64, pace: F64) -> Wait {
  duration = if pace > 0.0 { max(length / pace, shortest_wait) } else { F64.infinity() }
  Wait { from, length, pace, end: from.plus(duration) }
}

// Returns the rest of a wait that hasn't ended by `time`, and goes on from then at `pace`. What's
// left of an exponential length is exponential too, so this has the odds of a fresh wait without
// taking a random number.
pub fn Wait.with_pace(self, pace: F64, time: F64) -> Wait {
  // Working the end out again could move it by a rounding error.
  if pace == @pace { return self }

  // Nothing is used up in no time, even at an infinite pace.
  now = Instant.at(time)
  elapsed = @from.until(now)
  left = if elapsed == 0.0 { @length } else { @length - elapsed * @pace }
  Wait(now, left, pace)
}
