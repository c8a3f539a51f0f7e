// One watch: what it reads, which side that puts it on, and how long it has spent on each.

part reading

import ./instant { Instant }
import ./limits { most_flips }
import ./rule { Species }
import ./span { Span }

pub data Term { species: Species, weight: Int }

// A watch reads the sum of its terms' weights times their counts. It's low once that's at or below
// `low`, and high once it's at or above `high`. In between, it keeps its side.
pub data Watch { terms: List<Term>, low: Int, high: Int }

// A watch that starts between its levels is undecided until it reaches one.
pub type Side = low | high | undecided

// Returns true if the sizes of the weights, added up and multiplied by `max_count`, are at most
// 2^62.
pub fn Watch.fits(self, max_count: Size) -> Bool {
  claim result == (total_size(@terms) * max_count <= 1 << 62)

  var total: i128 = 0
  for at, term in @terms {
    invariant total == total_size(@terms[..at]) and total <= at * (1 << 63)

    total += i128(term.weight).abs()
  }

  // The product could overflow even an i128.
  max_count == 0 or total <= (1 << 62) / max_count
}

pub fn Watch.reading(self, counts: [Size]) -> Int {
  proved require @can_read(counts)
  claim result == weighted_sum(@terms, counts)

  var reading = 0
  for at, term in @terms {
    invariant reading == weighted_sum(@terms[..at], counts)

    prove weighted_sum(@terms[at..at + 1], counts) == term.weight * counts[term.species]
    prove weighted_sum(@terms[0..at + 1], counts) == reading + term.weight * counts[term.species]
    reading += term.weight * counts[term.species]
  }

  reading
}

pub fn Watch.next_side(self, side: Side, reading: Int) -> Side {
  if reading <= @low { :low } else if reading >= @high { :high } else { side }
}

// What a watch has seen. Only changes from low to high and from high to low are flips. A stay on a
// side runs between the true times of the events or doses that begin and end it.
pub data Tally { side: Side, flips: Size, time_low: F64, time_high: F64, time_undecided: F64 }

// A tally that's still being kept. The time on each side is a span, since a float that held a long
// stay would lose the short ones that were added to it.
pub data RunningTally { side: Side, flips: Size, low: Span, high: Span, undecided: Span }

pub fn RunningTally.new(side: Side) -> RunningTally {
  RunningTally { side, flips: 0, low: Span.zero(), high: Span.zero(), undecided: Span.zero() }
}

// Adds to the time spent on the side that the watch is on.
pub fn RunningTally.stay(edit self, duration: F64) {
  match @side {
    :low => @low = @low.plus(duration)
    :high => @high = @high.plus(duration)
    :undecided => @undecided = @undecided.plus(duration)
  }
}

pub fn RunningTally.enter(edit self, side: Side) {
  proved require @flips < most_flips

  if (@side, side) is (:low, :high) | (:high, :low) { @flips += 1 }
  @side = side
}

pub fn RunningTally.rounded(self, end: Instant) -> Tally {
  Tally {
    side: @side,
    flips: @flips,
    time_low: time_spent(@low, end),
    time_high: time_spent(@high, end),
    time_undecided: time_spent(@undecided, end),
  }
}

// No side takes longer than the whole run. The stays' rounding errors can come to a little more,
// which at the largest float would be infinite.
pub fn time_spent(total: Span, end: Instant) -> F64 {
  whole_run = end.since_start.nearest
  if total.nearest > whole_run { whole_run } else { total.nearest }
}
