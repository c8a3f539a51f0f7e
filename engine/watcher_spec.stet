// What a watcher has to hold, and what one step has to do to it. Only claims use this file.

part of watcher

spec fn listed_weight(weights: [Map<Size, i128>], species: Species, position: Size) -> Int {
  if species < weights.size { weights[species].get(position) else 0 } else { 0 }
}

spec fn lists_watches_below(weights: [Map<Size, i128>], limit: Int) -> Bool {
  every listed in weights {
    every position, _ in listed { position < limit }
  }
}

spec fn are_weights_of(weights: [Map<Size, i128>], watches: [Watch]) -> Bool {
  lists_watches_below(weights, watches.size) and every position, watch in watches {
    every species: Species {
      listed_weight(weights, species, position) == weight_of(watch.terms, species)
    }
  }
}

// This reading wouldn't change the watch's side.
spec fn Standing.holds_at(self, watch: Watch, reading: Int) -> Bool {
  watch.low < reading < watch.high or @tally.side == if reading <= watch.low { :low } else { :high }
}

spec fn Watcher.has_every_candidate(self) -> Bool {
  every position, watch in @watches {
    @standings[position].holds_at(watch, @readings[position]) or @candidates.has(position)
  }
}

// Every side has been decided, and there's room to count another flip.
pub spec fn Watcher.is_ready(self) -> Bool {
  every position, watch in @watches {
    @standings[position].holds_at(watch, @readings[position])
      and @standings[position].tally.flips < most_flips
  }
}

spec fn time_on(tally: Tally, side: Side) -> F64 {
  match side {
    :low => tally.time_low
    :high => tally.time_high
    :undecided => tally.time_undecided
  }
}

spec fn span_on(tally: RunningTally, side: Side) -> Span {
  match side {
    :low => tally.low
    :high => tally.high
    :undecided => tally.undecided
  }
}

pub spec fn Watcher.is_fresh(self) -> Bool {
  every position, standing in @standings {
    standing.tally.side == @watches[position].side_given(:undecided, @counts)
      and standing.tally.flips == 0
      and identical(standing.since, Instant.start())
      and every side: Side { identical(span_on(standing.tally, side), Span.zero()) }
  }
}

// Each tally is the watch's at its last change, with the time from then to `end` added to its side.
pub spec fn Watcher.has_tallies(self, tallies: [Tally], end: Instant) -> Bool {
  tallies.size == @standings.size and every position, standing in @standings {
    tally = tallies[position]
    tally.side == standing.tally.side and tally.flips == standing.tally.flips and every side: Side {
      past = span_on(standing.tally, side)
      total = if side == tally.side { past.plus(standing.since.until(end)) } else { past }
      identical(time_on(tally, side), time_spent(total, end))
    }
  }
}

// This is what `before` becomes, after a step at `now` that leaves the watch on `side`.
spec fn Standing.follows(self, before: Standing, side: Side, now: Instant) -> Bool {
  left = before.tally.side
  if side == left { return identical(self, before) }

  @tally.side == side
    and @tally.flips == before.tally.flips + Int(left != :undecided)
    and identical(@since, now)
    and every each: Side {
      earlier = span_on(before.tally, each)
      identical(
        span_on(@tally, each),
        if each == left { earlier.plus(before.since.until(now)) } else { earlier },
      )
    }
}

spec fn are_in_order(changes: [Change]) -> Bool {
  every later, change in changes {
    every at in 0..later { changes[at].watch < change.watch }
  }
}

// There's one change for each watch whose side differs, in their order, and no other.
spec fn are_changes(changes: [Change], before: [Standing], after: [Standing], time: F64) -> Bool {
  before.size == after.size
    and are_in_order(changes)
    and (every change in changes {
      change.watch < after.size
        and change.left == before[change.watch].tally.side
        and change.entered == after[change.watch].tally.side
        and change.left != change.entered
        and identical(change.time, time)
    })
    and every position in 0..after.size {
      after[position].tally.side == before[position].tally.side
        or any change in changes { change.watch == position }
    }
}

// This is what `before` becomes, after a step at `now` that leaves this watcher's counts.
pub spec fn Watcher.follows(self, before: Watcher, now: Instant) -> Bool {
  identical(@watches, before.watches)
    and are_changes(@changes, before.standings, @standings, now.time)
    and every position, watch in @watches {
      earlier = before.standings[position]
      @standings[position].follows(earlier, watch.side_given(earlier.tally.side, @counts), now)
    }
}
