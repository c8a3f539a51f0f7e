// What watches have to see of the history that starts at `first`. No moment or cutoff comes into
// it, and each watch's sides, flips and times are given without the others. Only claims use this
// file.

part of watcher

spec fn side_after(first: Trajectory, watch: Watch, steps: Int) -> Side {
  decreases steps

  earlier: Side = if steps <= 0 { :undecided } else { side_after(first, watch, steps - 1) }
  watch.side_given(earlier, first.counts_after(steps))
}

spec fn changes_at(first: Trajectory, watch: Watch, step: Int) -> Bool {
  side_after(first, watch, step) != side_after(first, watch, step - 1)
}

spec fn flips_by(first: Trajectory, watch: Watch, steps: Int) -> Int {
  claim 0 <= result <= max(steps, 0)
  decreases steps

  if steps <= 0 { return 0 }
  sides = (side_after(first, watch, steps - 1), side_after(first, watch, steps))
  flips_by(first, watch, steps - 1) + Int(sides is (:low, :high) | (:high, :low))
}

spec fn last_change_by(first: Trajectory, watch: Watch, steps: Int) -> Instant {
  decreases steps

  if steps <= 0 { return Instant.start() }
  if changes_at(first, watch, steps) { return first.instant_after(steps) }
  last_change_by(first, watch, steps - 1)
}

// The total length of the stays on `side` that one of these steps has ended.
spec fn past_stays(first: Trajectory, watch: Watch, steps: Int, side: Side) -> Span {
  decreases steps

  if steps <= 0 { return Span.zero() }
  earlier = past_stays(first, watch, steps - 1, side)
  if not changes_at(first, watch, steps) or side_after(first, watch, steps - 1) != side {
    return earlier
  }

  earlier.plus(last_change_by(first, watch, steps - 1).until(first.instant_after(steps)))
}

// Watching ends at the latest of the last moment that was reported, the last dose and the last
// event. That's at the event's true time only if it's later than both.
pub spec fn end_of_watching(first: Trajectory, steps: Int, last_moment: F64) -> Instant {
  there = first.after(steps) else return Instant.at(F64.infinity())
  set_time = max(there.doses.get(there.given - 1)?.time else 0.0, last_moment)
  if there.last_event.time <= set_time { Instant.at(set_time) } else { there.last_event }
}

// This is the watch's tally at `end`, after so many steps.
pub spec fn is_tally(
  tally: Tally,
  first: Trajectory,
  watch: Watch,
  steps: Int,
  end: Instant,
) -> Bool {
  opaque

  tally.side == side_after(first, watch, steps)
    and tally.flips == flips_by(first, watch, steps)
    and every side: Side {
      past = past_stays(first, watch, steps, side)
      latest = last_change_by(first, watch, steps).until(end)
      total = if side == tally.side { past.plus(latest) } else { past }
      identical(time_on(tally, side), time_spent(total, end))
    }
}

// How many of the watches before `position` this step changes.
spec fn changes_before(first: Trajectory, watches: [Watch], step: Int, position: Int) -> Int {
  decreases position

  if not (0 < position <= watches.size) { return 0 }
  changes_before(first, watches, step, position - 1)
    + Int(changes_at(first, watches[position - 1], step))
}

// How many changes these steps cause in all.
pub spec fn changes_by(first: Trajectory, watches: [Watch], steps: Int) -> Int {
  claim if watches.is_empty() { result == 0 }
  decreases steps

  if steps <= 0 { return 0 }
  changes_by(first, watches, steps - 1) + changes_before(first, watches, steps, watches.size)
}

// This step causes this change, and the history has exactly `earlier` changes before it.
pub spec fn is_change(
  change: Change,
  first: Trajectory,
  watches: [Watch],
  step: Int,
  earlier: Int,
) -> Bool {
  opaque

  change.watch < watches.size
    and change.left == side_after(first, watches[change.watch], step - 1)
    and change.entered == side_after(first, watches[change.watch], step)
    and change.left != change.entered
    and identical(change.time, first.time_after(step))
    and earlier
      == changes_by(first, watches, step - 1) + changes_before(first, watches, step, change.watch)
}

spec fn Standing.is_after(self, first: Trajectory, watch: Watch, steps: Int) -> Bool {
  @tally.side == side_after(first, watch, steps)
    and @tally.flips == flips_by(first, watch, steps)
    and identical(@since, last_change_by(first, watch, steps))
    and every side: Side {
      identical(span_on(@tally, side), past_stays(first, watch, steps, side))
    }
}

pub spec fn Watcher.is_after(self, first: Trajectory, steps: Int) -> Bool {
  opaque

  @counts == first.counts_after(steps)
    and every position, watch in @watches { @standings[position].is_after(first, watch, steps) }
}

pub proof fn watcher_starts_right(watcher: Watcher, first: Trajectory) {
  require watcher.is_fresh(), watcher.counts == first.counts
  claim watcher.is_after(first, 0)
}

pub proof fn watcher_is_ready(watcher: Watcher, first: Trajectory, steps: Int) {
  require watcher.is_after(first, steps), 0 <= steps < most_steps
  claim watcher.is_ready()
}

pub proof fn tallies_are_right(
  watcher: Watcher,
  tallies: [Tally],
  first: Trajectory,
  steps: Int,
  end: Instant,
) {
  about watcher.is_after(first, steps), watcher.has_tallies(tallies, end)
  claim if watcher.is_after(first, steps) and watcher.has_tallies(tallies, end) {
    every position, tally in tallies {
      is_tally(tally, first, watcher.watches[position], steps, end)
    }
  }
}

pub proof fn watcher_keeps_up(before: Watcher, after: Watcher, first: Trajectory, step: Int) {
  require step >= 1, before.is_after(first, step - 1)
  require after.follows(before, first.instant_after(step)), after.counts == first.counts_after(step)

  spec earlier = changes_by(first, after.watches, step - 1)
  claim after.is_after(first, step)
  claim changes_by(first, after.watches, step) == earlier + after.changes.size
  claim every at, change in after.changes {
    is_change(change, first, after.watches, step, earlier + at)
  }

  changes_are_counted(
    after.changes, first, after.watches, step, after.watches.size, after.changes.size,
  )
  prove every at, change in after.changes {
    changes_before(first, after.watches, step, change.watch) == at
  } by {
    changes_are_counted(after.changes, first, after.watches, step, change.watch, at)
  }
}

spec fn lists_changed_watches(
  changes: [Change],
  first: Trajectory,
  watches: [Watch],
  step: Int,
) -> Bool {
  are_in_order(changes)
    and (every change in changes {
      change.watch < watches.size and changes_at(first, watches[change.watch], step)
    })
    and every position, watch in watches {
      if changes_at(first, watch, step) {
        any change in changes { change.watch == position }
      }
    }
}

proof fn changes_are_counted(
  changes: [Change],
  first: Trajectory,
  watches: [Watch],
  step: Int,
  position: Int,
  count: Int,
) {
  require lists_changed_watches(changes, first, watches, step)
  require 0 <= position <= watches.size, 0 <= count <= changes.size
  require every at, change in changes { (at < count) == (change.watch < position) }
  claim changes_before(first, watches, step, position) == count
  decreases position

  is_listed = count > 0 and changes[count - 1].watch == position - 1
  if position > 0 {
    changes_are_counted(changes, first, watches, step, position - 1, count - Int(is_listed))
  }
}
