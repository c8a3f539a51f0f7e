// What watches have to see of the history that starts at `first`. No moment or cutoff comes into
// it, and each watch's sides, flips and times are given without the others. Only claims use this
// file.

part of watcher

spec fn side_after(first: Trajectory, watch: Watch, events: Int) -> Side {
  decreases events

  earlier: Side = if events <= 0 { :undecided } else { side_after(first, watch, events - 1) }
  watch.side_given(earlier, first.counts_after(events))
}

spec fn changes_at(first: Trajectory, watch: Watch, event: Int) -> Bool {
  side_after(first, watch, event) != side_after(first, watch, event - 1)
}

spec fn flips_by(first: Trajectory, watch: Watch, events: Int) -> Int {
  claim 0 <= result <= max(events, 0)
  decreases events

  if events <= 0 { return 0 }
  sides = (side_after(first, watch, events - 1), side_after(first, watch, events))
  flips_by(first, watch, events - 1) + Int(sides is (:low, :high) | (:high, :low))
}

spec fn last_change_by(first: Trajectory, watch: Watch, events: Int) -> F64 {
  decreases events

  if events <= 0 { return 0.0 }
  if changes_at(first, watch, events) { return first.time_after(events) }
  last_change_by(first, watch, events - 1)
}

// The total length of the stays on `side` that one of these events has ended.
spec fn past_stays(first: Trajectory, watch: Watch, events: Int, side: Side) -> F64 {
  decreases events

  if events <= 0 { return 0.0 }
  earlier = past_stays(first, watch, events - 1, side)
  if not changes_at(first, watch, events) or side_after(first, watch, events - 1) != side {
    return earlier
  }

  earlier + (first.time_after(events) - last_change_by(first, watch, events - 1))
}

// This is the watch's tally at the time `end`, after so many events.
pub spec fn is_tally(tally: Tally, first: Trajectory, watch: Watch, events: Int, end: F64) -> Bool {
  opaque

  tally.side == side_after(first, watch, events)
    and tally.flips == flips_by(first, watch, events)
    and every side: Side {
      past = past_stays(first, watch, events, side)
      latest = end - last_change_by(first, watch, events)
      identical(time_on(tally, side), if side == tally.side { past + latest } else { past })
    }
}

// How many of the watches before `position` this event changes.
spec fn changes_before(first: Trajectory, watches: [Watch], event: Int, position: Int) -> Int {
  decreases position

  if not (0 < position <= watches.size) { return 0 }
  changes_before(first, watches, event, position - 1)
    + Int(changes_at(first, watches[position - 1], event))
}

// How many changes these events cause in all.
pub spec fn changes_by(first: Trajectory, watches: [Watch], events: Int) -> Int {
  claim if watches.is_empty() { result == 0 }
  decreases events

  if events <= 0 { return 0 }
  changes_by(first, watches, events - 1) + changes_before(first, watches, events, watches.size)
}

// This event causes this change, and the history has exactly `earlier` changes before it.
pub spec fn is_change(
  change: Change,
  first: Trajectory,
  watches: [Watch],
  event: Int,
  earlier: Int,
) -> Bool {
  opaque

  change.watch < watches.size
    and change.left == side_after(first, watches[change.watch], event - 1)
    and change.entered == side_after(first, watches[change.watch], event)
    and change.left != change.entered
    and identical(change.time, first.time_after(event))
    and earlier
      == changes_by(first, watches, event - 1) + changes_before(first, watches, event, change.watch)
}

spec fn Standing.is_after(self, first: Trajectory, watch: Watch, events: Int) -> Bool {
  @tally.side == side_after(first, watch, events)
    and @tally.flips == flips_by(first, watch, events)
    and identical(@since, last_change_by(first, watch, events))
    and every side: Side {
      identical(time_on(@tally, side), past_stays(first, watch, events, side))
    }
}

pub spec fn Watcher.is_after(self, first: Trajectory, events: Int) -> Bool {
  opaque

  @counts == first.counts_after(events)
    and every position, watch in @watches { @standings[position].is_after(first, watch, events) }
}

pub proof fn watcher_starts_right(watcher: Watcher, first: Trajectory) {
  require watcher.is_fresh(), watcher.counts == first.counts
  claim watcher.is_after(first, 0)
}

pub proof fn watcher_is_ready(watcher: Watcher, first: Trajectory, events: Int) {
  require watcher.is_after(first, events), 0 <= events < 1 << 56
  claim watcher.is_ready()
}

pub proof fn tallies_are_right(
  watcher: Watcher,
  tallies: [Tally],
  first: Trajectory,
  events: Int,
  end: F64,
) {
  about watcher.is_after(first, events), watcher.has_tallies(tallies, end)
  claim if watcher.is_after(first, events) and watcher.has_tallies(tallies, end) {
    every position, tally in tallies {
      is_tally(tally, first, watcher.watches[position], events, end)
    }
  }
}

pub proof fn watcher_keeps_up(before: Watcher, after: Watcher, first: Trajectory, event: Int) {
  require event >= 1, before.is_after(first, event - 1)
  require after.follows(before, first.time_after(event)), after.counts == first.counts_after(event)

  spec earlier = changes_by(first, after.watches, event - 1)
  claim after.is_after(first, event)
  claim changes_by(first, after.watches, event) == earlier + after.changes.size
  claim every at, change in after.changes {
    is_change(change, first, after.watches, event, earlier + at)
  }

  changes_are_counted(
    after.changes, first, after.watches, event, after.watches.size, after.changes.size,
  )
  prove every at, change in after.changes {
    changes_before(first, after.watches, event, change.watch) == at
  } by {
    changes_are_counted(after.changes, first, after.watches, event, change.watch, at)
  }
}

spec fn lists_changed_watches(
  changes: [Change],
  first: Trajectory,
  watches: [Watch],
  event: Int,
) -> Bool {
  are_in_order(changes)
    and (every change in changes {
      change.watch < watches.size and changes_at(first, watches[change.watch], event)
    })
    and every position, watch in watches {
      if changes_at(first, watch, event) {
        any change in changes { change.watch == position }
      }
    }
}

proof fn changes_are_counted(
  changes: [Change],
  first: Trajectory,
  watches: [Watch],
  event: Int,
  position: Int,
  count: Int,
) {
  require lists_changed_watches(changes, first, watches, event)
  require 0 <= position <= watches.size, 0 <= count <= changes.size
  require every at, change in changes { (at < count) == (change.watch < position) }
  claim changes_before(first, watches, event, position) == count
  decreases position

  is_listed = count > 0 and changes[count - 1].watch == position - 1
  if position > 0 {
    changes_are_counted(changes, first, watches, event, position - 1, count - Int(is_listed))
  }
}
