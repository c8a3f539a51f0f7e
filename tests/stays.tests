// Stays that are too short for the floats around them to show.

import kinetics { Change, Cutoffs, Dose, Model, Reaction, Side }
import random

import ./helpers { Recording, reaction, record, rounded, watching }

const one_day = 86_400.0
const next_float = one_day.nextafter(F64.infinity())
const one_molecule = [Dose { time: one_day, species: 0, amount: 1 }]

// A turns into B, which decays. Each lives for 1e-12 on average.
fn relay() -> Model {
  Model([reaction([0], [1], 1e12), reaction([1], [], 1e12)], [0, 0])
}

test "a stay that a dose begins ends at its event's true time" {
  decay = Model([reaction([0], [], 1e12)], [0])
  run = record(decay, [one_day + 1.0], [watching([(0, 1)], 0, 1)], one_molecule)
  expect run.changes().map(change => change.time) == [one_day, next_float]
  tally = run.ended.tallies[0]
  expect tally.side == :low and tally.flips == 2 and tally.time_high.is_near(1.2138e-12, 5e-17)
}

test "a stay has its length even if both of its changes are reported at one time" {
  run = record(relay(), [one_day + 1.0], [watching([(1, 1)], 0, 1)], one_molecule)
  expect run.changes().map(change => change.time) == [next_float, next_float]
  expect run.ended.tallies[0].time_high.is_near(8.5356e-13, 5e-18)
}

test "a stop at a change adds no time to the side just entered" {
  watches = [watching([(1, 1)], 0, 1)]
  run = record(relay(), [one_day + 1.0], watches, one_molecule, stop_after: 1)
  tally = run.ended.tallies[0]
  expect tally.side == :high and tally.flips == 1 and tally.time_high == 0.0
  expect run.ended.time_watched == next_float
}

const spark: Size = 3
const fuse: Size = 4

// What makes the spark: a dose at this time, or an event at about this time.
type Ignition = dose(F64) | event(F64)

// A made-up burst of events some 1e-12 apart, which all need the spark. A seed's burst is the same
// whenever it's lit, and goes on until it's stopped or given up.
fn burst(seed: u64, ignition: Ignition, stop_after: Int?) -> Recording {
  var rng = random.new(~seed)
  start = List.filled_by(3, _ => Size(rng.below(4))) + [Size(0), 1]
  var reactions: List<Reaction> = [reaction([spark], [spark], 1e12)]
  for _ in 0..=rng.below(3) {
    left = List.filled_by(rng.below(3), _ => Size(rng.below(3))) + [spark]
    right = List.filled_by(rng.below(3), _ => Size(rng.below(3))) + [spark]
    reactions += [reaction(left, right, 1e12), reaction(right, left, 1e12)]
  }

  watches = List.filled_by(3, species => {
    low = start[species] - rng.below(2)
    watching([(species, 1)], low, low + 1 + rng.below(2))
  })

  var doses = List<Dose>()
  match ignition {
    :dose(time) => doses.push(Dose { time, species: spark, amount: 1 })
    :event(time) => reactions.push(reaction([fuse], [spark], 1.0 / time))
  }

  cutoffs = Cutoffs { max_count: 1000, max_events: 40 }
  record(Model(reactions, start), [1e301], watches, doses, cutoffs, seed, stop_after)
}

// How long a watch that starts on `first` is on each side by `end`, going by its changes' times.
fn reported_stays(first: Side, changes: [Change], end: F64) -> [F64; 3] {
  var spent = [0.0; 3], side = first, since = 0.0
  for change in changes.filter(change => change.time <= end) {
    spent[Int(side)] += change.time - since
    side = change.entered
    since = change.time
  }

  spent[Int(side)] += end - since
  spent
}

// Near time 0, the reported times are fine enough to say how long each stay of a burst is.
test "a stay is as long late in a run as it is at the start, however the run ends" (seed: u64) {
  (soon, late) = each(
    (Ignition.dose(1e-12), Ignition.dose(one_day)),
    (Ignition.dose(1e-12), Ignition.dose(1e300)),
    (Ignition.event(1e-12), Ignition.event(1e3)),
    (Ignition.event(1e-12), Ignition.event(1e6)),
  )

  early = burst(seed, soon, none).changes()
  for stop_after in 1..=early.size + 1 {
    early_end = burst(seed, soon, stop_after).ended.time_watched
    ended = burst(seed, late, stop_after).ended
    for watch, tally in ended.tallies {
      spent = [tally.time_low, tally.time_high, tally.time_undecided]
      expect spent.all(time => time >= 0.0)
      expect spent.sum().is_near(ended.time_watched, 1e-15 * ended.time_watched)

      // Only the side that waited for the spark takes longer.
      changes = early.filter(change => change.watch == watch)
      first = changes.first()?.left else tally.side
      expected = reported_stays(first, changes, early_end)
      for side in Side.all.filter(side => side != first) {
        expect spent[Int(side)].is_near(expected[Int(side)], 1e-22)
      }
    }
  }
}

test "the made-up bursts often have a watch that flips again and again" {
  bursts = List.filled_by(100, seed => burst(u64(seed), :dose(one_day), none))
  expect bursts.count(run => run.ended.tallies.any(tally => tally.flips >= 3)) >= 50
}

test "stays that round up to more than the largest float still add up to the time watched" {
  decay = Model([reaction([0], [], 1.0)], [0])
  doses = [Dose { time: 6.979562723264038e307, species: 0, amount: 1 }]
  tally = record(decay, [F64.max_value()], [watching([(0, 1)], 0, 1)], doses).ended.tallies[0]
  expect tally.time_low == F64.max_value() and rounded(tally.time_high) == 1.2138
}
