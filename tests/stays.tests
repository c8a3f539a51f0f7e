// Stays that are too short for the floats around them to show.

import kinetics { Dose, Model }

import ./recording { reaction, record_dosed, watching }

const one_day = 86_400.0
const next_float = one_day.nextafter(F64.infinity())
const one_molecule = [Dose { time: one_day, species: 0, amount: 1 }]

// A turns into B, which decays. Each lives for 1e-12 on average.
fn relay() -> Model {
  Model([reaction([0], [1], 1e12), reaction([1], [], 1e12)], [0, 0])
}

test "a stay that a dose begins ends at its event's true time" {
  decay = Model([reaction([0], [], 1e12)], [0])
  run = record_dosed(decay, [one_day + 1.0], [watching([(0, 1)], 0, 1)], one_molecule)
  expect run.changes().map(change => change.time) == [one_day, next_float]
  tally = run.ended.tallies[0]
  expect tally.side == :low and tally.flips == 2 and tally.time_high.is_near(1.2138e-12, 5e-17)
}

test "a stay has its length even if both of its changes are reported at one time" {
  run = record_dosed(relay(), [one_day + 1.0], [watching([(1, 1)], 0, 1)], one_molecule)
  expect run.changes().map(change => change.time) == [next_float, next_float]
  expect run.ended.tallies[0].time_high.is_near(8.5356e-13, 5e-18)
}

test "a stop at a change adds no time to the side just entered" {
  watches = [watching([(1, 1)], 0, 1)]
  run = record_dosed(relay(), [one_day + 1.0], watches, one_molecule, stop_after: 1)
  tally = run.ended.tallies[0]
  expect tally.side == :high and tally.flips == 1 and tally.time_high == 0.0
  expect run.ended.time_watched == next_float
}
