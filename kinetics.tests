import random

import ./tests/helpers { generous, reaction, record }

fn birth_and_death() -> Model {
  Model([reaction([], [0], 10.0), reaction([0], [], 1.0)], [3])
}

test "each moment is reported once, in order, and time 0 has the starting counts" (seed: u64) {
  times = [0.0, 0.5, 0.5, 4.0]
  run = record(birth_and_death(), times, seed: seed)
  expect run.samples().map(sample => sample.0) == times
  expect run.samples()[0].1 == [3] and run.samples()[1] == run.samples()[2]
  expect run.ended.outcome.ending == :finished and run.ended.outcome.counts == run.samples()[3].1
  expect run.ended.outcome.last_event_time <= 4.0
}

// The first random number from this seed is exactly 0.
const seed_of_zero: u64 = 14_092_058_508_772_706_262

test "nothing has decayed at time 0, even after the shortest wait there is" {
  var rng = random.new(seed_of_zero)
  expect rng.float() == 0.0
  run = record(Model([reaction([0], [], 1e-9)], [1]), [0.0], seed: seed_of_zero)
  expect run.samples() == [(0.0, [1])] and run.ended.outcome.ending == :finished
}

test "time 0 is reported even if the rates overflow" {
  assembly = Model([reaction(List.filled(100, 0), [1], 1.0)], [100_000, 0])
  expect record(assembly, [0.0], cutoffs: generous).ended.outcome.ending == :finished
  run = record(assembly, [0.0, 5e-324], cutoffs: generous)
  expect run.samples() == [(0.0, [100_000, 0])] and run.ended.outcome.ending == :ran_away(:too_fast)
}

test "with no moments, nothing happens" {
  run = record(birth_and_death(), [])
  expect run.samples().is_empty()
  expect run.ended.outcome == Outcome {
    ending: :finished,
    counts: [3],
    events: 0,
    last_event_time: 0.0,
    time_of_death: none,
  }
}

test "the callback can stop the run at any moment" {
  times = [1.0, 2.0, 3.0]
  wanted = each(1..=3)
  var calls = 0
  stopped = birth_and_death().simulate(5, times, generous, (_, _) => {
    calls += 1
    if calls == wanted { :stop } else { :proceed }
  })

  expect calls == wanted
  expect stopped == Outcome {
    ..record(birth_and_death(), times[..wanted], seed: 5).ended.outcome,
    ending: :stopped,
  }
}

test "the same seed gives the same history however often it's sampled" (
  seed: u64,
  kept: [Bool; 40],
) {
  times = List.filled_by(41, i => F64(i) / 8.0)
  dense = record(birth_and_death(), times, seed: seed)
  chosen = List.filled_by(41, i => i).filter(i => i == 40 or kept[i])
  sparse = record(birth_and_death(), chosen.map(i => times[i]), seed: seed)
  expect sparse.samples() == chosen.map(i => dense.samples()[i])
  expect sparse.ended.outcome == dense.ended.outcome
}

test "last_event_time is the first moment that shows the last event" (seed: u64) {
  ended = record(birth_and_death(), [9.0], seed: seed).ended.outcome
  expect record(birth_and_death(), [ended.last_event_time], seed: seed).ended.outcome == ended
  just_before =
    record(birth_and_death(), [ended.last_event_time.nextafter(0.0)], seed: seed).ended.outcome
  expect just_before.events == ended.events - 1
}

test "another seed gives another history" {
  expect record(birth_and_death(), [9.0]).ended.outcome
    != record(birth_and_death(), [9.0], seed: 2).ended.outcome
}

test "pairing stops with one molecule left, and later moments are still reported" (seed: u64) {
  run = record(Model([reaction([0, 0], [1], 1.0)], [7, 0]), [1e6, F64.max_value()], seed: seed)
  expect run.samples().map(sample => sample.1) == [[1, 3], [1, 3]]
  expect run.ended.outcome.ending == :died_out and run.ended.outcome.events == 3
  expect 0.0 < run.ended.outcome.last_event_time < 1e6
}

test "a system with nothing to do is dead from the start" {
  reactions: List<Reaction> = each([], [reaction([0], [], 0.0)], [reaction([0, 0], [], 9.0)])
  run = record(Model(reactions, [1]), [5.0])
  expect run.samples().size == 1
  expect run.ended.outcome == Outcome {
    ending: :died_out,
    counts: [1],
    events: 0,
    last_event_time: 0.0,
    time_of_death: 0.0,
  }
}

test "a system that's only very slow hasn't died out" {
  run = record(Model([reaction([0], [], 5e-324)], [1]), [F64.max_value()])
  expect run.ended.outcome.ending == :finished and run.ended.outcome.counts == [1]
}

test "growth ends at max_count, and moments that weren't reached aren't made up" (seed: u64) {
  // This would reach infinity in a finite time.
  explosive = Model([reaction([1, 1], [1, 1, 1], 1.0)], [0, 2])
  run = record(
    explosive,
    [0.0, 1000.0],
    cutoffs: Cutoffs { ..generous, max_count: 500 },
    seed: seed,
  )
  expect run.samples().size == 1
  expect run.ended.outcome.ending == :ran_away(:too_many_molecules(1))
  expect run.ended.outcome.counts == [0, 500] and run.ended.outcome.events == 498
}

test "a species that starts at max_count and only decays hasn't run away" (seed: u64) {
  decay = Model([reaction([0], [], 1.0)], [5])
  ended =
    record(decay, [1e6], cutoffs: Cutoffs { ..generous, max_count: 5 }, seed: seed).ended.outcome
  expect ended.ending == :died_out and ended.counts == [0]
}

test "the species that's blamed is the one that would pass max_count" (seed: u64) {
  // Species 0 is a gene. It makes species 1 and 2, and one of those has a head start.
  ahead = each(1, 2)
  start: List<Size> = if ahead == 1 { [1, 3, 0] } else { [1, 0, 3] }
  model = Model([reaction([0], [0, 1, 2], 1.0)], start)
  ended =
    record(model, [1e6], cutoffs: Cutoffs { ..generous, max_count: 10 }, seed: seed).ended.outcome
  expect ended.ending == :ran_away(:too_many_molecules(ahead)) and ended.counts[ahead] == 10
}

test "a run is given up at the same event however often it's sampled" (seed: u64) {
  growing = Model([reaction([0], [0, 0], 2.0), reaction([0], [], 1.0)], [5])
  cutoffs = each(Cutoffs { ..generous, max_count: 30 }, Cutoffs { ..generous, max_events: 30 })
  dense = record(growing, List.filled_by(501, i => F64(i) / 10.0), cutoffs: cutoffs, seed: seed)
  expect dense.ended.outcome == record(growing, [50.0], cutoffs: cutoffs, seed: seed).ended.outcome
}

test "the largest count doesn't overflow" {
  largest = 1 << 56
  model = Model([reaction([], [0], 1.0)], [largest - 1])
  ended = record(model, [1000.0], cutoffs: Cutoffs { ..generous, max_count: largest }).ended.outcome
  expect ended.ending == :ran_away(:too_many_molecules(0)) and ended.counts == [largest]
}

test "a system that's endlessly busy ends at max_events" {
  busy = Model([reaction([0], [1], 1e300), reaction([1], [0], 1e300)], [1, 0])
  run = record(busy, [1.0], cutoffs: Cutoffs { ..generous, max_events: 101 })
  expect run.samples().is_empty() and run.ended.outcome.ending == :ran_away(:too_many_events)
  expect run.ended.outcome.events == 101 and run.ended.outcome.counts == [0, 1]
}

test "a run may use exactly max_events" {
  decay = Model([reaction([0], [], 1.0)], [5])
  expect record(decay, [1e6], cutoffs: Cutoffs { ..generous, max_events: 5 }).ended.outcome.ending
    == :died_out
}

test "propensities that overflow end the run, whether alone or added up" {
  huge = reaction([0], [], F64.max_value())
  model = each(Model([huge], [2]), Model([huge, huge], [1]))
  run = record(model, [1.0])
  expect run.samples().is_empty() and run.ended.outcome.ending == :ran_away(:too_fast)
}

test "a bad table is refused" {
  good = reaction([0], [1], 1.0)
  rate = each(-1.0, F64.nan(), F64.infinity())
  expect Model([good, reaction([], [], rate)], [0, 0]) fails :bad_rate(1)
  expect Model([good, reaction([2], [], 1.0)], [0, 0]) fails :unknown_species(1)
  expect Model([good], [0]) fails :unknown_species(0)
}

test "a bad run is refused before any callback" {
  model = birth_and_death()
  time = each(-1.0, F64.nan(), F64.infinity())
  expect refused(model, [0.0, time], generous) fails :bad_time(1)
  expect refused(model, [0.0, 2.0, 1.0], generous) fails :time_out_of_order(2)
  expect refused(model, [0.0], Cutoffs { ..generous, max_count: 2 }) fails :starts_above_max_count(
    0
  )
  expect record(model, [0.0], cutoffs: Cutoffs { ..generous, max_count: 3 }) succeeds
}

test "a refusal says in words what's at fault" {
  expect "{BadModel.bad_rate(1)}" == "the rate of reactions[1] is negative or isn't finite"
  expect "{BadModel.unknown_species(2)}"
    == "reactions[2] names a species that has no starting count"
  expect "{BadRun.bad_time(3)}" == "times[3] is negative or isn't finite"
  expect "{BadRun.time_out_of_order(4)}" == "times[4] is earlier than the time before it"
  expect "{BadRun.starts_above_max_count(5)}" == "species 5 starts with more than max_count"
}

fn refused(model: Model, times: [F64], cutoffs: Cutoffs) -> Outcome {
  model.simulate(1, times, cutoffs, (_, _) => panic("a refused run called back"))
}
