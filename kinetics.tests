import random

const generous = Cutoffs { max_count: 1_000_000, max_events: 1_000_000 }

fn reaction(reactants: List<Species>, products: List<Species>, rate: F64) -> Reaction {
  Reaction { reactants, products, rate }
}

data Report { samples: List<(F64, List<Size>)>, outcome: Outcome }

fn record(model: Model, seed: u64, times: [F64], cutoffs: Cutoffs = generous) -> Report {
  var samples = List<(F64, List<Size>)>()
  ended = model.simulate(seed, times, cutoffs, (time, counts) => {
    samples.push((time, copy counts))
    :proceed
  })

  Report { samples, outcome: ended }
}

fn birth_and_death() -> Model {
  Model([reaction([], [0], 10.0), reaction([0], [], 1.0)], [3])
}

test "each moment is reported once, in order, and time 0 has the starting counts" (seed: u64) {
  times = [0.0, 0.5, 0.5, 4.0]
  report = record(birth_and_death(), seed, times)
  expect report.samples.map(sample => sample.0) == times
  expect report.samples[0].1 == [3] and report.samples[1] == report.samples[2]
  expect report.outcome.ending == :finished and report.outcome.counts == report.samples[3].1
  expect report.outcome.last_event_time <= 4.0
}

// The first random number from this seed is exactly 0.
const seed_of_zero: u64 = 14_092_058_508_772_706_262

test "nothing has decayed at time 0, even after the shortest wait there is" {
  var rng = random.new(seed_of_zero)
  expect rng.float() == 0.0
  report = record(Model([reaction([0], [], 1e-9)], [1]), seed_of_zero, [0.0])
  expect report.samples == [(0.0, [1])] and report.outcome.ending == :finished
}

test "time 0 is reported even if the rates overflow" {
  assembly = Model([reaction(List.filled(100, 0), [1], 1.0)], [100_000, 0])
  expect record(assembly, 1, [0.0]).outcome.ending == :finished
  report = record(assembly, 1, [0.0, 5e-324])
  expect report.samples == [(0.0, [100_000, 0])] and report.outcome.ending == :ran_away(:too_fast)
}

test "with no moments, nothing happens" {
  report = record(birth_and_death(), 1, [])
  expect report.samples.is_empty()
  expect report.outcome == Outcome {
    ending: :finished,
    counts: [3],
    events: 0,
    last_event_time: 0.0,
    time_of_death: none,
  }
}

test "the callback can stop the run at any moment" {
  times = [1.0, 2.0, 3.0]
  wanted = each(1..=3)
  var calls = 0
  stopped = birth_and_death().simulate(5, times, generous, (_, _) => {
    calls += 1
    if calls == wanted { :stop } else { :proceed }
  })

  expect calls == wanted
  expect stopped
    == Outcome { ..record(birth_and_death(), 5, times[..wanted]).outcome, ending: :stopped }
}

test "the same seed gives the same history however often it's sampled" (
  seed: u64,
  kept: [Bool; 40],
) {
  times = List.filled_by(41, i => F64(i) / 8.0)
  dense = record(birth_and_death(), seed, times)
  chosen = List.filled_by(41, i => i).filter(i => i == 40 or kept[i])
  sparse = record(birth_and_death(), seed, chosen.map(i => times[i]))
  expect sparse.samples == chosen.map(i => dense.samples[i])
  expect sparse.outcome == dense.outcome
}

test "last_event_time is the first moment that shows the last event" (seed: u64) {
  ended = record(birth_and_death(), seed, [9.0]).outcome
  expect record(birth_and_death(), seed, [ended.last_event_time]).outcome == ended
  just_before = record(birth_and_death(), seed, [ended.last_event_time.nextafter(0.0)]).outcome
  expect just_before.events == ended.events - 1
}

test "another seed gives another history" {
  expect record(birth_and_death(), 1, [9.0]).outcome != record(birth_and_death(), 2, [9.0]).outcome
}

test "pairing stops with one molecule left, and later moments are still reported" (seed: u64) {
  report = record(Model([reaction([0, 0], [1], 1.0)], [7, 0]), seed, [1e6, F64.max_value()])
  expect report.samples.map(sample => sample.1) == [[1, 3], [1, 3]]
  expect report.outcome.ending == :died_out and report.outcome.events == 3
  expect 0.0 < report.outcome.last_event_time < 1e6
}

test "a system with nothing to do is dead from the start" {
  reactions: List<Reaction> = each([], [reaction([0], [], 0.0)], [reaction([0, 0], [], 9.0)])
  report = record(Model(reactions, [1]), 1, [5.0])
  expect report.samples.size == 1
  expect report.outcome == Outcome {
    ending: :died_out,
    counts: [1],
    events: 0,
    last_event_time: 0.0,
    time_of_death: 0.0,
  }
}

test "a system that's only very slow hasn't died out" {
  report = record(Model([reaction([0], [], 5e-324)], [1]), 1, [F64.max_value()])
  expect report.outcome.ending == :finished and report.outcome.counts == [1]
}

test "growth ends at max_count, and moments that weren't reached aren't made up" (seed: u64) {
  // This would reach infinity in a finite time.
  explosive = Model([reaction([1, 1], [1, 1, 1], 1.0)], [0, 2])
  report = record(explosive, seed, [0.0, 1000.0], Cutoffs { ..generous, max_count: 500 })
  expect report.samples.size == 1
  expect report.outcome.ending == :ran_away(:too_many_molecules(1))
  expect report.outcome.counts == [0, 500] and report.outcome.events == 498
}

test "a species that starts at max_count and only decays hasn't run away" (seed: u64) {
  decay = Model([reaction([0], [], 1.0)], [5])
  ended = record(decay, seed, [1e6], Cutoffs { ..generous, max_count: 5 }).outcome
  expect ended.ending == :died_out and ended.counts == [0]
}

test "the species that's blamed is the one that would pass max_count" (seed: u64) {
  // Species 0 is a gene. It makes species 1 and 2, and one of those has a head start.
  ahead = each(1, 2)
  start: List<Size> = if ahead == 1 { [1, 3, 0] } else { [1, 0, 3] }
  model = Model([reaction([0], [0, 1, 2], 1.0)], start)
  ended = record(model, seed, [1e6], Cutoffs { ..generous, max_count: 10 }).outcome
  expect ended.ending == :ran_away(:too_many_molecules(ahead)) and ended.counts[ahead] == 10
}

test "a run is given up at the same event however often it's sampled" (seed: u64) {
  growing = Model([reaction([0], [0, 0], 2.0), reaction([0], [], 1.0)], [5])
  cutoffs = each(Cutoffs { ..generous, max_count: 30 }, Cutoffs { ..generous, max_events: 30 })
  dense = record(growing, seed, List.filled_by(501, i => F64(i) / 10.0), cutoffs)
  expect dense.outcome == record(growing, seed, [50.0], cutoffs).outcome
}

test "the largest count doesn't overflow" {
  largest = 1 << 56
  model = Model([reaction([], [0], 1.0)], [largest - 1])
  ended = record(model, 1, [1000.0], Cutoffs { ..generous, max_count: largest }).outcome
  expect ended.ending == :ran_away(:too_many_molecules(0)) and ended.counts == [largest]
}

test "a system that's endlessly busy ends at max_events" {
  busy = Model([reaction([0], [1], 1e300), reaction([1], [0], 1e300)], [1, 0])
  report = record(busy, 1, [1.0], Cutoffs { ..generous, max_events: 101 })
  expect report.samples.is_empty() and report.outcome.ending == :ran_away(:too_many_events)
  expect report.outcome.events == 101 and report.outcome.counts == [0, 1]
}

test "a run may use exactly max_events" {
  decay = Model([reaction([0], [], 1.0)], [5])
  expect record(decay, 1, [1e6], Cutoffs { ..generous, max_events: 5 }).outcome.ending == :died_out
}

test "propensities that overflow end the run, whether alone or added up" {
  huge = reaction([0], [], F64.max_value())
  model = each(Model([huge], [2]), Model([huge, huge], [1]))
  report = record(model, 1, [1.0])
  expect report.samples.is_empty() and report.outcome.ending == :ran_away(:too_fast)
}

test "a bad table is refused" {
  good = reaction([0], [1], 1.0)
  rate = each(-1.0, F64.nan(), F64.infinity())
  expect Model([good, reaction([], [], rate)], [0, 0]) fails :bad_rate(1)
  expect Model([good, reaction([2], [], 1.0)], [0, 0]) fails :unknown_species(1)
  expect Model([good], [0]) fails :unknown_species(0)
}

test "a bad run is refused before any callback" {
  model = birth_and_death()
  time = each(-1.0, F64.nan(), F64.infinity())
  expect refused(model, [0.0, time], generous) fails :bad_time(1)
  expect refused(model, [0.0, 2.0, 1.0], generous) fails :time_out_of_order(2)
  expect refused(model, [0.0], Cutoffs { ..generous, max_count: 2 }) fails :starts_above_max_count(
    0
  )
  expect record(model, 1, [0.0], Cutoffs { ..generous, max_count: 3 }) succeeds
}

test "a refusal says in words what's at fault" {
  expect "{BadModel.bad_rate(1)}" == "the rate of reactions[1] is negative or isn't finite"
  expect "{BadModel.unknown_species(2)}"
    == "reactions[2] names a species that has no starting count"
  expect "{BadRun.bad_time(3)}" == "times[3] is negative or isn't finite"
  expect "{BadRun.time_out_of_order(4)}" == "times[4] is earlier than the time before it"
  expect "{BadRun.starts_above_max_count(5)}" == "species 5 starts with more than max_count"
}

fn refused(model: Model, times: [F64], cutoffs: Cutoffs) -> Outcome {
  model.simulate(1, times, cutoffs, (_, _) => panic("a refused run called back"))
}
