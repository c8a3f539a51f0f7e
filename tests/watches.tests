// Runs with watches, against cases whose answers were given to four decimals.

import kinetics {
  BadRun, BadWatch, Change, Cutoffs, Model, Occasion, Reaction, Side, Species, Tally, Watch,
}

import ./helpers {
  Call, Recording, change, moments, pairing, reaction, record, rounded, sample, tally,
  usual_cutoffs, watching,
}

const two_pairs = watching([(1, 1)], 0, 2)

fn flicker() -> Model {
  Model([reaction([0], [1], 1.0), reaction([1], [0], 3.0)], [1, 0])
}

const is_on = watching([(1, 1)], 0, 1)

fn calls(run: Recording) -> List<Call> {
  run.calls.map(((occasion, counts)) => match occasion {
    :sample(time) => sample(time, counts)
    :change(it) => change(rounded(it.time), it.watch, it.left, it.entered, counts)
  })
}

fn tallies(run: Recording) -> List<Tally> {
  run.ended.tallies.map(it => {
    tally(
      it.side,
      it.flips,
      rounded(it.time_low),
      rounded(it.time_high),
      rounded(it.time_undecided),
    )
  })
}

test "a flip is reported between the samples, at its own event" {
  run = record(pairing(), moments, [two_pairs])
  expect calls(run) == [
    sample(0.0, [7, 0]),
    sample(1.0, [5, 1]),
    change(1.4315, 0, :low, :high, [3, 2]),
    sample(100.0, [1, 3]),
  ]
  expect run.ended.outcome.ending == :died_out and run.ended.time_watched == 100.0
  expect tallies(run) == [tally(:high, 1, low: 1.4315, high: 98.5685)]
}

test "a stop at a change still counts the rest of that event's changes" {
  run = record(pairing(), moments, [two_pairs, watching([(0, 1)], 3, 7)], stop_after: 3)
  expect calls(run)[2..] == [change(1.4315, 0, :low, :high, [3, 2])]
  outcome = run.ended.outcome
  expect outcome.ending == :stopped and outcome.events == 2 and outcome.counts == [3, 2]
  expect rounded(run.ended.time_watched) == 1.4315
  expect tallies(run) == [tally(:high, 1, low: 1.4315), tally(:low, 1, high: 1.4315)]
}

test "leaving undecided is a change but not a flip" {
  watches = [watching([(0, 1), (1, -1)], 1, 8), watching([(0, 1), (1, 1), (1, 1)], 6, 8)]
  run = record(pairing(), moments, watches)
  expect run.changes().size == 1 and calls(run)[2] == change(1.4315, 0, :undecided, :low, [3, 2])
  expect tallies(run)
    == [tally(:low, 0, low: 98.5685, undecided: 1.4315), tally(:undecided, 0, undecided: 100.0)]
}

test "one sample catches as many flips as a thousand" {
  run = record(flicker(), [10.0], [is_on])
  expect run.changes().size == 12 and calls(run)[0] == change(1.2138, 0, :low, :high, [0, 1])
  expect calls(run)[11..] == [change(9.6762, 0, :high, :low, [1, 0]), sample(10.0, [1, 0])]
  expect tallies(run) == [tally(:low, 12, low: 8.1565, high: 1.8435)]

  dense = record(flicker(), List.filled_by(1001, i => F64(i) / 100.0), [is_on])
  expect dense.changes() == run.changes() and dense.ended == run.ended
}

test "a long run is high for about the known quarter of its time" {
  run = record(flicker(), [100_000.0], [is_on])
  expect run.changes().size == 149_652 and run.ended.tallies[0].flips == 149_652
  expect run.ended.tallies[0].time_high.to_fixed(1) == "24993.8"
}

test "a reaction that changes nothing is an event, and changes no watch" {
  idling = Model([reaction([0], [0], 1.0)], [1])
  watches = [watching([(0, 1)], 0, 1)]
  run = record(idling, [10.0], watches)
  expect run.calls == [sample(10.0, [1])] and run.ended.tallies == [tally(:high, 0, high: 10.0)]
  ended = run.ended.outcome
  expect ended.ending == :finished and ended.counts == [1] and ended.time_of_death is none
  expect ended.events == 6 and rounded(ended.last_event_time) == 8.0509

  cut_short = record(idling, [10.0], watches, cutoffs: Cutoffs { ..usual_cutoffs, max_events: 3 })
  expect cut_short.calls.is_empty() and rounded(cut_short.ended.outcome.last_event_time) == 3.2619
  expect cut_short.ended.outcome.ending == :ran_away(:too_many_events)
}

test "a moment of -0 is reported as it was given, but the time watched isn't negative" {
  run = record(pairing(), [-0.0, 1.0])
  expect run.calls == [sample(0.0, [7, 0]), sample(1.0, [5, 1])]
  expect run.calls[0].0 is :sample(time) and time.bits() == (-0.0).bits()
  expect record(pairing(), [-0.0]).ended.time_watched.bits() == 0
}

test "with no moments, nothing is watched" {
  run = record(flicker(), [], [is_on])
  expect run.calls.is_empty() and run.ended.time_watched == 0.0
  expect run.ended.tallies == [tally(:low, 0)]
}

test "an event that a cutoff forbids changes no watch" {
  watches = [watching([(0, 1)], 0, 3), watching([(0, 1)], 0, 4)]
  cutoffs =
    each(Cutoffs { ..usual_cutoffs, max_count: 3 }, Cutoffs { ..usual_cutoffs, max_events: 3 })
  run = record(Model([reaction([], [0], 1.0)], [0]), [0.0, 100.0], watches, cutoffs: cutoffs)
  expect calls(run) == [sample(0.0, [0]), change(3.2619, 0, :low, :high, [3])]
  expect run.ended.outcome.ending
    == :ran_away(if cutoffs.max_count == 3 { :too_many_molecules(0) } else { :too_many_events })
  expect rounded(run.ended.time_watched) == 3.2619
  expect tallies(run) == [tally(:high, 1, low: 3.2619), tally(:low, 0, low: 3.2619)]
}

test "a run that's given up was watched until its last sample, if that's after its last event" {
  run = record(pairing(), moments, [two_pairs], cutoffs: Cutoffs { ..usual_cutoffs, max_events: 1 })
  expect run.ended.time_watched == 1.0 and run.ended.tallies == [tally(:low, 0, low: 1.0)]
}

test "the largest counts are read exactly, and larger weights are refused" {
  model = Model([], [1 << 56, (1 << 56) - 1])
  cutoffs = Cutoffs { ..usual_cutoffs, max_count: 1 << 56 }
  run = record(model, [5.0], [watching([(0, 32), (1, -32)], 0, 32)], cutoffs: cutoffs)
  expect run.changes().is_empty() and run.ended.tallies == [tally(:high, 0, high: 5.0)]

  heavy = watching([(0, 33), (1, -32)], 0, 32)
  expect refused(model, [5.0], [heavy], cutoffs) fails BadWatch.weights_too_large(0)
}

test "any weights will do if there can be no molecules" {
  watch = watching(List.filled(3, (Size(0), each(Int.min_value(), Int.max_value()))), -1, 0)
  run = record(Model([reaction([], [], 1.0)], [0]), [5.0], [watch], cutoffs: Cutoffs {
    ..usual_cutoffs,
    max_count: 0,
  })

  expect run.ended.outcome.events > 0 and run.ended.tallies == [tally(:high, 0, high: 5.0)]
}

test "after a stop no event fires, even at the same time" {
  // After a slow trigger, some hundred thousand molecules are made between one float and the next.
  model = Model([reaction([0], [1], 1e-9), reaction([1], [1, 2], 1e12)], [1, 0, 0])
  watches = [watching([(2, 1)], 0, 1), watching([(2, 1)], 0, 2)]
  changes = record(model, [1e12], watches).changes()
  expect changes.size == 2 and changes[0].time == changes[1].time

  stopped = record(model, [changes[0].time], watches, stop_after: 1)
  expect stopped.calls.size == 1 and stopped.ended.outcome.counts == [0, 1, 1]
  expect stopped.ended.tallies.map(it => it.flips) == [1, 0]
}

test "the first watch with a fault is refused, for its first fault" {
  level = watching([(1, 1)], 2, 2)
  stranger = watching([(2, 1)], 0, 2)
  expect refused(pairing(), moments, [two_pairs, level, stranger]) fails BadWatch.bad_levels(1)
  expect refused(pairing(), moments, [two_pairs, stranger]) fails BadWatch.unknown_species(1)

  hopeless = watching([(0, 1 << 62), (2, 0)], 3, 2)
  backward = watching([(0, 1 << 62)], 3, 2)
  expect refused(pairing(), [], [hopeless]) fails BadWatch.unknown_species(0)
  expect refused(pairing(), [], [backward]) fails BadWatch.bad_levels(0)
}

test "the times and counts are checked before the watches" {
  bad = [watching([(2, 1)], 0, 2)]
  tight = Cutoffs { ..usual_cutoffs, max_count: 6 }
  expect refused(pairing(), [1.0, 0.0], bad, tight) fails BadRun.time_out_of_order(1)
  expect refused(pairing(), moments, bad, tight) fails BadRun.starts_above_max_count(0)
}

test "a watch's refusal says in words what's at fault" {
  expect "{BadWatch.unknown_species(1)}" == "watches[1] names a species that has no starting count"
  expect "{BadWatch.bad_levels(2)}" == "the low level of watches[2] isn't below its high level"
  expect "{BadWatch.weights_too_large(3)}"
    == "the weights of watches[3] are too large for max_count"
}

fn refused(model: Model, times: [F64], watches: [Watch], cutoffs: Cutoffs = usual_cutoffs) {
  _ = model.simulate_watching(
    1,
    times,
    cutoffs,
    watches,
    (_, _) => panic("a refused run called back"),
  )
}
