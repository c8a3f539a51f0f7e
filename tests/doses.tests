// Runs with doses, against cases whose answers were given or worked out by hand.

import kinetics { BadDose, BadRun, BadWatch, Cutoffs, Dose, Model, Outcome, Watch }

import ./helpers {
  Recording, change, moments, pairing, pairs, reaction, record, rounded, sample, singles, tally,
  usual_cutoffs, watching,
}

const five_pairs = watching([(1, 1)], 0, 5)

fn outcome(run: Recording) -> Outcome {
  exact = run.ended.outcome
  Outcome {
    ..exact,
    last_event_time: rounded(exact.last_event_time),
    time_of_death: exact.time_of_death.map(rounded),
  }
}

test "a dose is in the sample at its time, and isn't an event" {
  cutoffs = Cutoffs { ..usual_cutoffs, max_events: each(1_000_000, 3) }
  run = record(pairing(), moments, [], [pairs(10, 1.0)], cutoffs)
  expect run.calls == [sample(0.0, [7, 0]), sample(1.0, [5, 11]), sample(100.0, [1, 13])]
  expect outcome(run) == Outcome {
    ending: :died_out,
    counts: [1, 13],
    events: 3,
    last_event_time: 5.4136,
    time_of_death: 5.4136,
  }
}

test "doses at one time come in the list's order, and a wash takes only what's there" {
  doses = [pairs(-5, 2.0), pairs(4, 2.0)]
  expect record(pairing(), moments, [], doses).calls[2] == sample(100.0, [1, 5])
  expect record(pairing(), moments, [], doses.reversed()).calls[2] == sample(100.0, [1, 2])
}

test "a watch reports a dose's change with the dose's time" {
  run = record(pairing(), moments, [five_pairs], [pairs(10, 1.0), pairs(-100, 3.0)])
  expect run.calls == [
    sample(0.0, [7, 0]),
    change(1.0, 0, :low, :high, [5, 11]),
    sample(1.0, [5, 11]),
    change(3.0, 0, :high, :low, [3, 0]),
    sample(100.0, [1, 1]),
  ]
  expect run.ended.tallies == [tally(:low, 2, low: 98.0, high: 2.0)]
}

test "a pulse that takes no time still flips a watch twice" {
  run = record(pairing(), moments, [five_pairs], [pairs(10, 1.0), pairs(-100, 1.0)])
  expect run.calls[1..] == [
    change(1.0, 0, :low, :high, [5, 11]),
    change(1.0, 0, :high, :low, [5, 0]),
    sample(1.0, [5, 0]),
    sample(100.0, [1, 2]),
  ]
  expect run.ended.tallies == [tally(:low, 2, low: 100.0)]
}

test "a stop at a dose's change ends the run just after that dose" {
  doses = [pairs(10, 1.0), pairs(-100, 1.0)]
  run = record(pairing(), moments, [five_pairs], doses, stop_after: 2)
  expect run.calls[1..] == [change(1.0, 0, :low, :high, [5, 11])]
  expect outcome(run) == Outcome {
    ending: :stopped,
    counts: [5, 11],
    events: 1,
    last_event_time: 0.5780,
    time_of_death: none,
  }

  expect run.ended.time_watched == 1.0 and run.ended.tallies == [tally(:high, 1, low: 1.0)]
}

test "a dose that would pass the cutoff isn't given" {
  doses = [pairs(each(1000, Int.max_value()), 1.0), pairs(-1000, 1.0)]
  run = record(pairing(), moments, [five_pairs], doses[..each(1, 2)])
  expect run.calls == [sample(0.0, [7, 0])] and rounded(run.ended.time_watched) == 0.5780
  expect outcome(run) == Outcome {
    ending: :ran_away(:too_many_molecules(1)),
    counts: [5, 1],
    events: 1,
    last_event_time: 0.5780,
    time_of_death: none,
  }
}

test "a dose may reach the cutoff, at the last moment" {
  run = record(pairing(), moments, [], [pairs(997, 100.0)])
  expect run.calls[2] == sample(100.0, [1, 1000]) and outcome(run).ending == :died_out
}

test "an empty dose, and one after the last moment, change nothing" {
  doses = [each(pairs(0, 1.0), singles(0, 1.0)), each(pairs(1000, 101.0), singles(9, 101.0))]
  watches = [five_pairs][..each(0, 1)]
  expect record(pairing(), moments, watches, doses) == record(pairing(), moments, watches)
  expect record(pairing(), [], watches, doses) == record(pairing(), [], watches)
}

test "a wash calls off an event whose molecules it took" {
  run = record(pairing(), moments, [], [singles(-4, 1.4)])
  expect outcome(run) == Outcome {
    ending: :died_out,
    counts: [1, 1],
    events: 1,
    last_event_time: 0.5780,
    time_of_death: 1.4,
  }
}

test "washing the reactants out for a while puts the rest of the history off by as long" {
  run = record(pairing(), moments, [], [singles(-9, 1.0), singles(5, 11.0)])
  expect outcome(run) == Outcome {
    ending: :died_out,
    counts: [1, 3],
    events: 3,
    last_event_time: 15.4136,
    time_of_death: 15.4136,
  }
}

test "a dose revives a system that had died out" {
  expect outcome(record(pairing(), [1e3], [], [singles(1, 50.0)])).counts == [0, 4]
  expect outcome(record(pairing(), moments, [], [singles(1, 100.0)])) == Outcome {
    ending: :finished,
    counts: [2, 3],
    events: 3,
    last_event_time: 5.4136,
    time_of_death: none,
  }
}

test "a run that's given up was watched until its last dose, and gets no later one" {
  one_event = Cutoffs { ..usual_cutoffs, max_events: 1 }
  run = record(pairing(), moments, [five_pairs], [pairs(0, 1.25), singles(-9, 2.0)], one_event)
  expect outcome(run).ending == :ran_away(:too_many_events) and outcome(run).counts == [5, 1]
  expect run.ended.time_watched == 1.25 and run.ended.tallies == [tally(:low, 0, low: 1.25)]
}

test "rates that a dose makes overflow end the run only after its time" {
  assembly = Model([reaction(List.filled(100, 0), [1], 1e300), reaction([], [1], 1.0)], [0, 0])
  flooded = record(assembly, moments, [], [singles(1000, 1.0)])
  expect flooded.calls.size == 2 and outcome(flooded).ending == :ran_away(:too_fast)

  rinsed = record(assembly, moments, [], [singles(1000, 1.0), singles(-1000, 1.0)])
  expect rinsed.calls == record(assembly, moments).calls
}

test "the first dose with a fault is refused, for its first fault" {
  stranger = Dose { time: 0.0, species: 2, amount: 1 }
  expect refused([pairs(1, 2.0), pairs(1, 1.0)]) fails BadDose.time_out_of_order(1)
  expect refused([pairs(1, 0.0)]) fails BadDose.bad_time(0)
  expect refused([stranger]) fails BadDose.unknown_species(0)
  expect refused([pairs(1, 300.0), pairs(1, 200.0), stranger]) fails BadDose.time_out_of_order(1)

  time = each(-0.0, -1.0, F64.infinity(), -F64.infinity(), 0.0 / 0.0)
  expect refused([pairs(1, 5e-324), pairs(1, time), stranger]) fails BadDose.bad_time(1)
}

test "the run and the watches are checked before the doses" {
  bad = [watching([(2, 1)], 0, 2)]
  expect refused([pairs(1, 0.0)], bad, [1.0, 0.0]) fails BadRun.time_out_of_order(1)
  expect refused([pairs(1, 0.0)], bad) fails BadWatch.unknown_species(0)
}

test "a dose's refusal says in words what's at fault" {
  expect "{BadDose.unknown_species(1)}" == "doses[1] names a species that has no starting count"
  expect "{BadDose.bad_time(2)}" == "the time of doses[2] isn't finite and above 0"
  expect "{BadDose.time_out_of_order(3)}" == "doses[3] is earlier than the dose before it"
}

fn refused(doses: [Dose], watches: [Watch] = [], times: [F64] = moments) {
  _ = pairing().simulate_dosing(1, times, usual_cutoffs, watches, doses, (_, _) => {
    panic("a refused run called back")
  })
}
