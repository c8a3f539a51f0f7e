// The time of death, against cases whose answers were given.

import kinetics { Dose, Model, Outcome }

import ./helpers {
  change, pairing, pairs, reaction, record, rounded, singles, usual_cutoffs, watching,
}

// With seed 1, none of these tests runs it for long enough to fire an event.
fn slow_decay(count: Size = 3) -> Model { Model([reaction([0], [], 0.001)], [count, 0]) }

const wash = singles(-10, 50.0)

fn run(model: Model, doses: [Dose], times: [F64] = [100.0], stop_after: Int? = none) -> Outcome {
  record(model, times, [], doses, stop_after: stop_after).ended.outcome
}

test "a system that a wash kills died at the wash, which is still no event" {
  ended = run(slow_decay(), [wash])
  expect ended.ending == :died_out and ended.events == 0 and ended.last_event_time == 0.0
  expect ended.time_of_death == 50.0
}

test "doses that leave a dead system dead don't move its death" {
  bystander = pairs(5, 80.0)
  expect run(slow_decay(), [wash, singles(-10, 70.0), bystander]).time_of_death == 50.0
}

test "a dose that revives a system cancels its death" {
  ended = run(slow_decay(), [wash, singles(2, 60.0)])
  expect ended.ending == :finished and ended.counts == [2, 0] and ended.time_of_death is none
}

test "a revived system dies anew, even if it lived for no time" {
  ended = run(slow_decay(), [wash, singles(2, each(60.0, 70.0)), singles(-10, 70.0)])
  expect ended.ending == :died_out and ended.time_of_death == 70.0
}

test "a system that an event kills died at that event, whatever is washed out later" {
  ended = pairing().simulate(1, [100.0], usual_cutoffs, (_, _) => :proceed)
  expect ended.ending == :died_out and rounded(ended.last_event_time) == 5.4136
  expect ended.time_of_death == ended.last_event_time
  expect run(pairing(), [wash]).time_of_death == ended.last_event_time
}

test "a wash can kill a system after its last event, and without taking every molecule" {
  ended = run(pairing(), [singles(-2, 3.0)])
  expect ended.ending == :died_out and ended.counts == [1, 2]
  expect rounded(ended.last_event_time) == 1.4315 and ended.time_of_death == 3.0
}

test "a run that ends before the death has no time of death" {
  finished = run(pairing(), [], [1.0])
  expect finished.ending == :finished and finished.time_of_death is none
  stopped = run(slow_decay(), [wash], [40.0, 100.0], stop_after: 1)
  expect stopped.ending == :stopped and stopped.time_of_death is none
}

test "a dead system has its time of death even if the run is stopped or given up" {
  stopped = run(slow_decay(), [wash], [60.0, 100.0], stop_after: 1)
  expect stopped.ending == :stopped and stopped.time_of_death == 50.0
  flooded = run(slow_decay(), [wash, singles(2000, 70.0)])
  expect flooded.ending == :ran_away(:too_many_molecules(0))
  expect flooded.counts == [0, 0] and flooded.time_of_death == 50.0
}

test "a stop at the event that kills a system has that event's time of death" {
  watched = record(pairing(), [100.0], [watching([(1, 1)], 0, 3)], stop_after: 1)
  ended = watched.ended.outcome
  time = ended.last_event_time
  expect rounded(time) == 5.4136 and watched.calls == [change(time, 0, :low, :high, [1, 3])]
  expect ended.ending == :stopped and ended.counts == [1, 3]
  expect ended.time_of_death == time and watched.ended.time_watched == time
  tally = watched.ended.tallies[0]
  expect tally.side == :high and tally.flips == 1 and tally.time_high == 0.0

  unwatched = pairing().simulate(1, [100.0], usual_cutoffs, (_, _) => :stop)
  expect unwatched.ending == :stopped and unwatched.time_of_death == time
}

test "with two rivals in the other order, the other one wins, at the same time" {
  rivals = [reaction([0], [1], 1.0), reaction([0], [2], 1.0)]
  ended = run(Model(rivals, [1, 0, 0]), [])
  expect ended.ending == :died_out and ended.counts == [0, 0, 1]
  expect ended.time_of_death.map(rounded) == 0.6069
  expect run(Model(rivals.reversed(), [1, 0, 0]), []) == Outcome { ..ended, counts: [0, 1, 0] }
}

test "a system that could never fire died at 0" {
  unborn = run(slow_decay(0), [singles(5, 2.0)], [1.0])
  expect unborn.ending == :died_out and unborn.time_of_death == 0.0
  started = run(slow_decay(0), [singles(5, 2.0)], [1.0, 3.0])
  expect started.ending == :finished and started.time_of_death is none
}
