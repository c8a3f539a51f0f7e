// Whole runs, with their watches, doses and deaths, against a slow model. It learns the events from
// runs that have no watches, gives each dose by hand, and works out every reading afresh after
// every step.

import kinetics { Change, Cutoffs, Dose, Ending, Model, Outcome, Reaction, Side, Tally, Watch }
import random

import /engine/instant { Instant }
import /engine/network { Network }
import /engine/trajectory { Trajectory }
import ./helpers { Call, Recording, record, watching }

data Setup {
  reactions: List<Reaction>,
  model: Model,
  seed: u64,
  times: List<F64>,
  cutoffs: Cutoffs,
  watches: List<Watch>,
  doses: List<Dose> = [],
}

// Where the history is just after an event or a dose, whose true time is `time - rounding`.
data Point { time: F64, rounding: F64 = 0.0, outcome: Outcome }

// There are few species and few molecules, and the levels are near the first reading. So watches
// change often, and often at the same event.
fn made_up(seed: u64) -> Setup {
  var rng = random.new(seed)
  start = List.filled_by(4, _ => Size(rng.below(4)))
  var reactions = List<Reaction>()
  for _ in 0..=rng.below(4) {
    reactants = List.filled_by(rng.below(3), _ => Size(rng.below(4)))
    products = List.filled_by(rng.below(3), _ => Size(rng.below(4)))
    reactions.push(Reaction { reactants, products, rate: 1.0 })
    reactions.push(Reaction { reactants: products, products: reactants, rate: F64(rng.below(3)) })
  }

  watches = List.filled_by(1 + rng.below(10), _ => {
    terms = List.filled_by(rng.below(5), _ => (Size(rng.below(4)), rng.below(7) - 3))
    low = terms.sum(term => term.1 * start[term.0]) + rng.below(7) - 4
    watching(terms, low, low + 1 + rng.below(4))
  })

  times = List.filled_by(rng.below(8), _ => F64(rng.below(20)) / 2.0).sorted()
  cutoffs = Cutoffs { max_count: 3 + rng.below(12), max_events: rng.below(80) }
  Setup { reactions, model: Model(reactions, start), seed, times, cutoffs, watches }
}

// The doses often share a time with a moment or with each other.
fn made_up_with_doses(seed: u64) -> Setup {
  var rng = random.new(~seed)
  times = List.filled_by(1 + rng.below(12), _ => F64(1 + rng.below(16)) / 2.0).sorted()
  doses = times.map(time => Dose { time, species: rng.below(4), amount: rng.below(11) - 5 })
  Setup { ..made_up(seed), doses }
}

fn Setup.run(self, stop_after: Int? = none) -> Recording {
  record(@model, @times, @watches, @doses, @cutoffs, @seed, stop_after)
}

fn Setup.unwatched(self, max_events: Size) -> Outcome {
  record(@model, @times, [], @doses, Cutoffs { ..@cutoffs, max_events }, @seed).ended.outcome
}

// The events before each dose are those of a run that has only the doses before it.
fn plain_history(setup: Setup) -> List<Point> {
  last_moment = setup.times.last() else 0.0
  due = setup.doses.filter(dose => dose.time <= last_moment)
  var history: List<Point> = [
    Point { time: 0.0, outcome: Setup { ..setup, doses: [] }.unwatched(0) },
  ]
  for given in 0..=due.size {
    so_far = Setup { ..setup, times: [due.get(given)?.time else last_moment], doses: due[..given] }
    var end = so_far.unwatched(setup.cutoffs.max_events)
    for events in history.size - given..=end.events {
      outcome = so_far.unwatched(events)
      history.push(Point { time: outcome.last_event_time, outcome })
    }

    dose = due.get(given) else break
    count = max(end.counts[dose.species] + dose.amount, 0)
    if end.ending is :ran_away(_) or count > setup.cutoffs.max_count { break }
    end.counts[dose.species] = count
    history.push(Point { time: dose.time, outcome: end })
  }

  // A run never tells an event's true time, so that comes from the engine's own clock.
  network = Network(setup.reactions, 4)
  var clock = Trajectory(network, history[0].outcome.counts, setup.seed, setup.doses)
  for edit point in history[1..] {
    expect clock.step(setup.cutoffs) is none and clock.last_step_instant().time == point.time
    point.rounding = clock.last_step_instant().until(Instant.at(point.time))
  }

  history
}

// The side of the last level that the watch was at.
fn plain_side(watch: Watch, history: [Point]) -> Side {
  for point in reverse history {
    reading = watch.terms.sum(term => term.weight * point.outcome.counts[term.species])
    if reading >= watch.high { return :high }
    if reading <= watch.low { return :low }
  }

  :undecided
}

fn plain_tally(watch: Watch, history: [Point], end: Point) -> Tally {
  sides = List.filled_by(history.size, at => plain_side(watch, history[..at + 1]))
  var reported = [0.0; 3], rounding = [0.0; 3]
  for at, side in sides {
    until = history.get(at + 1) else end
    reported[Int(side)] += until.time - history[at].time
    rounding[Int(side)] += until.rounding - history[at].rounding
  }

  spent = Side.all.map(side => reported[Int(side)] - rounding[Int(side)])
  var decided = sides.filter(side => side != :undecided)
  decided.dedup()
  Tally {
    side: plain_side(watch, history),
    flips: max(decided.size - 1, 0),
    time_low: spent[Int(Side.low)],
    time_high: spent[Int(Side.high)],
    time_undecided: spent[Int(Side.undecided)],
  }
}

fn Setup.is_alive(self, point: Point) -> Bool {
  @reactions.any(
    it => it.rate > 0.0 and it.reactants.all(species => {
      it.reactants.count(other => other == species) <= point.outcome.counts[species]
    })
  )
}

// The time of the point after the last one at which a reaction could fire.
fn plain_death(setup: Setup, history: [Point]) -> F64? {
  last_alive = history.find_last_where(point => setup.is_alive(point)) else return 0.0
  history.get(last_alive + 1)?.time
}

// Every call of a run that isn't stopped, each with the number of steps before it.
fn plain_calls(setup: Setup, history: [Point]) -> List<(Call, Int)> {
  samples = Setup { ..setup, watches: [] }.run().calls
  var calls = List<(Call, Int)>()
  for steps, point in history {
    for position, watch in setup.watches {
      left = plain_side(watch, history[..steps])
      entered = plain_side(watch, history[..steps + 1])
      change = Change { time: point.time, watch: position, left, entered }
      if steps > 0 and left != entered {
        calls.push(((:change(change), point.outcome.counts), steps))
      }
    }

    for sample in samples {
      if sample.0 is :sample(time) and history[1..].count(it => it.time <= time) == steps {
        expect sample.1 == point.outcome.counts
        calls.push((sample, steps))
      }
    }
  }

  calls
}

fn expect_ending(setup: Setup, run: Recording, history: [Point]) {
  var end = history[history.size - 1]
  for (occasion, _) in run.calls {
    if occasion is :sample(time) and time >= end.time { end = Point { time, outcome: end.outcome } }
  }

  expect run.ended.outcome.time_of_death == plain_death(setup, history)
  expect run.ended.time_watched == end.time and run.ended.tallies.size == setup.watches.size
  for position, tally in run.ended.tallies {
    plain = plain_tally(setup.watches[position], history, end)
    expect tally.side == plain.side and tally.flips == plain.flips
    expect tally.time_low.is_near(plain.time_low, 1e-15 * plain.time_low)
    expect tally.time_high.is_near(plain.time_high, 1e-15 * plain.time_high)
    expect tally.time_undecided.is_near(plain.time_undecided, 1e-15 * plain.time_undecided)
    total = tally.time_low + tally.time_high + tally.time_undecided
    expect total.is_near(end.time, 1e-15 * end.time)
  }
}

fn expect_plain_run(setup: Setup) {
  unwatched = setup.unwatched(setup.cutoffs.max_events)
  history = plain_history(setup)
  calls = plain_calls(setup, history)
  whole = setup.run()
  expect whole.calls == calls.map(call => call.0) and whole.ended.outcome == unwatched
  expect_ending(setup, whole, history)

  for at, (_, steps) in calls {
    stopped = setup.run(stop_after: at + 1)
    expect stopped.calls == whole.calls[..at + 1]
    expect stopped.ended.outcome == Outcome {
      ..history[steps].outcome,
      ending: :stopped,
      time_of_death: plain_death(setup, history[..steps + 1]),
    }

    expect_ending(setup, stopped, history[..steps + 1])
  }
}

test "the calls and the outcome are the plain model's, wherever the run is stopped" (seed: u64) {
  expect_plain_run(each(made_up(seed), made_up_with_doses(seed)))
}

test "the made-up runs have every ending, many flips, and events that change several watches" {
  runs = List.filled_by(100, seed => made_up(u64(seed)).run())
  ending =
    each(Ending.finished, :died_out, :ran_away(:too_many_events), :ran_away(:too_many_molecules(0)))
  expect runs.any(run => run.ended.outcome.ending == ending)
  expect runs.count(run => run.ended.tallies.any(tally => tally.flips >= 3)) >= 20
  expect runs.count(
    run => Set.of(run.changes().map(it => it.time.bits())).size < run.changes().size
  ) >= 20
}

test "a watch sees the same alone and with one moment as it does among others" (seed: u64) {
  setup = each(made_up(seed), made_up_with_doses(seed))
  together = setup.run()
  for position, watch in setup.watches {
    alone = Setup { ..setup, times: setup.times.last_items(1), watches: [watch] }.run()
    expect alone.changes().map(change => Change { ..change, watch: position })
      == together.changes().filter(change => change.watch == position)
    expect Setup { ..setup, watches: [watch] }.run().ended.tallies
      == [together.ended.tallies[position]]
  }
}

test "a change comes between a sample just before its time and one at its time" (seed: u64) {
  setup = each(made_up(seed), made_up_with_doses(seed))
  changes = setup.run().changes()
  times = changes.first_items(5).flat_map(change => [change.time.nextafter(0.0), change.time])
  expect_plain_run(Setup { ..setup, times: times.sorted() })
}

test "the made-up doses often change a watch, and often change how a run ends" {
  setups = List.filled_by(100, seed => made_up_with_doses(u64(seed)))
  expect setups.count(setup => {
    setup.run().changes().any(change => setup.doses.any(dose => dose.time == change.time))
  }) >= 20

  expect setups.count(setup => {
    setup.run().ended.outcome.ending != made_up(setup.seed).run().ended.outcome.ending
  }) >= 10
}

fn Recording.calls_before(self, end: F64) -> List<Call> {
  @calls.filter(call => match call.0 {
    :sample(time) => time < end
    :change(change) => change.time < end
  })
}

test "until its first dose, a run is exactly its undosed twin" (seed: u64) {
  dosed = made_up_with_doses(seed)
  first = dosed.doses[0].time
  expect dosed.run().calls_before(first) == made_up(seed).run().calls_before(first)
}

test "empty doses between the others change no call and no outcome" (seed: u64) {
  setup = each(made_up(seed), made_up_with_doses(seed))
  empty = List.filled_by(50, at => Dose { time: F64(at + 1) / 7.0, species: at % 4, amount: 0 })
  padded = Setup { ..setup, doses: (setup.doses + empty).sorted_by(dose => dose.time) }.run()
  expect padded.calls == setup.run().calls and padded.ended.outcome == setup.run().ended.outcome
}
