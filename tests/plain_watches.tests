// Runs with watches, against a slow model. It learns the history from runs that have no watches,
// and works out every reading afresh after every event.

import kinetics { Change, Cutoffs, Ending, Model, Outcome, Reaction, Side, Tally, Watch }
import random

import ./recording { Call, Recording, record, watching }

data Setup { model: Model, seed: u64, times: List<F64>, cutoffs: Cutoffs, watches: List<Watch> }

// There are few species and few molecules, and the levels are near the first reading. So watches
// change often, and often at the same event.
fn made_up(seed: u64) -> Setup {
  var rng = random.new(seed)
  start = List.filled_by(4, _ => Size(rng.below(4)))
  var reactions = List<Reaction>()
  for _ in 0..=rng.below(4) {
    reactants = List.filled_by(rng.below(3), _ => Size(rng.below(4)))
    products = List.filled_by(rng.below(3), _ => Size(rng.below(4)))
    reactions.push(Reaction { reactants, products, rate: 1.0 })
    reactions.push(Reaction { reactants: products, products: reactants, rate: F64(rng.below(3)) })
  }

  watches = List.filled_by(1 + rng.below(10), _ => {
    terms = List.filled_by(rng.below(5), _ => (Size(rng.below(4)), rng.below(7) - 3))
    low = terms.sum(term => term.1 * start[term.0]) + rng.below(7) - 4
    watching(terms, low, low + 1 + rng.below(4))
  })

  times = List.filled_by(rng.below(8), _ => F64(rng.below(20)) / 2.0).sorted()
  cutoffs = Cutoffs { max_count: 3 + rng.below(12), max_events: rng.below(80) }
  Setup { model: Model(reactions, start), seed, times, cutoffs, watches }
}

fn Setup.unwatched(self, max_events: Size) -> Outcome {
  @model.simulate(@seed, @times, Cutoffs { ..@cutoffs, max_events }, (_, _) => :proceed)
}

fn Setup.run(self, stop_after: Int? = none) -> Recording {
  record(@model, @times, @watches, @cutoffs, @seed, stop_after)
}

// The side of the last level that the watch was at.
fn plain_side(watch: Watch, history: [Outcome]) -> Side {
  for point in reverse history {
    reading = watch.terms.sum(term => term.weight * point.counts[term.species])
    if reading >= watch.high { return :high }
    if reading <= watch.low { return :low }
  }

  :undecided
}

fn plain_tally(watch: Watch, history: [Outcome], end: F64) -> Tally {
  sides = List.filled_by(history.size, at => plain_side(watch, history[..at + 1]))
  var spent = [0.0; 3]
  for at, side in sides {
    until = if at + 1 < history.size { history[at + 1].last_event_time } else { end }
    spent[Int(side)] += until - history[at].last_event_time
  }

  var decided = sides.filter(side => side != :undecided)
  decided.dedup()
  Tally {
    side: plain_side(watch, history),
    flips: max(decided.size - 1, 0),
    time_low: spent[Int(Side.low)],
    time_high: spent[Int(Side.high)],
    time_undecided: spent[Int(Side.undecided)],
  }
}

// Every call of a run that isn't stopped, each with the number of events before it.
fn plain_calls(setup: Setup, history: [Outcome]) -> List<(Call, Int)> {
  var samples = List<(F64, List<Size>)>()
  _ = setup.model.simulate(setup.seed, setup.times, setup.cutoffs, (time, counts) => {
    samples.push((time, copy counts))
    :proceed
  })

  var calls = List<(Call, Int)>()
  for events, point in history {
    for position, watch in setup.watches {
      left = plain_side(watch, history[..events])
      entered = plain_side(watch, history[..events + 1])
      change = Change { time: point.last_event_time, watch: position, left, entered }
      if events > 0 and left != entered { calls.push(((:change(change), point.counts), events)) }
    }

    for (time, counts) in samples {
      if history[1..].count(it => it.last_event_time <= time) == events {
        calls.push(((:sample(time), counts), events))
      }
    }
  }

  calls
}

fn expect_ending(setup: Setup, run: Recording, history: [Outcome]) {
  var end = history[history.size - 1].last_event_time
  for (occasion, _) in run.calls {
    if occasion is :sample(time) { end = max(end, time) }
  }

  expect run.ended.time_watched == end and run.ended.tallies.size == setup.watches.size
  for position, tally in run.ended.tallies {
    plain = plain_tally(setup.watches[position], history, end)
    expect tally.side == plain.side and tally.flips == plain.flips
    expect tally.time_low.is_near(plain.time_low, 1e-15 * end)
    expect tally.time_high.is_near(plain.time_high, 1e-15 * end)
    expect tally.time_undecided.is_near(plain.time_undecided, 1e-15 * end)
    expect (tally.time_low + tally.time_high + tally.time_undecided).is_near(end, 1e-15 * end)
  }
}

fn expect_plain_run(setup: Setup) {
  unwatched = setup.unwatched(setup.cutoffs.max_events)
  history = List.filled_by(unwatched.events + 1, events => setup.unwatched(events))
  calls = plain_calls(setup, history)
  whole = setup.run()
  expect whole.calls == calls.map(call => call.0) and whole.ended.outcome == unwatched
  expect_ending(setup, whole, history)

  for at, (_, events) in calls {
    stopped = setup.run(stop_after: at + 1)
    expect stopped.calls == whole.calls[..at + 1]
    expect stopped.ended.outcome == Outcome { ..history[events], ending: :stopped }
    expect_ending(setup, stopped, history[..events + 1])
  }
}

test "the calls and the outcome are the plain model's, wherever the run is stopped" (seed: u64) {
  expect_plain_run(made_up(seed))
}

test "the made-up runs have every ending, many flips, and events that change several watches" {
  runs = List.filled_by(100, seed => made_up(u64(seed)).run())
  ending =
    each(Ending.finished, :died_out, :ran_away(:too_many_events), :ran_away(:too_many_molecules(0)))
  expect runs.any(run => run.ended.outcome.ending == ending)
  expect runs.count(run => run.ended.tallies.any(tally => tally.flips >= 3)) >= 20
  expect runs.count(
    run => Set.of(run.changes().map(it => it.time.bits())).size < run.changes().size
  ) >= 20
}

test "a watch sees the same alone and with one moment as it does among others" (seed: u64) {
  setup = made_up(seed)
  together = setup.run()
  for position, watch in setup.watches {
    alone = Setup { ..setup, times: setup.times.last_items(1), watches: [watch] }.run()
    expect alone.changes().map(change => Change { ..change, watch: position })
      == together.changes().filter(change => change.watch == position)
    expect Setup { ..setup, watches: [watch] }.run().ended.tallies
      == [together.ended.tallies[position]]
  }
}

test "a change comes between a sample just before its time and one at its time" (seed: u64) {
  setup = made_up(seed)
  changes = setup.run().changes()
  times = changes.first_items(5).flat_map(change => [change.time.nextafter(0.0), change.time])
  expect_plain_run(Setup { ..setup, times: times.sorted() })
}
