// One random history of a network, by Gillespie's direct method.

import random

import ./instant { Instant }
import ./network { Network }
import ./rule { Species }
import ./sum_tree { SumTree }

// When to give up on a system that runs away. A run ends before the event that would pass either.
pub data Cutoffs {
  // The most molecules that any one species may have.
  max_count: Size,
  // The most events that may fire. This is what ends a run that's busy without growing.
  max_events: Size,
}

// Why a run couldn't go on.
pub type Runaway =
  // The next event would have taken this species above `max_count`.
  | too_many_molecules(Species)
  // `max_events` events have fired, and another was due.
  | too_many_events
  // The reactions together would fire more often than a float can say.
  | too_fast

// The time of the next event is drawn as soon as the last one has fired, and is kept until it
// comes. So random numbers are drawn only by events, and looking at the counts can't change the
// history.
pub type Trajectory {
  network: read Network,
  pub readonly counts: List<Size>,
  pub readonly events: Size,
  pub readonly last_event: Instant,
  next_event: Instant,
  propensities: SumTree,
  rng: random.Rng,
}

pub fn Trajectory.new(network: Network, counts: [Size], seed: u64) -> Trajectory {
  var propensities = SumTree(network.rules.size), rng = random.new(seed)
  for index, rule in network.rules { propensities.set(index, rule.propensity(counts)) }

  last_event = Instant.start()
  next_event = last_event.plus(draw_wait(edit rng, propensities.total()))
  Trajectory { network, counts, events: 0, last_event, next_event, propensities, rng }
}

// Returns true if no reaction can ever fire again.
pub fn Trajectory.has_died_out(self) -> Bool { @propensities.total() == 0.0 }

// Fires every event up to and including `time`, or else says why it couldn't.
pub fn Trajectory.advance_to(edit self, time: F64, cutoffs: Cutoffs) -> Runaway? {
  while not @has_died_out() and @next_event.time <= time {
    if @step(cutoffs) is some(runaway) { return runaway }
  }

  none
}

fn Trajectory.step(edit self, cutoffs: Cutoffs) -> Runaway? {
  total = @propensities.total()
  if not total.is_finite() { return :too_fast }
  if @events >= cutoffs.max_events { return :too_many_events }

  rule = @network.rules[@propensities.find(@rng.float() * total)]
  if rule.overgrown_species(@counts, cutoffs.max_count) is some(species) {
    return :too_many_molecules(species)
  }

  rule.fire(edit @counts)
  for species, _ in rule.changes {
    for reader in @network.readers[species] {
      @propensities.set(reader, @network.rules[reader].propensity(@counts))
    }
  }

  @events += 1
  @last_event = @next_event
  @next_event = @last_event.plus(draw_wait(edit @rng, @propensities.total()))
  none
}

// Draws the exponential wait until the next event, when events come at the rate `total`.
fn draw_wait(edit rng: random.Rng, total: F64) -> F64 {
  if total == 0.0 { return F64.infinity() }
  -(1.0 - rng.float()).ln() / total
}
