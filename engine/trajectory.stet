// One random history of a network, by Gillespie's direct method.

part history, dosed_history

import random

import ./dose { Dose }
import ./instant { Instant }
import ./limits { most_molecules, most_steps }
import ./network { Network }
import ./rule { Reaction, Rule, Species, only_reactants_matter }
import ./sum_tree { SumTree }
import ./wait { Wait }

// When to give up on a system that runs away. A run ends before the event or the dose that would
// pass either.
pub data Cutoffs {
  // The most molecules that any one species may have.
  max_count: Size,
  // The most events that may fire. This is what ends a run that's busy without growing.
  max_events: Size,
}

// Why a run couldn't go on.
pub type Runaway =
  // The next event or dose would have taken this species above `max_count`.
  | too_many_molecules(Species)
  // `max_events` events have fired, and another was due.
  | too_many_events
  // The reactions together would fire more often than a float can say.
  | too_fast

// A history goes forward in steps, each of which is an event or a dose.
pub type Step =
  // The rule at this position fired.
  | event(Size)
  // A dose changed this species' count by so much, which for a wash may be less than its amount.
  | dose(Species, Int)

// The wait for the next event is drawn as soon as the last one has fired, and is kept until it
// ends. So random numbers are drawn only by events, and looking at the counts can't change the
// history.
pub type Trajectory {
  pub readonly network: read Network,
  pub readonly doses: [Dose],
  pub readonly counts: List<Size>,
  pub readonly events: Size,
  // How many of the doses have been given.
  pub readonly given: Size,
  pub readonly last_event: Instant,
  pub readonly last_step: Step?,
  // The time of the last step that found a reaction able to fire, or 0 if none has.
  alive_until: F64,
  wait: Wait,
  propensities: SumTree,
  rng: random.Rng,
}
  claim @counts.size == @network.readers.size and @propensities.size == @network.rules.size
  claim every index in 0..@propensities.size { is_current(@network, @propensities, @counts, index) }
  claim @wait.pace == @propensities.total()
  claim every dose in @doses { dose.species < @counts.size and dose.time > 0.0 }
  claim @given <= @doses.size and @events + @given <= most_steps

// A reaction's weight is the propensity that the counts give it. So it has a chance of coming next
// exactly when it can fire.
spec fn is_current(network: Network, propensities: SumTree, counts: [Size], index: Int) -> Bool {
  0 <= index < propensities.size == network.rules.size
    and (propensities.weight(index) > 0.0) == network.rules[index].reaction.can_fire(counts)
    and propensities.weight(index) == network.rules[index].mass_action(counts)
}

pub fn Trajectory.new(
  network: Network,
  counts: [Size],
  seed: u64,
  doses: [Dose] = [],
) -> Trajectory {
  proved require counts.size == network.readers.size
  proved require every dose in doses { dose.species < counts.size and dose.time > 0.0 }
  claim identical(result.network, network) and result.counts == counts and result.events == 0
  claim identical(result.doses, doses) and result.given == 0
  claim result.last_event.time == 0.0 and result.is_scheduled_by(random.new(seed))
  claim not result.has_another_by(0.0) and identical(result.alive_until, 0.0)

  var rng = random.new(seed)
  propensities = all_propensities(network, counts)
  last_event = Instant.start()
  wait = draw_wait(edit rng, last_event, propensities.total())
  Trajectory {
    network,
    doses,
    counts,
    events: 0,
    given: 0,
    last_event,
    last_step: none,
    alive_until: 0.0,
    wait,
    propensities,
    rng,
  }
}

fn all_propensities(network: Network, counts: [Size]) -> SumTree {
  proved require counts.size == network.readers.size
  claim result.size == network.rules.size
  claim every index in 0..result.size { is_current(network, result, counts, index) }

  var propensities = SumTree(network.rules.size)
  for index, rule in network.rules { propensities.set(index, rule.propensity(counts)) }

  propensities
}

// Returns true if no reaction can ever fire again, unless a dose revives it.
pub fn Trajectory.has_died_out(self) -> Bool {
  claim result == @network.is_dead(@counts)

  @propensities.total() == 0.0
}

pub fn Trajectory.time_of_death(self) -> F64? {
  claim (result is not none) == @network.is_dead(@counts)

  if @has_died_out() { @alive_until } else { none }
}

pub fn Trajectory.steps(self) -> Size { @events + @given }

// Like `last_event`, this is the start if there hasn't been one.
pub fn Trajectory.last_dose(self) -> Instant {
  if @given == 0 { Instant.start() } else { Instant.at(@doses[@given - 1].time) }
}

pub fn Trajectory.last_step_instant(self) -> Instant {
  if @last_step is some(:dose(_, _)) { @last_dose() } else { @last_event }
}

pub spec fn Trajectory.is_within(self, cutoffs: Cutoffs) -> Bool {
  @events <= cutoffs.max_events and every count in @counts { count <= cutoffs.max_count }
}

// Returns true if the next step comes at or before `time`.
pub fn Trajectory.is_due(self, time: F64) -> Bool {
  claim result == @has_another_by(time)

  if @is_event_due(time) { return true }
  @doses.get(@given) is some(dose) and dose.time <= time
}

fn Trajectory.is_event_due(self, time: F64) -> Bool {
  claim result == @has_event_by(time)

  not @has_died_out() and @wait.end.time <= time
}

// Takes the next step, or else says why it couldn't. It's `inline`, as is all that fires an event,
// because a small model otherwise runs some 6% slower.
pub inline fn Trajectory.step(edit self, cutoffs: Cutoffs) -> Runaway? {
  proved require not @has_died_out() or @given < @doses.size
  claim if result is none {
    @follows(old self) and @records_step_from(old @counts)
  } else {
    @stands_as(old self)
  }

  claim if (old self).is_within(cutoffs) { @is_within(cutoffs) }
  claim if (old self).is_within(cutoffs) and result is some(why) {
    (old self).must_give_up(why, cutoffs)
  }

  if @given < @doses.size and not @is_event_due(@doses[@given].time) {
    @give_dose(cutoffs)
  } else {
    @fire_event(cutoffs)
  }
}

fn Trajectory.is_out_of_steps(self) -> Bool { @events + @given == most_steps }

fn Trajectory.give_dose(edit self, cutoffs: Cutoffs) -> Runaway? {
  proved require @given < @doses.size

  spec dose = (old @doses)[old @given]

  // A dose changes its own count as it says. It isn't an event, and takes no random number.
  claim if result is none {
    @follows_by_dose(old self, dose) and @records_step_from(old @counts)
  } else {
    @stands_as(old self)
  }

  claim if result is none { @goes_on_with(old @wait, dose.time) }
  claim if (old self).is_within(cutoffs) { @is_within(cutoffs) }
  claim if result is some(why) { (old self).must_withhold(dose, why, cutoffs) }

  Dose { time, species, amount } = @doses[@given]
  if amount > cutoffs.max_count - @counts[species] { return :too_many_molecules(species) }
  if @is_out_of_steps() { return :too_many_events }

  if not @has_died_out() { @alive_until = time }
  change = max(amount, -@counts[species])
  add_molecules(@network, species, change, edit @counts, edit @propensities)
  @given += 1
  @last_step = :dose(species, change)
  @wait = @wait.with_pace(@propensities.total(), time)
  none
}

inline fn Trajectory.fire_event(edit self, cutoffs: Cutoffs) -> Runaway? {
  proved require not @has_died_out()

  // An event is one reaction from the table, which had its molecules.
  claim if result is none {
    @events == old @events + 1
      and any rule in @network.rules { rule.reaction.turns(old @counts, @counts) }
  }

  claim if result is none { @records_step_from(old @counts) }

  // It takes two fresh random numbers. One picks the reaction, and the other the next wait.
  claim if result is none {
    (old self).next_reaction() is some(reaction)
      and reaction.turns(old @counts, @counts)
      and identical(@last_event, old @wait.end)
      and identical(@alive_until, @last_event.time)
      and @is_scheduled_by(drawn(old @rng).1)
  }

  claim if result is not none { @stands_as(old self) }
  claim if (old self).is_within(cutoffs) { @is_within(cutoffs) }
  claim if (old self).is_within(cutoffs) and result is some(why) {
    (old self).must_not_fire(why, cutoffs)
  }

  total = @propensities.total()
  if not total.is_finite() { return :too_fast }
  if @events >= cutoffs.max_events or @is_out_of_steps() { return :too_many_events }

  chosen = @propensities.find(@rng.float() * total)
  rule = @network.rules[chosen]
  if rule.overgrown_species(@counts, cutoffs.max_count) is some(species) {
    return :too_many_molecules(species)
  }

  fire(@network, rule, edit @counts, edit @propensities)
  @events += 1
  @last_step = :event(chosen)
  @last_event = @wait.end
  @alive_until = @last_event.time
  @wait = draw_wait(edit @rng, @last_event, @propensities.total())
  none
}

// Fires a rule, and works out again the propensities that depend on what it changed.
inline fn fire(network: Network, rule: Rule, edit counts: [Size], edit propensities: SumTree) {
  proved require counts.size == network.readers.size and propensities.size == network.rules.size
  proved require every index in 0..propensities.size {
    is_current(network, propensities, counts, index)
  }

  proved require rule.reaction.is_valid(counts.size)
  proved require rule.reaction.has_molecules(counts) and rule.reaction.has_room(counts)
  claim propensities.size == network.rules.size
  claim every index in 0..propensities.size { is_current(network, propensities, counts, index) }
  claim every species in 0..counts.size {
    counts[species] == (old counts)[species] + rule.reaction.net_change(species)
  }

  rule.fire(edit counts)
  prove every other in network.rules {
    if every species in 0..counts.size {
      not (other.needs.has(species) and rule.changes.has(species))
    } {
      identical(other.mass_action(counts), other.mass_action(old counts))
    }
  } by {
    only_reactants_matter(other, old counts, counts)
  }

  prove every index, other in network.rules {
    is_current(network, propensities, counts, index)
      or any species in 0..counts.size { other.needs.has(species) and rule.changes.has(species) }
  }

  for species, _ in rule.changes {
    // A propensity can be out of date only if it depends on a species that's still to be visited.
    invariant every index, other in network.rules {
      is_current(network, propensities, counts, index)
        or any left in 0..counts.size { other.needs.has(left) and _rest.has(left) }
    }

    refresh_readers(network, species, counts, edit propensities)
  }
}

// Changes one count, and works out again the propensities that depend on it.
fn add_molecules(
  network: Network,
  species: Species,
  change: Int,
  edit counts: [Size],
  edit propensities: SumTree,
) {
  proved require counts.size == network.readers.size and propensities.size == network.rules.size
  proved require every index in 0..propensities.size {
    is_current(network, propensities, counts, index)
  }

  proved require species < counts.size and 0 <= counts[species] + change <= most_molecules
  claim propensities.size == network.rules.size
  claim every index in 0..propensities.size { is_current(network, propensities, counts, index) }
  claim counts == (old counts).with_item_at(species, (old counts)[species] + change)

  counts[species] += change

  refresh_readers(network, species, counts, edit propensities)
}

inline fn refresh_readers(
  network: Network,
  species: Species,
  counts: [Size],
  edit propensities: SumTree,
) {
  proved require counts.size == network.readers.size and propensities.size == network.rules.size
  proved require species < counts.size
  claim propensities.size == network.rules.size
  claim every index, rule in network.rules {
    if rule.needs.has(species) or is_current(network, old propensities, counts, index) {
      is_current(network, propensities, counts, index)
    }
  }

  readers = network.readers[species]
  for at, reader in readers {
    invariant every index in readers[..at] { is_current(network, propensities, counts, index) }

    propensities.set(reader, network.rules[reader].propensity(counts))
  }
}

// Draws the exponential wait until the next event, when events come at the rate `total`. A dead
// system has one too, for a dose that may revive it.
fn draw_wait(edit rng: random.Rng, from: Instant, total: F64) -> Wait {
  Wait(from, -(1.0 - rng.float()).ln(), total)
}
