// What a seed's history has to be. Only claims and tests use this file.

part of trajectory

// This is `Rng.float` in a form that claims can call. It also returns the generator as it's left.
fn drawn(rng: random.Rng) -> (F64, random.Rng) {
  var rest = rng
  (rest.float(), rest)
}

// The reaction that's at a random share of the way along the propensities, laid end to end.
spec fn Trajectory.next_reaction(self) -> Reaction? {
  claim if result is some(reaction) {
    reaction.can_fire(@counts) and any rule in @network.rules { identical(rule.reaction, reaction) }
  }

  total = @propensities.total()
  if total == 0.0 or not total.is_finite() { return none }
  @network.rules[@propensities.find(drawn(@rng).0 * total)].reaction
}

// The next event is an exponential wait after the last one, by the first number from `rng`.
spec fn Trajectory.is_scheduled_by(self, rng: random.Rng) -> Bool {
  (share, rest) = drawn(rng)
  @waits(@last_event, -(1.0 - share).ln()) and identical(@rng, rest)
}

// The next event comes when the propensities have used up this length, starting at `from`.
spec fn Trajectory.waits(self, from: Instant, length: F64) -> Bool {
  opaque

  total = @propensities.total()
  identical(@wait.from, from)
    and identical(@wait.length, length)
    and @wait.pace == total
    and (@network.is_dead(@counts) or identical(@wait.end, from.plus(max(length / total, 5e-324))))
}

// The wait is what's left of `wait` after a dose at `time`, or all of it if the total is as it was.
spec fn Trajectory.goes_on_with(self, wait: Wait, time: F64) -> Bool {
  if @propensities.total() == wait.pace { return identical(@wait, wait) }

  elapsed = wait.from.until(Instant.at(time))
  @waits(
    Instant.at(time),
    if elapsed == 0.0 { wait.length } else { wait.length - elapsed * wait.pace },
  )
}

spec fn Trajectory.has_event_by(self, time: F64) -> Bool {
  not @network.is_dead(@counts) and @wait.end.time <= time
}

// The dose that's the next step. It's the next in the list, unless an event comes by its time.
spec fn Trajectory.next_dose(self) -> Dose? {
  if @given < @doses.size and not @has_event_by(@doses[@given].time) {
    @doses[@given]
  } else {
    none
  }
}

// This is one step after `before`, and molecules came and went only as its dose or a reaction says.
spec fn Trajectory.follows(self, before: Trajectory) -> Bool {
  if before.next_dose() is some(dose) { return @follows_by_dose(before, dose) }

  @events == before.events + 1
    and @given == before.given
    and identical(@last_event, before.wait.end)
    and identical(@last_step_instant(), @last_event)
    and identical(@alive_until, @last_event.time)
    and any rule in @network.rules { rule.reaction.turns(before.counts, @counts) }
}

spec fn Trajectory.follows_by_dose(self, before: Trajectory, dose: Dose) -> Bool {
  dose.turns(before.counts, @counts)
    and @given == before.given + 1
    and identical(@last_step_instant(), Instant.at(dose.time))
    and identical(@alive_until, if before.has_died_out() { before.alive_until } else { dose.time })
    and @events == before.events
    and identical(@last_event, before.last_event)
    and identical(@rng, before.rng)
}

// `last_step` says how these counts came from `before`.
pub spec fn Trajectory.records_step_from(self, before: [Size]) -> Bool {
  opaque

  step = @last_step else return false
  match step {
    :event(fired) =>
      fired < @network.rules.size and @network.rules[fired].reaction.turns(before, @counts)
    :dose(dosed, change) => dosed < before.size == @counts.size and every species, count in before {
      @counts[species] == if species == dosed { count + change } else { count }
    }
  }
}

spec fn Trajectory.stands_as(self, before: Trajectory) -> Bool {
  @counts == before.counts
    and @events == before.events
    and @given == before.given
    and identical(@last_event, before.last_event)
    and identical(@last_step_instant(), before.last_step_instant())
    and identical(@wait, before.wait)
    and identical(@time_of_death(), before.time_of_death())
}

// What `why` says of the next step is so.
pub spec fn Trajectory.must_give_up(self, why: Runaway, cutoffs: Cutoffs) -> Bool {
  if @next_dose() is some(dose) {
    @must_withhold(dose, why, cutoffs)
  } else {
    @must_not_fire(why, cutoffs)
  }
}

spec fn Trajectory.must_withhold(self, dose: Dose, why: Runaway, cutoffs: Cutoffs) -> Bool {
  match why {
    :too_many_molecules(species) => dose.overgrows(species, @counts, cutoffs.max_count)
    :too_many_events => @steps() == most_steps
    :too_fast => false
  }
}

spec fn Trajectory.must_not_fire(self, why: Runaway, cutoffs: Cutoffs) -> Bool {
  claim if result and why is :too_many_molecules(species) {
    any rule in @network.rules {
      rule.reaction.can_fire(@counts)
        and rule.reaction.overgrows(species, @counts, cutoffs.max_count)
    }
  }

  match why {
    :too_many_molecules(species) =>
      @next_reaction() is some(reaction) and reaction.overgrows(species, @counts, cutoffs.max_count)
    :too_many_events => @events == cutoffs.max_events or @steps() == most_steps
    :too_fast => @propensities.total() == F64.infinity()
  }
}

// This is `step` in a form that claims can call.
fn stepped(trajectory: Trajectory, cutoffs: Cutoffs) -> (Trajectory, Runaway?)? {
  if trajectory.has_died_out() and trajectory.given == trajectory.doses.size { return none }

  var next = copy trajectory
  runaway = next.step(cutoffs)
  (next, runaway)
}

const no_cutoffs = Cutoffs { max_count: most_molecules, max_events: most_steps }

// The history itself: where a trajectory is after so many steps, or none if it has fewer. No
// moment or cutoff comes into it.
pub spec fn Trajectory.after(self, steps: Int) -> Trajectory? {
  claim if result is some(there) {
    identical(there.network, @network)
      and identical(there.doses, @doses)
      and there.steps() == @steps() + max(steps, 0)
  }

  decreases steps

  if steps <= 0 { return self }
  (next, runaway) = try stepped(try @after(steps - 1), no_cutoffs)
  if runaway is none { next } else { none }
}

pub spec fn Trajectory.counts_after(self, steps: Int) -> [Size] {
  if @after(steps) is some(there) { there.counts } else { [] }
}

// The true time of the last of these steps.
pub spec fn Trajectory.instant_after(self, steps: Int) -> Instant {
  if @after(steps) is some(there) { there.last_step_instant() } else { Instant.at(F64.infinity()) }
}

pub spec fn Trajectory.time_after(self, steps: Int) -> F64 { @instant_after(steps).time }

// If the system is dead after so many steps, this is the time since which it has been.
pub spec fn Trajectory.death_by(self, steps: Int) -> F64? {
  opaque

  decreases steps

  if not @network.is_dead(@counts_after(steps)) { return none }
  if steps <= 0 { return 0.0 }
  @death_by(steps - 1) else @time_after(steps)
}

pub proof fn history_follows_the_table(first: Trajectory, steps: Int) {
  require steps >= 1
  claim if first.after(steps) is some(next) {
    first.after(steps - 1) is some(previous) and next.follows(previous)
  }
}

pub proof fn deaths_follow_the_history(first: Trajectory, steps: Int) {
  about first.death_by(steps)
  claim if identical(first.alive_until, 0.0) and first.after(steps) is some(there) {
    identical(there.time_of_death(), first.death_by(steps))
  }

  decreases steps

  if steps > 0 {
    deaths_follow_the_history(first, steps - 1)
    history_follows_the_table(first, steps)
  }
}

// The history has this many steps, and none of them is later than `time`.
pub spec fn Trajectory.has_steps_by(self, steps: Int, time: F64) -> Bool {
  every step in 1..=steps {
    @after(step) is some(there) and there.last_step_instant().time <= time
  }
}

pub spec fn Trajectory.has_another_by(self, time: F64) -> Bool {
  @has_event_by(time) or (@given < @doses.size and @doses[@given].time <= time)
}

// These are the counts at `time`, with every step up to it and none that's later.
pub spec fn Trajectory.shows(self, time: F64, steps: Int, counts: [Size]) -> Bool {
  opaque

  @has_steps_by(steps, time)
    and @after(steps) is some(there)
    and there.counts == counts
    and not there.has_another_by(time)
}

// `run` has the counts, events and times that the history has after as many steps.
pub spec fn Trajectory.leads_to(self, run: Trajectory) -> Bool {
  @after(run.steps()) is some(there)
    and there.counts == run.counts
    and there.events == run.events
    and identical(there.last_event, run.last_event)
    and identical(there.last_dose(), run.last_dose())
    and identical(there.last_step_instant(), run.last_step_instant())
    and identical(there.time_of_death(), run.time_of_death())
}

// The step after these was due by `time`, and couldn't be taken for this reason.
pub spec fn Trajectory.runs_away(
  self,
  time: F64,
  steps: Int,
  why: Runaway,
  cutoffs: Cutoffs,
) -> Bool {
  @has_steps_by(steps, time)
    and @after(steps) is some(there)
    and there.has_another_by(time)
    and there.must_give_up(why, cutoffs)
}

// The most steps that a run could still take.
pub spec fn Trajectory.steps_left(self, cutoffs: Cutoffs) -> Int {
  max(cutoffs.max_events - @events, 0) + @doses.size - @given
}

// Where a trajectory is after every step up to and including `time`, or else why it can't get
// there.
pub spec fn advanced(from: Trajectory, time: F64, cutoffs: Cutoffs) -> (Trajectory, Runaway?)? {
  decreases from.steps_left(cutoffs)

  if not from.is_due(time) { return (from, none) }
  (next, runaway) = try stepped(from, cutoffs)
  if runaway is not none { return (next, runaway) }
  advanced(next, time, cutoffs)
}

pub proof fn pausing_changes_nothing(from: Trajectory, pause: F64, time: F64, cutoffs: Cutoffs) {
  require pause <= time
  claim if advanced(from, pause, cutoffs) is some((paused, none)) {
    identical(advanced(paused, time, cutoffs), advanced(from, time, cutoffs))
  }

  decreases from.steps_left(cutoffs)

  if from.is_due(pause) and stepped(from, cutoffs) is some((next, none)) {
    pausing_changes_nothing(next, pause, time, cutoffs)
  }
}

// This is a promise, so nothing has to call it. The claims about a real callback, in callback.stet,
// go by `advanced`, and this says that what it gives is the one history's.
pub proof fn advancing_follows_the_history(
  first: Trajectory,
  from: Trajectory,
  time: F64,
  cutoffs: Cutoffs,
) {
  require from.is_within(cutoffs), identical(first.after(from.steps()), some(from))
  require first.has_steps_by(from.steps(), time)
  claim if advanced(from, time, cutoffs) is some((run, runaway)) {
    first.leads_to(run)
      and if runaway is some(why) {
        first.runs_away(time, run.steps(), why, cutoffs)
      } else {
        first.shows(time, run.steps(), run.counts)
      }
  }

  decreases from.steps_left(cutoffs)

  if from.is_due(time) and stepped(from, cutoffs) is some((next, none)) {
    cutoffs_change_no_step(from, cutoffs)
    advancing_follows_the_history(first, next, time, cutoffs)
  }
}

// `run` is a point in the history that a run to `time` passes through.
pub spec fn Trajectory.passes(self, run: Trajectory, time: F64, cutoffs: Cutoffs) -> Bool {
  run.is_within(cutoffs)
    and identical(@after(run.steps()), some(run))
    and @has_steps_by(run.steps(), time)
    and identical(advanced(run, time, cutoffs), advanced(self, time, cutoffs))
}

pub proof fn stepping_follows_the_history(
  first: Trajectory,
  from: Trajectory,
  time: F64,
  cutoffs: Cutoffs,
) {
  require first.passes(from, time, cutoffs), from.is_due(time)
  claim if stepped(from, cutoffs) is some((next, runaway)) {
    if runaway is some(why) {
      first.leads_to(next) and first.runs_away(time, next.steps(), why, cutoffs)
    } else {
      first.passes(next, time, cutoffs)
    }
  }

  cutoffs_change_no_step(from, cutoffs)
}

proof fn cutoffs_change_no_step(from: Trajectory, cutoffs: Cutoffs) {
  require from.is_within(cutoffs)
  claim if stepped(from, cutoffs) is some((next, none)) {
    identical(stepped(from, no_cutoffs), some((next, none)))
  }
}
