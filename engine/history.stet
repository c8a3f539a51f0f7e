// What a seed's history has to be. Only claims and tests use this file.

part of trajectory

// This is `Rng.float` in a form that claims can call. It also returns the generator as it's left.
fn drawn(rng: random.Rng) -> (F64, random.Rng) {
  var rest = rng
  (rest.float(), rest)
}

// The reaction that's at a random share of the way along the propensities, laid end to end.
spec fn Trajectory.next_reaction(self) -> Reaction? {
  claim if result is some(reaction) {
    reaction.can_fire(@counts) and any rule in @network.rules { identical(rule.reaction, reaction) }
  }

  total = @propensities.total()
  if total == 0.0 or not total.is_finite() { return none }
  @network.rules[@propensities.find(drawn(@rng).0 * total)].reaction
}

// The next event is an exponential wait after the last one, by the first number from `rng`.
spec fn Trajectory.is_scheduled_by(self, rng: random.Rng) -> Bool {
  (share, rest) = drawn(rng)
  @waits(@last_event, -(1.0 - share).ln()) and identical(@rng, rest)
}

// The next event comes when the propensities have used up this length, starting at `from`.
spec fn Trajectory.waits(self, from: Instant, length: F64) -> Bool {
  total = @propensities.total()
  identical(@wait.from, from)
    and identical(@wait.length, length)
    and @wait.pace == total
    and (@network.is_dead(@counts) or identical(@wait.end, from.plus(max(length / total, 5e-324))))
}

// What `why` says of the next event is so.
pub spec fn Trajectory.must_give_up(self, why: Runaway, cutoffs: Cutoffs) -> Bool {
  claim if result and why is :too_many_molecules(species) {
    any rule in @network.rules {
      rule.reaction.can_fire(@counts)
        and rule.reaction.overgrows(species, @counts, cutoffs.max_count)
    }
  }

  match why {
    :too_many_molecules(species) =>
      @next_reaction() is some(reaction) and reaction.overgrows(species, @counts, cutoffs.max_count)
    :too_many_events => @events == cutoffs.max_events
    :too_fast => @propensities.total() == F64.infinity()
  }
}

const no_cutoffs = Cutoffs { max_count: 1 << 56, max_events: 1 << 56 }

// The history itself: where a trajectory is after so many events, or none if it has fewer. No
// moment or cutoff comes into it.
pub spec fn Trajectory.after(self, events: Int) -> Trajectory? {
  claim if result is some(there) {
    identical(there.network, @network) and there.events == @events + max(events, 0)
  }

  decreases events

  if events <= 0 { return self }
  (next, runaway) = try stepped(try @after(events - 1), no_cutoffs)
  if runaway is none { next } else { none }
}

pub spec fn Trajectory.counts_after(self, events: Int) -> [Size] {
  if @after(events) is some(there) { there.counts } else { [] }
}

pub spec fn Trajectory.time_after(self, events: Int) -> F64 {
  if @after(events) is some(there) { there.last_event.time } else { F64.infinity() }
}

pub proof fn history_follows_the_table(first: Trajectory, events: Int) {
  require events >= 1
  claim if first.after(events) is some(next) {
    first.after(events - 1) is some(previous)
      and identical(next.last_event, previous.wait.end)
      and any rule in first.network.rules { rule.reaction.turns(previous.counts, next.counts) }
  }
}

// The history has this many events, and none of them is later than `time`.
pub spec fn Trajectory.has_events_by(self, events: Int, time: F64) -> Bool {
  every event in 1..=events {
    @after(event) is some(there) and there.last_event.time <= time
  }
}

pub spec fn Trajectory.has_another_by(self, time: F64) -> Bool {
  not @network.is_dead(@counts) and @wait.end.time <= time
}

// These are the counts at `time`, with every event up to it and none that's later.
pub spec fn Trajectory.shows(self, time: F64, events: Int, counts: [Size]) -> Bool {
  @has_events_by(events, time)
    and @after(events) is some(there)
    and there.counts == counts
    and not there.has_another_by(time)
}

// `run` has the counts and the last event's time that the history has after as many events.
pub spec fn Trajectory.leads_to(self, run: Trajectory) -> Bool {
  @after(run.events) is some(there)
    and there.counts == run.counts
    and identical(there.last_event.time, run.last_event.time)
}

// The event after these was due by `time`, and couldn't fire for this reason.
pub spec fn Trajectory.runs_away(
  self,
  time: F64,
  events: Int,
  why: Runaway,
  cutoffs: Cutoffs,
) -> Bool {
  @has_events_by(events, time)
    and @after(events) is some(there)
    and there.has_another_by(time)
    and there.must_give_up(why, cutoffs)
}

pub proof fn advancing_follows_the_history(
  first: Trajectory,
  from: Trajectory,
  time: F64,
  cutoffs: Cutoffs,
) {
  require from.is_within(cutoffs), identical(first.after(from.events), some(from))
  require first.has_events_by(from.events, time)
  claim if advanced(from, time, cutoffs) is some((run, runaway)) {
    first.leads_to(run)
      and if runaway is some(why) {
        first.runs_away(time, run.events, why, cutoffs)
      } else {
        first.shows(time, run.events, run.counts)
      }
  }

  decreases cutoffs.max_events - from.events

  if from.is_due(time) and stepped(from, cutoffs) is some((next, none)) {
    cutoffs_change_no_event(from, cutoffs)
    advancing_follows_the_history(first, next, time, cutoffs)
  }
}

// `run` is a point in the history that a run to `time` passes through.
pub spec fn Trajectory.passes(self, run: Trajectory, time: F64, cutoffs: Cutoffs) -> Bool {
  run.is_within(cutoffs)
    and identical(@after(run.events), some(run))
    and @has_events_by(run.events, time)
    and identical(advanced(run, time, cutoffs), advanced(self, time, cutoffs))
}

pub proof fn stepping_follows_the_history(
  first: Trajectory,
  from: Trajectory,
  time: F64,
  cutoffs: Cutoffs,
) {
  require first.passes(from, time, cutoffs), from.is_due(time)
  claim if stepped(from, cutoffs) is some((next, runaway)) {
    if runaway is some(why) {
      first.leads_to(next) and first.runs_away(time, next.events, why, cutoffs)
    } else {
      first.passes(next, time, cutoffs)
    }
  }

  cutoffs_change_no_event(from, cutoffs)
}

proof fn cutoffs_change_no_event(from: Trajectory, cutoffs: Cutoffs) {
  require from.is_within(cutoffs)
  claim if stepped(from, cutoffs) is some((next, none)) {
    identical(stepped(from, no_cutoffs), some((next, none)))
  }
}
