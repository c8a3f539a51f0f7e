// What a run promises, whichever of the three ways starts it. A run that takes no watches or no
// doses makes the same promises, with an empty list of them. Only claims use this file.

part of kinetics

// What was asked of a run. `first` is the start of the history that belongs to its seed and doses.
spec data Request { first: Trajectory, times: [F64], cutoffs: Cutoffs, watches: [Watch] }

// This is the sample that has to come next, after the calls so far.
spec fn Request.is_next_sample(self, time: F64, counts: [Size]) -> Bool {
  // The callback gets the moments in order, and isn't called again once it has said to stop.
  is_in_turn =
    report.calls.size < @times.size and time == @times[report.calls.size] and not was_stopped()

  // A moment shows the one history, with every step up to that moment and none after it. It comes
  // after the changes of all those steps, and before any other.
  shows_the_history = any steps in 0..=@cutoffs.max_events + @first.doses.size {
    @first.shows(time, steps, counts)
      and report_change.calls.size == changes_by(@first, @watches, steps)
  }

  // Its counts are those of a run that went straight there, whatever else was sampled.
  is_undisturbed =
    advanced(@first, time, @cutoffs) is some((straight, none)) and counts == straight.counts

  // Nothing happens in no time, so time 0 has the starting counts.
  is_in_turn and shows_the_history and is_undisturbed and (time > 0.0 or counts == @first.counts)
}

// The nth change that's reported is the history's nth, so none is made up, repeated, skipped or out
// of order. It's no later than the next moment, and doesn't come after a stop.
spec fn Request.is_next_change(self, change: Change, counts: [Size]) -> Bool {
  is_nth_change(change, counts, report_change.calls.size, @first, @watches)
    and report.calls.size < @times.size
    and change.time <= @times[report.calls.size]
    and not was_stopped()
}

// The history has `n` changes before this one, and these are the counts just after its step.
spec fn is_nth_change(
  change: Change,
  counts: [Size],
  n: Int,
  first: Trajectory,
  watches: [Watch],
) -> Bool {
  opaque

  any step in 1..=most_steps {
    is_change(change, first, watches, step, n)
      and first.after(step) is some(there)
      and counts == there.counts
  }
}

// All that's promised of an outcome.
spec fn Request.ends_with(self, ended: Outcome) -> Bool {
  @is_in_the_history(ended, steps_taken())
    and @goes_as_far_as_reported(ended, steps_taken())
    and @has_true_ending(ended)
    and @keeps_to_cutoffs(ended, steps_taken())
}

// The outcome is where the history is after these steps. Whatever the ending, a dead system has the
// time of death that the history gives it.
spec fn Request.is_in_the_history(self, ended: Outcome, steps: Int) -> Bool {
  @first.after(steps) is some(end)
    and ended.counts == end.counts
    and ended.events == end.events
    and 0 <= steps - ended.events <= @first.doses.size
    and identical(ended.last_event_time, end.last_event.time)
    and (ended.time_of_death is not none) == @first.network.is_dead(ended.counts)
    and identical(ended.time_of_death, @first.death_by(steps))
}

// The steps reach just to the last moment that was reported, unless the run was given up or stopped
// before the next. No run is given up before time 0.
spec fn Request.goes_as_far_as_reported(self, ended: Outcome, steps: Int) -> Bool {
  reported = report.calls.size
  if ended.ending is :ran_away(why) {
    reported < @times.size
      and @times[reported] > 0.0
      and @first.runs_away(@times[reported], steps, why, @cutoffs)
  } else if report_change returned :stop {
    reported < @times.size and @first.has_steps_by(steps, @times[reported])
  } else if reported == 0 {
    steps == 0
  } else {
    reported <= @times.size
      and @first.shows(@times[reported - 1], steps, ended.counts)
      and last report(_, counts, _) returned _
      and counts == ended.counts
  }
}

// It's `stopped` exactly if the callback said so. The two ordinary endings come after every moment,
// and go by the final counts.
spec fn Request.has_true_ending(self, ended: Outcome) -> Bool {
  (ended.ending is :stopped) == was_stopped()
    and if ended.ending is :finished | :died_out {
      report.calls.size == @times.size
        and (ended.ending is :died_out) == @first.network.is_dead(ended.counts)
    }
}

// No cutoff is passed, and one is only blamed if it has been reached.
spec fn Request.keeps_to_cutoffs(self, ended: Outcome, steps: Int) -> Bool {
  ended.events <= @cutoffs.max_events
    and ended.counts.all(count => count <= @cutoffs.max_count)
    and match ended.ending {
      :ran_away(:too_many_molecules(species)) => @may_overgrow(species, ended.counts)
      :ran_away(:too_many_events) => @has_no_event_left(ended, steps)
      else => true
    }
}

// A dose, or a reaction that can fire, would take this species above `max_count`.
spec fn Request.may_overgrow(self, species: Species, counts: [Size]) -> Bool {
  (any dose in @first.doses { dose.overgrows(species, counts, @cutoffs.max_count) })
    or any rule in @first.network.rules {
      rule.reaction.can_fire(counts)
        and rule.reaction.overgrows(species, counts, @cutoffs.max_count)
    }
}

// `max_events` have fired in a system that could go on, or doses helped to use up all the steps.
spec fn Request.has_no_event_left(self, ended: Outcome, steps: Int) -> Bool {
  (ended.events == @cutoffs.max_events and not @first.network.is_dead(ended.counts))
    or (not @first.doses.is_empty() and steps == most_steps)
}

// All that's promised of the watches when a run has ended.
spec fn Request.has_watched(self, ended: WatchedOutcome) -> Bool {
  @reported_every_change(steps_taken())
    and @has_tallies(ended.tallies, steps_taken())
    and @has_time_watched(ended, steps_taken())
}

// Every change is reported, unless the run is stopped at one. Then that one's step is the last.
spec fn Request.reported_every_change(self, steps: Int) -> Bool {
  all_changes = changes_by(@first, @watches, steps)
  if report_change returned :stop {
    changes_by(@first, @watches, steps - 1) < report_change.calls.size <= all_changes
  } else {
    report_change.calls.size == all_changes
  }
}

// The sides, flips and times are the history's, by its true times, up to the end of watching.
spec fn Request.has_tallies(self, tallies: [Tally], steps: Int) -> Bool {
  end = end_of_watching(@first, steps, @last_moment())
  tallies.size == @watches.size
    and every position, tally in tallies { is_tally(tally, @first, @watches[position], steps, end) }
}

// The time watched is the latest of the last event, the last moment and the last dose given.
spec fn Request.has_time_watched(self, ended: WatchedOutcome, steps: Int) -> Bool {
  given = steps - ended.outcome.events
  last_dose_time = @first.doses.get(given - 1)?.time else 0.0
  identical(
    ended.time_watched,
    max(ended.outcome.last_event_time, max(last_dose_time, @last_moment())),
  )
}

// The last moment that has been reported, or 0 if none has.
spec fn Request.last_moment(self) -> F64 { @times.get(report.calls.size - 1) else 0.0 }

spec fn was_stopped() -> Bool { report returned :stop or report_change returned :stop }

spec fn never_called_back() -> Bool { report never called and report_change never called }

// How many events and doses a run had when it ended. Its outcome only counts the events.
spec fn steps_taken() -> Int {
  if last outcome(run, _, _, _) returned _ { run.steps() } else { 0 }
}
