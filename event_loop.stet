// The loop behind all three ways to run, which takes the steps and calls back.

part of kinetics

// Plays out a run whose input has been checked.
//
// It's `simd` only to get a copy for newer processors, which runs small models some 4% faster.
simd fn Model.play(
  self,
  seed: u64,
  times: [F64],
  cutoffs: Cutoffs,
  watches: [Watch],
  doses: [Dose],
  observe: fn(Occasion, [Size]) -> Control,
) -> WatchedOutcome {
  proved require is_sound_run(times, @start, cutoffs)
  proved require are_watches(watches, @start.size, cutoffs.max_count)
  proved require are_doses(doses, @start.size)

  spec first = Trajectory(@network, @start, seed, doses)
  spec request = Request { first, times, cutoffs, watches }
  claim before report(time, counts, _) { request.is_next_sample(time, counts) }
  claim before report_change(change, counts, _) { request.is_next_change(change, counts) }
  claim if watches.is_empty() { report_change never called }
  claim request.ends_with(result.outcome)
  claim request.has_watched(result)

  // A claim says nothing if a call in it doesn't return, so this rules that out for `first`.
  claim Trajectory(@network, @start, seed, doses) returns _

  var run = Trajectory(@network, @start, seed, doses)
  var watcher = Watcher(watches, @start, cutoffs.max_count)
  var last_moment = 0.0
  proof watcher_starts_right(watcher, first)
  for at, time in times {
    invariant if at == 0 {
      identical(run, first)
    } else {
      identical(advanced(first, times[at - 1], cutoffs), some((run, none)))
    }

    invariant report.calls.size == at and not was_stopped()
    invariant identical(run.network, @network) and run.is_within(cutoffs)
    invariant identical(first.after(run.steps()), some(run))
    invariant identical(last_moment, if at == 0 { 0.0 } else { times[at - 1] })
    invariant is_up_to_date(watcher, watches, cutoffs, first, run.steps())
    invariant report_change.calls.size == changes_by(first, watches, run.steps())

    // The run is where the history was at the last moment, and that's what was reported.
    invariant if at > 0 {
      first.shows(times[at - 1], run.steps(), run.counts)
        and last report(_, counts, _) returned _
        and counts == run.counts
    }

    proof pausing_changes_nothing(first, times[max(at - 1, 0)], time, cutoffs)
    while run.is_due(time) {
      invariant first.passes(run, time, cutoffs) and identical(run.network, @network)
      invariant time > 0.0 or identical(run, first)
      invariant is_up_to_date(watcher, watches, cutoffs, first, run.steps())
      invariant report_change.calls.size == changes_by(first, watches, run.steps())
      invariant not was_stopped()
      decreases run.steps_left(cutoffs)

      proof stepping_follows_the_history(first, run, time, cutoffs)
      if run.step(cutoffs) is some(runaway) {
        return outcome(run, watcher, last_moment, :ran_away(runaway))
      }

      // Following a step takes time even if there's nothing to watch.
      if watches.is_empty() { continue }

      spec before = watcher
      proof watcher_is_ready(watcher, first, run.steps() - 1)
      watcher.follow(run)
      proof watcher_keeps_up(before, watcher, first, run.steps())
      for done, change in watcher.changes {
        invariant report_change.calls.size == changes_by(first, watches, run.steps() - 1) + done
        invariant not was_stopped()

        if report_change(change, run.counts, observe) is :stop {
          return outcome(run, watcher, last_moment, :stopped)
        }
      }
    }

    spec taken = run.steps()
    prove taken <= cutoffs.max_events + doses.size and first.shows(time, taken, run.counts)
    last_moment = time
    if report(time, run.counts, observe) is :stop {
      return outcome(run, watcher, last_moment, :stopped)
    }
  }

  outcome(run, watcher, last_moment, if run.has_died_out() { :died_out } else { :finished })
}

// Every callback goes through these two, since claims can count a function's calls but not a
// closure's.
fn report(time: F64, counts: [Size], observe: fn(Occasion, [Size]) -> Control) -> Control {
  observe(:sample(time), counts)
}

fn report_change(
  change: Change,
  counts: [Size],
  observe: fn(Occasion, [Size]) -> Control,
) -> Control {
  observe(:change(change), counts)
}

fn outcome(run: Trajectory, watcher: Watcher, last_moment: F64, ending: Ending) -> WatchedOutcome {
  proved require last_moment >= 0.0

  end = watched_until(run, last_moment)
  WatchedOutcome {
    outcome: Outcome {
      ending,
      counts: run.counts,
      events: run.events,
      last_event_time: run.last_event.time,
      time_of_death: run.time_of_death(),
    },
    time_watched: end.time,
    tallies: watcher.tallies(end),
  }
}

// The latest of the last dose, the last moment and the last event. The event loses a tie, since its
// time is rounded up.
fn watched_until(run: Trajectory, last_moment: F64) -> Instant {
  proved require last_moment >= 0.0

  spec set_time = max(run.last_dose().time, last_moment)
  claim identical(result.time, max(run.last_event.time, set_time))
  claim identical(
    result,
    if run.last_event.time <= set_time { Instant.at(set_time) } else { run.last_event },
  )

  run.last_dose().or_later(Instant.at(last_moment)).or_later(run.last_event)
}

spec fn is_up_to_date(
  watcher: Watcher,
  watches: [Watch],
  cutoffs: Cutoffs,
  first: Trajectory,
  steps: Int,
) -> Bool {
  identical(watcher.watches, watches)
    and watcher.max_count == cutoffs.max_count
    and (watches.is_empty() or watcher.is_after(first, steps))
}
