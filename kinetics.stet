// Plays out chemical reactions one random event at a time.
//
// This file is the interface. refusals.stet says why input can be refused, and promises.stet spells
// out what the claims on the three ways to run mean.

pub module

part refusals, event_loop, refusals_spec, promises, callback

must not panic

import ./engine/dose
import ./engine/instant { Instant }
import ./engine/limits { most_molecules, most_steps }
import ./engine/network { Network }
import ./engine/rule
import ./engine/trajectory {
  Trajectory, advanced, pausing_changes_nothing, stepping_follows_the_history,
}
import ./engine/watch
import ./engine/watcher {
  Watcher, changes_by, end_of_watching, is_change, is_tally, watcher_is_ready, watcher_keeps_up,
  watcher_starts_right,
}

pub type Species = rule.Species
pub type Reaction = rule.Reaction
pub type Cutoffs = trajectory.Cutoffs
pub type Runaway = trajectory.Runaway
pub type Term = watch.Term
pub type Watch = watch.Watch
pub type Side = watch.Side
pub type Tally = watch.Tally
pub type Change = watcher.Change
pub type Dose = dose.Dose

// The highest that `max_count` or `max_events` can be, which is 2^56. Give it for "no limit".
export const highest_cutoff: Size = min(most_molecules, most_steps)

// Why a run with watches is calling back.
pub type Occasion =
  // It has reached this moment, and the counts are that moment's.
  | sample(F64)
  // A watch has changed sides, and the counts are those just after the event or dose that did it.
  | change(Change)

// What the callback wants the run to do next.
pub type Control = proceed | stop

// How a run ended.
pub type Ending =
  // Every moment was reported, and reactions could still fire.
  | finished
  // Every moment was reported, and by the last one no reaction could ever fire again.
  | died_out
  // The callback stopped the run.
  | stopped
  // The run was given up, and the moments that it didn't reach weren't reported.
  | ran_away(Runaway)

// Where a run had got to when it ended.
pub data Outcome {
  ending: Ending,
  counts: List<Size>,
  // How many events fired.
  events: Size,
  // When the last of them fired, or 0 if none did.
  last_event_time: F64,
  // There's one exactly if no reaction can fire at `counts`, whatever the ending. It's the time of
  // the last event or dose that took the system from able to fire to unable, or 0 if it never was
  // able. An event's time is rounded up.
  time_of_death: F64?,
}

// Where a run with watches had got to, and what they saw on the way.
pub data WatchedOutcome {
  outcome: Outcome,
  // The latest of the last event, the last dose given and the last moment reported, or 0 with none.
  time_watched: F64,
  // One for each watch. They count all the changes of the last event or dose, even if a stop cut
  // their reports short.
  tallies: List<Tally>,
}

// A table of reactions and the counts to start from. A run doesn't change it, so one model can
// serve many runs, on many threads.
pub type Model { network: Network, start: List<Size> }
  claim @start.size == @network.readers.size

// `counts` has the starting count of each species.
export fn Model.new(reactions: [Reaction], counts: [Size]) -> Model fails BadModel {
  claim succeeds == every reaction in reactions { reaction.is_valid(counts.size) }
  claim if fails problem { problem.is_true_of(reactions, counts.size) }
  claim if succeeds {
    result.start == counts
      and result.network.rules.size == reactions.size
      and every index, rule in result.network.rules { identical(rule.reaction, reactions[index]) }
  }

  check_reactions(reactions, counts.size)
  Model { network: Network(reactions, counts.size), start: counts }
}

// Plays out the history that belongs to `seed`, from time 0 to the last of `times`, and calls
// `observe` with each of those times and the counts at that moment. The times have to be in order.
//
// A system that dies out is still reported at every moment, so averages over many runs stay fair.
export fn Model.simulate(
  self,
  seed: u64,
  times: [F64],
  cutoffs: Cutoffs,
  observe: fn(F64, [Size]) -> Control,
) -> Outcome fails BadRun {
  spec first = Trajectory(@network, @start, seed)
  spec request = Request { first, times, cutoffs, watches: [] }
  claim before report(time, counts, _) { request.is_next_sample(time, counts) }
  claim report_change never called
  claim if succeeds { request.ends_with(result) }

  claim succeeds == is_sound_run(times, @start, cutoffs)
  claim if fails problem {
    problem.is_true_of(times, @start, cutoffs) and never_called_back()
  }

  check_run(times, @start, cutoffs)
  watched = @play(seed, times, cutoffs, [], [], (occasion, counts) => match occasion {
    :sample(time) => observe(time, counts)
    :change(_) => :proceed
  })

  watched.outcome
}

// Runs as `simulate` does, and also calls `observe` each time that one of `watches` changes sides.
// A change comes before any sample that includes its event, and one event's changes come in the
// order of `watches`. If the run is stopped at a change, no further event fires.
export fn Model.simulate_watching(
  self,
  seed: u64,
  times: [F64],
  cutoffs: Cutoffs,
  watches: [Watch],
  observe: fn(Occasion, [Size]) -> Control,
) -> WatchedOutcome fails BadRun | BadWatch {
  spec first = Trajectory(@network, @start, seed)
  spec request = Request { first, times, cutoffs, watches }
  claim before report(time, counts, _) { request.is_next_sample(time, counts) }
  claim before report_change(change, counts, _) { request.is_next_change(change, counts) }
  claim if watches.is_empty() { report_change never called }
  claim if succeeds { request.ends_with(result.outcome) }
  claim if succeeds { request.has_watched(result) }

  // A claim says nothing if a call in it doesn't return, so this rules that out for `first`.
  claim if succeeds { Trajectory(@network, @start, seed) returns _ }

  // The run's own faults are looked for first.
  spec is_run = is_sound_run(times, @start, cutoffs)
  claim succeeds == (is_run and are_watches(watches, @start.size, cutoffs.max_count))
  claim if fails BadRun(problem) { not is_run and problem.is_true_of(times, @start, cutoffs) }
  claim if fails BadWatch(problem) {
    is_run and problem.is_first_in(watches, @start.size, cutoffs.max_count)
  }

  claim if fails { never_called_back() }

  check_run(times, @start, cutoffs)
  check_watches(watches, @start.size, cutoffs.max_count)
  @play(seed, times, cutoffs, watches, [], observe)
}

// Runs as `simulate_watching` does, with or without watches, and also gives each of `doses` at its
// time. They have to be in order, and those after the last of `times` aren't given. A dose comes
// after any event at or before its time, and before a sample at that time.
export fn Model.simulate_dosing(
  self,
  seed: u64,
  times: [F64],
  cutoffs: Cutoffs,
  watches: [Watch],
  doses: [Dose],
  observe: fn(Occasion, [Size]) -> Control,
) -> WatchedOutcome fails BadRun | BadWatch | BadDose {
  spec first = Trajectory(@network, @start, seed, doses)
  spec request = Request { first, times, cutoffs, watches }
  claim before report(time, counts, _) { request.is_next_sample(time, counts) }
  claim before report_change(change, counts, _) { request.is_next_change(change, counts) }
  claim if watches.is_empty() { report_change never called }
  claim if succeeds { request.ends_with(result.outcome) }
  claim if succeeds { request.has_watched(result) }

  // A claim says nothing if a call in it doesn't return, so this rules that out for `first`.
  claim if succeeds { Trajectory(@network, @start, seed, doses) returns _ }

  // The run's own faults are looked for first, and then the watches'.
  spec is_run = is_sound_run(times, @start, cutoffs)
  spec can_watch = are_watches(watches, @start.size, cutoffs.max_count)
  claim succeeds == (is_run and can_watch and are_doses(doses, @start.size))
  claim if fails BadRun(problem) { not is_run and problem.is_true_of(times, @start, cutoffs) }
  claim if fails BadWatch(problem) {
    is_run and problem.is_first_in(watches, @start.size, cutoffs.max_count)
  }

  claim if fails BadDose(problem) {
    is_run and can_watch and problem.is_first_in(doses, @start.size)
  }

  claim if fails { never_called_back() }

  check_run(times, @start, cutoffs)
  check_watches(watches, @start.size, cutoffs.max_count)
  check_doses(doses, @start.size)
  @play(seed, times, cutoffs, watches, doses, observe)
}
