// What the caller's own callback sees. Nothing calls this file, which is here for its claims.

part of kinetics

data Sample { time: F64, counts: List<Size> }

// The claims of `simulate` are about `report`, and wouldn't notice a call that went round it or an
// answer that it dropped. These are about a real callback. It notes what it's given and stops the
// run at its call number `stop_at`, which is all that any callback can do to a run.
fn record_samples(
  model: Model,
  seed: u64,
  times: [F64],
  cutoffs: Cutoffs,
  stop_at: Size,
  edit seen: List<Sample>,
) -> Outcome fails BadRun {
  require seen.is_empty()

  spec first = Trajectory(model.network, model.start, seed)

  // It's called with each moment in turn, and the counts that the history has then.
  claim seen.size <= times.size
  claim every at, sample in seen {
    sample.time == times[at]
      and advanced(first, sample.time, cutoffs) is some((straight, none))
      and sample.counts == straight.counts
  }

  // A stop ends the run at once, and nothing else is called a stop.
  claim seen.size <= stop_at + 1
  claim if succeeds { (result.ending is :stopped) == (seen.size == stop_at + 1) }

  // No moment is left out unless the ending says so, and a refused run never calls back.
  claim if succeeds and result.ending is :finished | :died_out { seen.size == times.size }
  claim if succeeds and result.ending is :ran_away(why) {
    seen.size < times.size and first.runs_away(times[seen.size], result.events, why, cutoffs)
  }

  claim if fails { seen.is_empty() }

  // If the callback returns, so does the run.
  claim terminates

  model.simulate(seed, times, cutoffs, (time, counts) => {
    invariant every at, sample in seen {
      at < times.size
        and sample.time == times[at]
        and advanced(first, sample.time, cutoffs) is some((straight, none))
        and sample.counts == straight.counts
    }

    seen.push(Sample { time, counts })
    if seen.size > stop_at { :stop } else { :proceed }
  })
}

// A callback of a run with watches gets just what `report` and `report_change` are given, which is
// what the claims of `simulate_watching` are about, and its answer is passed on.
fn pass_on(
  occasion: Occasion,
  counts: [Size],
  answer: Control,
  edit seen: List<(Occasion, List<Size>)>,
) -> Control {
  require seen.is_empty()
  claim result == answer
  claim seen.size == 1 and identical(seen[0].0, occasion) and seen[0].1 == counts

  match occasion {
    :sample(time) => report(time, counts, (given, with_counts) => {
      seen.push((given, copy with_counts))
      answer
    })
    :change(change) => report_change(change, counts, (given, with_counts) => {
      seen.push((given, copy with_counts))
      answer
    })
  }
}

// A stop at a call of either kind ends the run at once, and if the callback returns, so does the
// run.
fn count_calls(
  model: Model,
  seed: u64,
  times: [F64],
  cutoffs: Cutoffs,
  watches: [Watch],
  stop_at: Size,
  edit seen: List<Occasion>,
) -> WatchedOutcome fails BadRun | BadWatch {
  require seen.is_empty()
  claim seen.size <= stop_at + 1
  claim if succeeds {
    (result.outcome.ending is :stopped) == (seen.size == stop_at + 1)
  }

  claim terminates

  model.simulate_watching(seed, times, cutoffs, watches, (occasion, _) => {
    invariant seen.size <= stop_at

    seen.push(occasion)
    if seen.size > stop_at { :stop } else { :proceed }
  })
}

// The same goes for a run with doses.
fn count_dosed_calls(
  model: Model,
  seed: u64,
  times: [F64],
  cutoffs: Cutoffs,
  watches: [Watch],
  doses: [Dose],
  stop_at: Size,
  edit seen: List<Occasion>,
) -> WatchedOutcome fails BadRun | BadWatch | BadDose {
  require seen.is_empty()
  claim seen.size <= stop_at + 1
  claim if succeeds {
    (result.outcome.ending is :stopped) == (seen.size == stop_at + 1)
  }

  claim terminates

  model.simulate_dosing(seed, times, cutoffs, watches, doses, (occasion, _) => {
    invariant seen.size <= stop_at

    seen.push(occasion)
    if seen.size > stop_at { :stop } else { :proceed }
  })
}
