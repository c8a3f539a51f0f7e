// Runs a model with watches, and keeps all that it's told.

import kinetics { Change, Cutoffs, Model, Occasion, Species, Term, Watch, WatchedOutcome }

pub type Call = (Occasion, List<Size>)
pub data Recording { calls: List<Call>, ended: WatchedOutcome }

pub const usual_cutoffs = Cutoffs { max_count: 1000, max_events: 1_000_000 }

pub fn watching(terms: [(Species, Int)], low: Int, high: Int) -> Watch {
  Watch { terms: terms.map(((species, weight)) => Term { species, weight }), low, high }
}

// `stop_after` counts the calls of both kinds.
pub fn record(
  model: Model,
  times: [F64],
  watches: [Watch],
  cutoffs: Cutoffs = usual_cutoffs,
  seed: u64 = 1,
  stop_after: Int? = none,
) -> Recording {
  var calls = List<Call>()
  ended = model.simulate_watching(seed, times, cutoffs, watches, (occasion, counts) => {
    calls.push((occasion, copy counts))
    if stop_after == calls.size { :stop } else { :proceed }
  })

  Recording { calls, ended }
}

pub fn Recording.changes(self) -> List<Change> {
  @calls.filter_map(call => if call.0 is :change(change) { change } else { none })
}
