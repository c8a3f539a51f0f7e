// Runs a model with watches or doses, and keeps all that it's told.

import kinetics {
  Change, Cutoffs, Dose, Model, Occasion, Reaction, Side, Species, Tally, Term, Watch,
  WatchedOutcome,
}

pub type Call = (Occasion, List<Size>)
pub data Recording { calls: List<Call>, ended: WatchedOutcome }

pub const usual_cutoffs = Cutoffs { max_count: 1000, max_events: 1_000_000 }

pub fn reaction(reactants: List<Species>, products: List<Species>, rate: F64) -> Reaction {
  Reaction { reactants, products, rate }
}

// Its events are at 0.5780, 1.4315 and 5.4136.
pub fn pairing() -> Model { Model([reaction([0, 0], [1], 0.1)], [7, 0]) }
pub const moments = [0.0, 1.0, 100.0]

pub fn sample(time: F64, counts: List<Size>) -> Call { (:sample(time), counts) }

pub fn change(time: F64, watch: Size, left: Side, entered: Side, counts: List<Size>) -> Call {
  (:change(Change { time, watch, left, entered }), counts)
}

pub fn tally(
  side: Side,
  flips: Size,
  low: F64 = 0.0,
  high: F64 = 0.0,
  undecided: F64 = 0.0,
) -> Tally {
  Tally { side, flips, time_low: low, time_high: high, time_undecided: undecided }
}

pub fn rounded(time: F64) -> F64 { (time * 1e4).round() / 1e4 }

pub fn watching(terms: [(Species, Int)], low: Int, high: Int) -> Watch {
  Watch { terms: terms.map(((species, weight)) => Term { species, weight }), low, high }
}

// `stop_after` counts the calls of both kinds.
pub fn record(
  model: Model,
  times: [F64],
  watches: [Watch],
  cutoffs: Cutoffs = usual_cutoffs,
  seed: u64 = 1,
  stop_after: Int? = none,
) -> Recording {
  var calls = List<Call>()
  ended = model.simulate_watching(seed, times, cutoffs, watches, (occasion, counts) => {
    calls.push((occasion, copy counts))
    if stop_after == calls.size { :stop } else { :proceed }
  })

  Recording { calls, ended }
}

pub fn record_dosed(
  model: Model,
  times: [F64],
  watches: [Watch],
  doses: [Dose],
  cutoffs: Cutoffs = usual_cutoffs,
  seed: u64 = 1,
  stop_after: Int? = none,
) -> Recording {
  var calls = List<Call>()
  ended = model.simulate_dosing(seed, times, cutoffs, watches, doses, (occasion, counts) => {
    calls.push((occasion, copy counts))
    if stop_after == calls.size { :stop } else { :proceed }
  })

  Recording { calls, ended }
}

pub fn Recording.changes(self) -> List<Change> {
  @calls.filter_map(call => if call.0 is :change(change) { change } else { none })
}
