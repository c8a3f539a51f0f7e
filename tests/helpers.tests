// What the tests share: short ways to write a run's input and answers, and a run that keeps its
// calls.

import kinetics {
  Change, Control, Cutoffs, Dose, Model, Occasion, Reaction, Side, Species, Tally, Term, Watch,
  WatchedOutcome,
}

pub type Call = (Occasion, List<Size>)
pub data Recording { calls: List<Call>, ended: WatchedOutcome }

pub const usual_cutoffs = Cutoffs { max_count: 1000, max_events: 1_000_000 }

// For the tests that need more than 1,000 molecules.
pub const generous = Cutoffs { ..usual_cutoffs, max_count: 1_000_000 }

pub fn reaction(reactants: List<Species>, products: List<Species>, rate: F64) -> Reaction {
  Reaction { reactants, products, rate }
}

// Its events are at 0.5780, 1.4315 and 5.4136.
pub fn pairing() -> Model { Model([reaction([0, 0], [1], 0.1)], [7, 0]) }
pub const moments = [0.0, 1.0, 100.0]

// Doses of species 0 and 1, by their names in `pairing`.
pub fn singles(amount: Int, time: F64) -> Dose { Dose { time, species: 0, amount } }
pub fn pairs(amount: Int, time: F64) -> Dose { Dose { time, species: 1, amount } }

pub fn sample(time: F64, counts: List<Size>) -> Call { (:sample(time), counts) }

pub fn change(time: F64, watch: Size, left: Side, entered: Side, counts: List<Size>) -> Call {
  (:change(Change { time, watch, left, entered }), counts)
}

pub fn tally(
  side: Side,
  flips: Size,
  low: F64 = 0.0,
  high: F64 = 0.0,
  undecided: F64 = 0.0,
) -> Tally {
  Tally { side, flips, time_low: low, time_high: high, time_undecided: undecided }
}

pub fn rounded(time: F64) -> F64 { (time * 1e4).round() / 1e4 }

pub fn watching(terms: [(Species, Int)], low: Int, high: Int) -> Watch {
  Watch { terms: terms.map(((species, weight)) => Term { species, weight }), low, high }
}

// Runs the model in each of the three ways that can take this input, and expects them to agree.
// `stop_after` counts the calls of both kinds.
pub fn record(
  model: Model,
  times: [F64],
  watches: [Watch] = [],
  doses: [Dose] = [],
  cutoffs: Cutoffs = usual_cutoffs,
  seed: u64 = 1,
  stop_after: Int? = none,
) -> Recording {
  var calls = List<Call>()
  ended = model.simulate_dosing(seed, times, cutoffs, watches, doses, (occasion, counts) => {
    keep(edit calls, occasion, counts, stop_after)
  })

  if doses.is_empty() {
    var again = List<Call>()
    undosed = model.simulate_watching(seed, times, cutoffs, watches, (occasion, counts) => {
      keep(edit again, occasion, counts, stop_after)
    })

    expect again == calls and undosed == ended
  }

  if doses.is_empty() and watches.is_empty() {
    var again = List<Call>()
    unwatched = model.simulate(seed, times, cutoffs, (time, counts) => {
      keep(edit again, :sample(time), counts, stop_after)
    })

    expect again == calls and unwatched == ended.outcome
  }

  Recording { calls, ended }
}

fn keep(edit calls: List<Call>, occasion: Occasion, counts: [Size], stop_after: Int?) -> Control {
  calls.push((occasion, copy counts))
  if stop_after == calls.size { :stop } else { :proceed }
}

pub fn Recording.samples(self) -> List<(F64, List<Size>)> {
  @calls.filter_map(call => if call.0 is :sample(time) { (time, call.1) } else { none })
}

pub fn Recording.changes(self) -> List<Change> {
  @calls.filter_map(call => if call.0 is :change(change) { change } else { none })
}
