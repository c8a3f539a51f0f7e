// Simple models, against answers that were worked out by hand. The seeds are fixed, so these tests
// always give the same result.

import kinetics { Cutoffs, Dose, Model, Outcome }

import ./helpers { generous, reaction }

const runs = 4000

fn outcomes_at(model: Model, time: F64) -> List<Outcome> {
  List.filled_by(runs, seed => model.simulate(u64(seed), [time], generous, (_, _) => :proceed))
}

// Each of these allows four standard errors, by the known distribution and not by the sample's.
fn has_mean(values: [F64], mean: F64, variance: F64) -> Bool {
  var total = 0.0
  for value in values { total += value }
  (total / F64(values.size)).is_near(mean, 4.0 * (variance / F64(values.size)).sqrt())
}

fn has_chance(outcomes: [Outcome], chance: F64, happened: fn(Outcome) -> Bool) -> Bool {
  has_mean(outcomes.map(outcome => F64(Int(happened(outcome)))), chance, chance * (1.0 - chance))
}

fn has_distribution(outcomes: [Outcome], chances: [F64]) -> Bool {
  for count, chance in chances {
    if not has_chance(outcomes, chance, outcome => outcome.counts[0] == count) { return false }
  }

  true
}

test "the survivors of decay are binomial" {
  outcomes = outcomes_at(Model([reaction([0], [], 0.5)], [3]), 2.0)
  p = (-1.0).exp()
  q = 1.0 - p
  expect has_distribution(outcomes, [q * q * q, 3.0 * p * q * q, 3.0 * p * p * q, p * p * p])
}

test "steady production with decay is Poisson" {
  outcomes = outcomes_at(Model([reaction([], [0], 4.0), reaction([0], [], 1.0)], [0]), 1.5)
  mean = 4.0 * (1.0 - (-1.5).exp())
  chances = List.filled_by(9, n => (-mean).exp() * mean.powi(n) / F64(n + 1).gamma())
  expect has_distribution(outcomes, chances)
  expect has_mean(outcomes.map(outcome => F64(outcome.counts[0])), mean, mean)
}

test "rival reactions win in proportion to their propensities, after an exponential wait" {
  // Only one can have the last molecule of species 0. Their propensities are 1, 2 x 3 and 0.5 x 6.
  rivals = [reaction([0], [3], 1.0), reaction([0, 1], [4], 2.0), reaction([2, 0, 2], [5], 0.5)]
  outcomes = outcomes_at(Model(rivals, [1, 3, 4, 0, 0, 0]), 1000.0)
  for (product, chance) in [(3, 0.1), (4, 0.6), (5, 0.3)] {
    expect has_chance(outcomes, chance, outcome => outcome.counts[product] == 1)
  }

  for time in [0.01, 0.1, 0.3] {
    expect has_chance(outcomes, (-10.0 * time).exp(), outcome => outcome.last_event_time > time)
  }

  // Which one wins says nothing about when.
  expect has_chance(outcomes, 0.6 * (-1.0).exp(), outcome => {
    outcome.counts[4] == 1 and outcome.last_event_time > 0.1
  })
}

test "rivals with very many molecules still win in proportion to their propensities" {
  // Their propensities are 2, 3 and 5, and only one event is allowed.
  rivals = [reaction([0], [3], 2e-15), reaction([0, 1], [4], 3e-24), reaction([2, 2], [5], 1e-23)]
  model = Model(rivals, [1_000_000_000_000_000, 1_000_000_000, 1_000_000_000_000, 0, 0, 0])
  one_event = Cutoffs { max_count: 1 << 56, max_events: 1 }
  outcomes =
    List.filled_by(runs, seed => model.simulate(u64(seed), [1e6], one_event, (_, _) => :proceed))
  for (product, chance) in [(3, 0.2), (4, 0.3), (5, 0.5)] {
    expect has_chance(outcomes, chance, outcome => outcome.counts[product] == 1)
  }

  expect has_mean(outcomes.map(outcome => outcome.last_event_time), 0.1, 0.01)
}

test "half of a large sample decays in a half-life" {
  survivors = Model([reaction([0], [], 1.0)], [400_000])
    .simulate(1, [(2.0).ln()], generous, (_, _) => :proceed).counts[0]
  expect has_mean([F64(survivors)], 200_000.0, 100_000.0)
}

test "pairing and splitting settle where they balance" {
  // Four molecules make 6 pairs and two make 1, so 4, 2 and 0 are free in the ratio 1 : 6 : 3.
  model = Model([reaction([0, 0], [1], 1.0), reaction([1], [0, 0], 1.0)], [4, 0])
  expect has_distribution(outcomes_at(model, 6.0), [0.3, 0.0, 0.6, 0.0, 0.1])
}

test "a lineage that divides twice as fast as it dies is lost half the time" {
  model = Model([reaction([0], [0, 0], 2.0), reaction([0], [], 1.0)], [1])
  cutoffs = Cutoffs { ..generous, max_count: 20 }
  outcomes =
    List.filled_by(runs, seed => model.simulate(u64(seed), [1e6], cutoffs, (_, _) => :proceed))
  expect outcomes.all(outcome => outcome.ending is :died_out | :ran_away(:too_many_molecules(0)))
  expect has_chance(outcomes, 0.5, outcome => outcome.ending is :died_out)
}

test "fast reactions keep their pace late in a long run" {
  // A slow trigger starts production so fast that most waits are too short for a float to add.
  model = Model([reaction([0], [1], 1e-9), reaction([1], [1, 2], 1e9)], [1, 0, 0])
  one_event = Cutoffs { ..generous, max_events: 1 }
  triggered = model.simulate(1, [1e12], one_event, (_, _) => :proceed).last_event_time
  expect triggered > 1e8

  later = triggered + 1e-4
  expected = (later - triggered) * 1e9
  made = model.simulate(1, [later], generous, (_, _) => :proceed).counts[2]
  expect has_mean([F64(made)], expected, expected)
}

test "a moment late in a long run shows nothing that's made after it" {
  // Some hundred thousand molecules are made between one float and the next.
  model = Model([reaction([0], [1], 1e-9), reaction([1], [1, 2], 1e12)], [1, 0, 0])
  one_event = Cutoffs { ..generous, max_events: 1 }
  triggered = model.simulate(1, [1e12], one_event, (_, _) => :proceed).last_event_time
  expect model.simulate(1, [triggered], generous, (_, _) => :proceed).counts == [0, 1, 0]

  later = triggered.nextafter(1e12)
  expected = (later - triggered) * 1e12
  made = model.simulate(1, [later], generous, (_, _) => :proceed).counts[2]
  expect has_mean([F64(made)], expected, expected)
}

fn dosed_outcomes_at(model: Model, time: F64, doses: [Dose]) -> List<Outcome> {
  List.filled_by(runs, seed => {
    model.simulate_dosing(u64(seed), [time], generous, [], doses, (_, _) => :proceed).outcome
  })
}

test "a dosed molecule decays from the time of its dose, whether or not any were left" {
  doses = [Dose { time: 1.0, species: 0, amount: 1 }]
  outcomes = dosed_outcomes_at(Model([reaction([0], [], 1.0)], [1]), 1.5, doses)
  (p, q) = ((-1.5).exp(), (-0.5).exp())
  expect has_distribution(outcomes, [(1.0 - p) * (1.0 - q), p + q - 2.0 * p * q, p * q])
}

test "production under many short pulses of an enzyme is Poisson" {
  // The enzyme is there for half of the time, and most pulses pass with no event.
  doses = List.filled_by(20, at => {
    Dose { time: F64(at + 1) / 10.0, species: 1, amount: if at % 2 == 0 { 3 } else { -100 } }
  })

  leak = each(0.0, 0.25)
  model = Model([reaction([1], [1, 0], 1.0), reaction([], [0], leak)], [0, 0])
  mean = 3.0 + 2.0 * leak
  chances = List.filled_by(9, n => (-mean).exp() * mean.powi(n) / F64(n + 1).gamma())
  expect has_distribution(dosed_outcomes_at(model, 2.0, doses), chances)
}
