import /tests/helpers { usual_cutoffs }

// There are few species and few molecules, so that reactions often compete and often run dry. Rates
// are whole numbers, so that sums of propensities hardly depend on the order they're added in.
type Few = Int where 0 <= it <= 3
type Side = List<Few> where it.size <= 3
data Row { reactants: Side, products: Side, rate: Few }

fn reaction_of(row: Row) -> Reaction {
  Reaction {
    reactants: row.reactants.map(species => Size(species)),
    products: row.products.map(species => Size(species)),
    rate: F64(row.rate),
  }
}

// Counts the ways to pick the reactants one by one, and divides out the orders of those alike.
fn plain_propensity(reaction: Reaction, counts: [Size]) -> F64 {
  var ways = 1.0, orders = 1.0
  for at, species in reaction.reactants {
    picked = reaction.reactants[..at].count(other => other == species)
    ways *= F64(max(counts[species] - picked, 0))
    orders *= F64(picked + 1)
  }

  reaction.rate * (ways / orders)
}

data Point { time: F64, counts: List<Size> }

// The method as a textbook gives it for rates that change with time. An event fires once the total
// rate, added up over the time since the last one, reaches a random threshold.
fn plain_history(
  reactions: [Reaction],
  start: [Size],
  seed: u64,
  length: Int,
  doses: [Dose],
) -> List<Point> {
  var rng = random.new(seed), time = 0.0, counts = copy start, given = 0
  var threshold = -(1.0 - rng.float()).ln(), reached = 0.0
  var history = List<Point>()
  for _ in 0..length {
    var total = 0.0
    for reaction in reactions { total += plain_propensity(reaction, counts) }

    if doses.get(given) is some(dose)
        and (total == 0.0 or reached + total * (dose.time - time) < threshold) {
      reached += total * (dose.time - time)
      time = dose.time
      counts[dose.species] = max(counts[dose.species] + dose.amount, 0)
      given += 1
      history.push(Point { time, counts })
      continue
    }

    if total == 0.0 { break }

    time += (threshold - reached) / total
    point = rng.float() * total
    var chosen = 0, passed = plain_propensity(reactions[0], counts)
    while passed <= point {
      chosen += 1
      passed += plain_propensity(reactions[chosen], counts)
    }

    for species in reactions[chosen].reactants { counts[species] -= 1 }
    for species in reactions[chosen].products { counts[species] += 1 }
    history.push(Point { time, counts })
    threshold = -(1.0 - rng.float()).ln()
    reached = 0.0
  }

  history
}

fn expect_textbook_history(
  reactions: [Reaction],
  start: [Size],
  seed: u64,
  length: Int,
  doses: [Dose] = [],
) {
  network = Network(reactions, start.size)
  var trajectory = Trajectory(network, start, seed, doses)
  history = plain_history(reactions, start, seed, length, doses)
  for point in history {
    expect not trajectory.has_died_out() or trajectory.given < doses.size
    expect trajectory.step(no_cutoffs) is none
    expect trajectory.counts == point.counts
    expect trajectory.last_step_instant().time.is_near(point.time, 1e-12 * point.time)
  }

  if history.size < length { expect trajectory.has_died_out() }
}

test "each event is the one that the textbook method gives" (
  rows: List<Row>,
  start: [Few; 4],
  seed: u64,
) {
  expect_textbook_history(rows.map(reaction_of), start.map(count => Size(count)), seed, 60)
}

test "with doses and washes, each step is still the textbook's" (
  rows: List<Row>,
  start: [Few; 4],
  seed: u64,
) {
  var rng = random.new(~seed)
  times = List.filled_by(20, _ => F64(1 + rng.below(12)) / 8.0).sorted()
  doses = times.map(time => Dose { time, species: rng.below(4), amount: rng.below(9) - 5 })
  expect_textbook_history(rows.map(reaction_of), start.map(count => Size(count)), seed, 60, doses)
}

// Makes up a table whose reactions are all about as likely when each species has `level` molecules,
// so that a wrong propensity for any of them shows.
fn balanced_table(size: Size, species: Size, level: Size, pace: F64, seed: u64) -> List<Reaction> {
  var rng = random.new(seed), reactions = List<Reaction>()
  for _ in 0..size {
    reactants = List.filled_by(rng.below(4), _ => Size(rng.below(species)))
    products = List.filled_by(rng.below(4), _ => Size(rng.below(species)))
    rate = pace * rng.float() / F64(level).powi(reactants.size)
    reactions.push(Reaction { reactants, products, rate })
  }

  reactions
}

test "it's the textbook's event with many molecules, and at any pace" (table: u64, seed: u64) {
  for level in [Size(100), 100_000, 1 << 33, 1 << 55] {
    for pace in [1e-200, 1.0, 1e200] {
      expect_textbook_history(balanced_table(8, 3, level, pace, table), [level; 3], seed, 20)
    }
  }
}

test "it's the textbook's event in a large table" {
  expect_textbook_history(balanced_table(3000, 300, 3, 1.0, 1), List.filled(300, 3), 2, 200)
}

test "it's the textbook's event all through a long run" {
  birth = Reaction { reactants: [], products: [0], rate: 30.0 }
  pairing = Reaction { reactants: [0, 0], products: [1], rate: 0.7 }
  decay = Reaction { reactants: [1], products: [], rate: 1.3 }
  expect_textbook_history([birth, pairing, decay], [0, 0], 3, 200_000)
}

fn Trajectory.advance_to(edit self, time: F64, cutoffs: Cutoffs) -> Runaway? {
  while @is_due(time) {
    if @step(cutoffs) is some(runaway) { return runaway }
  }

  none
}

test "an event counts from its own moment on" {
  network = Network([Reaction { reactants: [0], products: [], rate: 1.0 }], 1)
  var trajectory = Trajectory(network, [1], 7)
  due = trajectory.wait.end.time
  expect trajectory.advance_to(due.nextafter(0.0), usual_cutoffs) is none
    and trajectory.counts == [1]
  expect trajectory.advance_to(due, usual_cutoffs) is none and trajectory.counts == [0]
}

test "however late a moment is, it has the events before it and no others" (seed: u64) {
  // After a slow trigger, these paces give from far less than an event for each float to dozens.
  slow = each(1e-200, 1e-9, 1.0, 1e200)
  fast = slow * each(1e14, 1e16, 1e17)
  trigger = Reaction { reactants: [0], products: [1], rate: slow }
  network = Network([trigger, Reaction { reactants: [1], products: [1], rate: fast }], 2)
  var trajectory = Trajectory(network, [1, 0], seed)
  triggered = trajectory.wait.end.time

  // The model's time starts at the trigger, so it's small enough to add up plainly.
  var rng = random.new(seed), events = 0, due = 0.0, moment = triggered
  _ = rng.float()
  for _ in 0..8 {
    while due <= moment - triggered {
      events += 1
      _ = rng.float()
      due += -(1.0 - rng.float()).ln() / fast
    }

    expect trajectory.advance_to(moment, no_cutoffs) is none and trajectory.events == events
    moment = moment.nextafter(F64.infinity())
  }
}

const fading = Reaction { reactants: [0], products: [], rate: 1.0 }

test "a dose comes after an event at its own time, and before one that's any later" {
  network = Network([fading], 1)
  due = Trajectory(network, [1], 7).wait.end.time
  (time, events) = each((due, 1), (due.nextafter(0.0), 0))
  wash = [Dose { time, species: 0, amount: -1 }]
  var trajectory = Trajectory(network, [1], 7, wash)
  expect trajectory.advance_to(due, usual_cutoffs) is none
  expect trajectory.events == events and trajectory.last_step == :dose(0, events - 1)
}

test "a dose is no event and draws nothing, even if it kills or revives the system" (seed: u64) {
  network = Network([fading], 1)
  doses = [3, 2, 0, -9, 4].map(amount => Dose { time: 1.0, species: 0, amount })
  var trajectory = Trajectory(network, [0], seed, doses)
  before = drawn(trajectory.rng).0
  for count in [3, 5, 5, 0, 4] {
    expect trajectory.step(Cutoffs { ..usual_cutoffs, max_events: 0 }) is none
    expect trajectory.counts == [count] and trajectory.events == 0
    expect drawn(trajectory.rng).0 == before
  }
}

test "a system that's started by a dose waits as long as one that needed none" (seed: u64) {
  network = Network([fading], 1)
  doses = [Dose { time: 2.0, species: 0, amount: 3 }]
  var late = Trajectory(network, [0], seed, doses)
  expect late.advance_to(2.0, usual_cutoffs) is none
  expect late.wait.end.time.is_near(2.0 + Trajectory(network, [3], seed).wait.end.time, 1e-14)
}

test "no amount overflows a count" {
  network = Network([], 1)
  amounts = [Int.min_value(), 1 << 56, each(1, Int.max_value())]
  doses = amounts.map(amount => Dose { time: 1.0, species: 0, amount })
  var trajectory = Trajectory(network, [1 << 56], 1, doses)
  expect trajectory.advance_to(1.0, no_cutoffs) == :too_many_molecules(0)
  expect trajectory.given == 2 and trajectory.counts == [1 << 56]
}

test "events and doses together stop at the most flips that a tally can count" {
  network = Network([fading], 1)
  doses = [1.0, each(1.0, 1e9)].map(time => Dose { time, species: 0, amount: 1 })
  var trajectory = Trajectory(network, [0], 1, doses)
  trajectory.events = (1 << 56) - 1
  expect trajectory.advance_to(1e9, no_cutoffs) == :too_many_events
  expect trajectory.given == 1 and trajectory.counts == [1]
}
