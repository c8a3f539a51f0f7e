import ./rule { Reaction }

// There are few species and few molecules, so that reactions often compete and often run dry. Rates
// are whole numbers, so that sums of propensities hardly depend on the order they're added in.
type Few = Int where 0 <= it <= 3
type Side = List<Few> where it.size <= 3
data Row { reactants: Side, products: Side, rate: Few }

fn reaction_of(row: Row) -> Reaction {
  Reaction {
    reactants: row.reactants.map(species => Size(species)),
    products: row.products.map(species => Size(species)),
    rate: F64(row.rate),
  }
}

// Counts the ways to pick the reactants one by one, and divides out the orders of those alike.
fn plain_propensity(row: Row, counts: [Int]) -> F64 {
  var ways = 1, orders = 1
  for at, species in row.reactants {
    picked = row.reactants[..at].count(other => other == species)
    ways *= max(counts[species] - picked, 0)
    orders *= picked + 1
  }

  F64(row.rate * ways / orders)
}

data Event { time: F64, counts: List<Int> }

// The method as a textbook gives it, with nothing kept from one event to the next.
fn plain_history(rows: [Row], start: [Few], seed: u64, length: Int) -> List<Event> {
  var rng = random.new(seed), time = 0.0, counts = start.map(count => Int(count))
  var history = List<Event>()
  for _ in 0..length {
    var total = 0.0
    for row in rows { total += plain_propensity(row, counts) }
    if total == 0.0 { break }

    time += -(1.0 - rng.float()).ln() / total
    point = rng.float() * total
    var chosen = 0, passed = plain_propensity(rows[0], counts)
    while passed <= point {
      chosen += 1
      passed += plain_propensity(rows[chosen], counts)
    }

    for species in rows[chosen].reactants { counts[species] -= 1 }
    for species in rows[chosen].products { counts[species] += 1 }
    history.push(Event { time, counts })
  }

  history
}

const generous = Cutoffs { max_count: 1000, max_events: 1000 }

test "each event is the one that the textbook method gives" (
  rows: List<Row>,
  start: [Few; 4],
  seed: u64,
) {
  network = Network(rows.map(reaction_of), 4)
  var trajectory = Trajectory(network, start.map(count => Size(count)), seed)
  history = plain_history(rows, start, seed, 60)
  for event in history {
    expect not trajectory.has_died_out()
    expect trajectory.step(generous) is none
    expect trajectory.counts.map(count => Int(count)) == event.counts
    expect trajectory.last_event.time.is_near(event.time, 1e-12 * event.time)
  }

  if history.size < 60 { expect trajectory.has_died_out() }
}

test "an event counts from its own moment on" {
  network = Network([Reaction { reactants: [0], products: [], rate: 1.0 }], 1)
  var trajectory = Trajectory(network, [1], 7)
  due = trajectory.next_event.time
  expect trajectory.advance_to(due.nextafter(0.0), generous) is none and trajectory.counts == [1]
  expect trajectory.advance_to(due, generous) is none and trajectory.counts == [0]
}
