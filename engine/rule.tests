import big

fn propensity_of(reactants: List<Species>, rate: F64, counts: List<Size>) -> F64 {
  Rule(Reaction { reactants, products: [], rate }).propensity(counts)
}

test "a propensity is the rate times the number of sets of reactants" {
  expect propensity_of([], 3.0, [0]) == 3.0
  expect propensity_of([0], 3.0, [5]) == 15.0
  expect propensity_of([0], 3.0, [0]) == 0.0
  expect propensity_of([0], 0.0, [5]) == 0.0
  expect propensity_of([0, 1], 3.0, [5, 2]) == 30.0
  expect propensity_of([0, 1], 3.0, [5, 0]) == 0.0
  expect propensity_of([0, 0], 3.0, [5]) == 30.0
  expect propensity_of([0, 0, 0], 1.0, [6]) == 20.0
  expect propensity_of([0, 1, 0], 1.0, [4, 7]) == 42.0
}

type Kind = Int where 0 <= it < 3
type Reactants = List<Kind> where it.size <= 9

// Counts the sets of reactants in whole numbers, with no rounding.
fn exact_sets(reactants: [Species], counts: [Size]) -> big.Integer {
  var ways = big.Integer.from_int(1), orders = big.Integer.from_int(1)
  for at, species in reactants {
    picked = reactants[..at].count(other => other == species)
    ways = ways.mul_int(max(counts[species] - picked, 0))
    orders = orders.mul_int(picked + 1)
  }

  (ways.div_rem_floor(orders) else panic("there's always an order")).quotient
}

test "a propensity is right to 14 digits, from a few molecules up to the most there can be" (
  kinds: Reactants,
  most: [Size; 3],
) {
  rate = each(1e-200, 0.3, 1e100)
  reactants = kinds.map(kind => Size(kind))
  for halvings in 0..=56 {
    counts = most.map(count => Size(((1 << 56) - count) >> halvings))
    exact = rate * (exact_sets(reactants, counts).to_float() else panic("it's below 2^504"))
    expect propensity_of(reactants, rate, counts).is_near(exact, 1e-14 * exact)
  }
}

test "a lone molecule can't pair with itself" {
  expect propensity_of([0, 0], 3.0, [1]) == 0.0
  expect propensity_of([0, 0], 3.0, [2]) == 3.0
}

test "a propensity overflows only if its true value does" {
  // 2,000 choose 1,000 is 2.048e600.
  expect propensity_of(List.filled(1000, 0), 1e-300, [2000]).is_near(2.048e300, 1e297)
  expect propensity_of(List.filled(1000, 0), 1.0, [2000]) == F64.infinity()
  expect propensity_of([0, 1], F64.max_value(), [9, 0]) == 0.0
}

fn counts_after(reactants: List<Species>, products: List<Species>) -> List<Size> {
  var counts: List<Size> = [5, 5]
  Rule(Reaction { reactants, products, rate: 1.0 }).fire(edit counts)
  counts
}

test counts_after {
  [], []         => [5, 5]
  [], [1, 1, 1]  => [5, 8]
  [0, 0], [1]    => [3, 6]
  [0], [0, 1]    => [5, 6]
  [0, 1], [1, 1] => [4, 6]
}

test "a catalyst is needed, though it isn't used up" {
  rule = Rule(Reaction { reactants: [0], products: [0, 1], rate: 1.0 })
  expect rule.propensity([0, 9]) == 0.0
  expect rule.changes.keys() == [1]
}

test "a count may reach its limit, but not pass it" {
  rule = Rule(Reaction { reactants: [1], products: [1, 1, 1], rate: 1.0 })
  expect rule.overgrown_species([10, 8], 10) is none
  expect rule.overgrown_species([10, 9], 10) == 1
}
