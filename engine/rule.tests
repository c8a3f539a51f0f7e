fn propensity_of(reactants: List<Species>, rate: F64, counts: List<Size>) -> F64 {
  Rule(Reaction { reactants, products: [], rate }).propensity(counts)
}

test "a propensity is the rate times the number of sets of reactants" {
  expect propensity_of([], 3.0, [0]) == 3.0
  expect propensity_of([0], 3.0, [5]) == 15.0
  expect propensity_of([0], 3.0, [0]) == 0.0
  expect propensity_of([0], 0.0, [5]) == 0.0
  expect propensity_of([0, 1], 3.0, [5, 2]) == 30.0
  expect propensity_of([0, 1], 3.0, [5, 0]) == 0.0
  expect propensity_of([0, 0], 3.0, [5]) == 30.0
  expect propensity_of([0, 0, 0], 1.0, [6]) == 20.0
  expect propensity_of([0, 1, 0], 1.0, [4, 7]) == 42.0
}

test "a lone molecule can't pair with itself" {
  expect propensity_of([0, 0], 3.0, [1]) == 0.0
  expect propensity_of([0, 0], 3.0, [2]) == 3.0
}

test "a propensity overflows only if its true value does" {
  // 2,000 choose 1,000 is 2.048e600.
  expect propensity_of(List.filled(1000, 0), 1e-300, [2000]).is_near(2.048e300, 1e297)
  expect propensity_of(List.filled(1000, 0), 1.0, [2000]) == F64.infinity()
  expect propensity_of([0, 1], F64.max_value(), [9, 0]) == 0.0
}

fn counts_after(reactants: List<Species>, products: List<Species>) -> List<Size> {
  var counts: List<Size> = [5, 5]
  Rule(Reaction { reactants, products, rate: 1.0 }).fire(edit counts)
  counts
}

test counts_after {
  [], []         => [5, 5]
  [], [1, 1, 1]  => [5, 8]
  [0, 0], [1]    => [3, 6]
  [0], [0, 1]    => [5, 6]
  [0, 1], [1, 1] => [4, 6]
}

test "a catalyst is needed, though it isn't used up" {
  rule = Rule(Reaction { reactants: [0], products: [0, 1], rate: 1.0 })
  expect rule.propensity([0, 9]) == 0.0
  expect rule.changes.keys() == [1]
}

test "a count may reach its limit, but not pass it" {
  rule = Rule(Reaction { reactants: [1], products: [1, 1, 1], rate: 1.0 })
  expect rule.overgrown_species([10, 8], 10) is none
  expect rule.overgrown_species([10, 9], 10) == 1
}
