// What a propensity has to be. Only claims use this file.

part of rule

// The law of mass action, in floats: the rate, times the ways to choose each of the reactants.
pub spec fn Rule.mass_action(self, counts: [Size]) -> F64 {
  if not @reaction.can_fire(counts) { return 0.0 }
  times_all_ways(@reaction.rate, @needs.entry_list(), counts)
}

spec fn times_all_ways(rate: F64, needs: [MapEntry<Species, Int>], counts: [Size]) -> F64 {
  need = needs.last() else return rate
  earlier = times_all_ways(rate, needs[..needs.size - 1], counts)
  times_ways(earlier, counts.get(need.key) else 0, need.value)
}

spec fn times_ways(rate: F64, count: Size, needed: Int) -> F64 {
  if not (1 <= needed <= count) { return 0.0 }
  if needed == 1 { rate * F64(count) } else { times_factors(rate, count - needed, needed) }
}

// The ways to take some molecules and leave the rest are (1 + left / 1) ... (1 + left / taken).
spec fn times_factors(rate: F64, left: Size, taken: Size) -> F64 {
  if taken == 0 { return rate }
  times_factors(rate, left, taken - 1) * (1.0 + F64(left) / F64(taken))
}

pub proof fn only_reactants_matter(rule: Rule, before: [Size], after: [Size]) {
  require before.size == after.size
  require every species in 0..before.size {
    if rule.needs.has(species) { before[species] == after[species] }
  }

  claim identical(rule.mass_action(before), rule.mass_action(after))
}

// `mass_action` has the shape of the code, and could share a mistake with it. So the lemmas below
// hold it to the formulas that a textbook prints, for reactions of up to two molecules.

// A proof about rounding needs a range for the rate.
spec fn Rule.is_ordinary(self, counts: [Size]) -> Bool {
  @reaction.is_valid(counts.size) and 1e-20 <= @reaction.rate <= 1e20
}

spec fn is_close(found: F64, exact: F64) -> Bool { (found - exact).abs() <= 1e-14 * exact }

pub proof fn with_no_reactant(rule: Rule, counts: [Size]) {
  require rule.is_ordinary(counts), rule.reaction.reactants.is_empty()
  claim rule.mass_action(counts) == rule.reaction.rate
}

pub proof fn with_one_reactant(rule: Rule, counts: [Size], a: Species) {
  require rule.is_ordinary(counts), rule.reaction.reactants == [a]
  claim rule.mass_action(counts) == rule.reaction.rate * F64(counts[a])

  prove rule.needs.get(a) == 1
  prove every species, _ in rule.needs { species == a }
  prove rule.needs.size == 1
}

pub proof fn with_two_unlike(rule: Rule, counts: [Size], a: Species, b: Species) {
  require rule.is_ordinary(counts), rule.reaction.reactants == [a, b], a != b

  spec rate = rule.reaction.rate
  claim is_close(rule.mass_action(counts), rate * F64(counts[a]) * F64(counts[b]))

  prove rule.needs.get(a) == 1 and rule.needs.get(b) == 1
  prove every species, _ in rule.needs { species == a or species == b }
  prove rule.needs.size == 2
  if counts[a] >= 1 and counts[b] >= 1 {
    needs = rule.needs.entry_list()
    prove rule.reaction.can_fire(counts)
    prove needs[1].value == 1 and counts[needs[1].key] >= 1
    one_of_each(rate, needs, counts)
    order_hardly_matters(rate, counts[a], counts[b])
  }
}

proof fn one_of_each(rate: F64, needs: [MapEntry<Species, Int>], counts: [Size]) {
  require needs.size == 2
  require every need in needs {
    need.value == 1 and need.key < counts.size and counts[need.key] >= 1
  }

  claim identical(
    times_all_ways(rate, needs, counts),
    rate * F64(counts[needs[0].key]) * F64(counts[needs[1].key]),
  )
}

proof fn order_hardly_matters(rate: F64, a: Size, b: Size) {
  require 1e-20 <= rate <= 1e20, a >= 1, b >= 1
  claim is_close(rate * F64(a) * F64(b), rate * F64(a) * F64(b))
  claim is_close(rate * F64(b) * F64(a), rate * F64(a) * F64(b))
}

pub proof fn with_two_alike(rule: Rule, counts: [Size], a: Species) {
  require rule.is_ordinary(counts), rule.reaction.reactants == [a, a]

  spec rate = rule.reaction.rate
  claim is_close(rule.mass_action(counts), rate * F64(counts[a]) * F64(counts[a] - 1) / 2.0)

  prove rule.needs.get(a) == 2
  prove every species, _ in rule.needs { species == a }
  prove rule.needs.size == 1
  if counts[a] >= 2 {
    prove rule.mass_action(counts) == times_factors(rate, counts[a] - 2, 2)
    counts_pairs(rate, counts[a])
  }
}

proof fn counts_pairs(rate: F64, count: Size) {
  require 1e-20 <= rate <= 1e20, count >= 2
  claim is_close(times_factors(rate, count - 2, 2), rate * F64(count) * F64(count - 1) / 2.0)

  prove times_factors(rate, count - 2, 2)
    == rate * (1.0 + F64(count - 2) / 1.0) * (1.0 + F64(count - 2) / 2.0)
}
