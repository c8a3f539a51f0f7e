// One reaction: how often it fires, and what it does to the counts.

part mass_action

import ./limits { most_molecules }

// A kind of molecule, named by its position in the list of counts.
pub type Species = Size

// One row of the table of reactions. A species is listed once for each molecule, so `A + A -> B`
// has the reactants [A, A] and the products [B]. Either list may be empty.
//
// `rate` is how often each distinct set of reactant molecules reacts, per unit of time.
pub data Reaction { reactants: List<Species>, products: List<Species>, rate: F64 }

pub spec fn copies(side: [Species], species: Species) -> Int { side.count(each => each == species) }

pub spec fn Reaction.net_change(self, species: Species) -> Int {
  copies(@products, species) - copies(@reactants, species)
}

pub spec fn Reaction.is_valid(self, species_count: Int) -> Bool {
  @rate.is_finite()
    and @rate >= 0.0
    and (every species in @reactants { species < species_count })
    and (every species in @products { species < species_count })
}

pub spec fn Reaction.has_molecules(self, counts: [Size]) -> Bool {
  every species in 0..counts.size { copies(@reactants, species) <= counts[species] }
}

pub spec fn Reaction.can_fire(self, counts: [Size]) -> Bool {
  @rate > 0.0 and @has_molecules(counts)
}

// Firing wouldn't make a count too large to store.
pub spec fn Reaction.has_room(self, counts: [Size]) -> Bool {
  every species in 0..counts.size { counts[species] + @net_change(species) <= most_molecules }
}

// Firing would make more of this species, and take it above `max_count`.
pub spec fn Reaction.overgrows(self, species: Species, counts: [Size], max_count: Size) -> Bool {
  species < counts.size
    and @net_change(species) > 0
    and counts[species] + @net_change(species) > max_count
}

// The reaction can fire at the counts `before`, and leaves the counts `after` if it does.
pub spec fn Reaction.turns(self, before: [Size], after: [Size]) -> Bool {
  @can_fire(before)
    and after.size == before.size
    and every species in 0..before.size { after[species] == before[species] + @net_change(species) }
}

// A reaction with its molecules tallied by species. `changes` leaves out a catalyst, which is
// needed but comes out as it went in.
pub type Rule {
  pub readonly reaction: Reaction,
  pub readonly needs: Map<Species, Int>,
  pub readonly changes: Map<Species, Int>,
}
  claim every species: Species {
    (@needs.get(species) else 0) == copies(@reaction.reactants, species)
  }
  claim every species: Species {
    (@changes.get(species) else 0) == @reaction.net_change(species)
  }
  claim every _, needed in @needs { needed > 0 }
  claim every _, change in @changes { change != 0 }

pub fn Rule.new(reaction: Reaction) -> Rule {
  claim identical(result.reaction, reaction)

  var needs = Map<Species, Int>(), changes = Map<Species, Int>()
  for at, species in reaction.reactants {
    invariant every other: Species {
      (needs.get(other) else 0) == copies(reaction.reactants[..at], other)
        and (changes.get(other) else 0) == -copies(reaction.reactants[..at], other)
    }

    needs.increment(species)
    changes.get_or_insert(species, 0) -= 1
  }

  for at, species in reaction.products {
    invariant every other: Species {
      (changes.get(other) else 0)
        == copies(reaction.products[..at], other) - copies(reaction.reactants, other)
    }

    changes.increment(species)
  }

  changes.retain((_, change) => change != 0)
  Rule { reaction, needs, changes }
}

// Returns how often the reaction fires at these counts, per unit of time. That's its rate times the
// number of distinct sets of reactants, or infinity if that's too large for a float.
pub fn Rule.propensity(self, counts: [Size]) -> F64 {
  proved require @reaction.is_valid(counts.size)
  claim result >= 0.0
  claim (result > 0.0) == @reaction.can_fire(counts)
  claim result == @mass_action(counts)

  if @reaction.rate == 0.0 { return 0.0 }

  var propensity = @reaction.rate
  for species, needed in @needs {
    invariant propensity
      == times_all_ways(@reaction.rate, @needs.entry_list()[..@needs.size - _rest.size()], counts)

    if counts[species] < needed { return 0.0 }
    propensity = times_choices(propensity, counts[species], needed)
  }

  propensity
}

// Multiplies `rate` by the number of ways to choose `needed` of `count` molecules. No factor is
// below 1, so nothing overflows along the way unless the answer does.
fn times_choices(rate: F64, count: Size, needed: Int) -> F64 {
  require 1 <= needed <= count
  claim if rate > 0.0 { result > 0.0 }
  claim identical(result, times_ways(rate, count, needed))

  if needed == 1 { return rate * F64(count) }

  var product = rate
  for i in 1..=needed {
    invariant if rate > 0.0 { product > 0.0 }
    invariant identical(product, times_factors(rate, count - needed, i - 1))

    factor = 1.0 + F64(count - needed) / F64(i)
    prove factor >= 1.0
    product *= factor
  }

  product
}

// Returns a species that firing would take above `max_count`, if there's one.
pub fn Rule.overgrown_species(self, counts: [Size], max_count: Size) -> Species? {
  proved require @reaction.is_valid(counts.size)
  claim if result is none {
    every species in 0..counts.size {
      counts[species] + @reaction.net_change(species) <= max(counts[species], max_count)
    }
  }

  claim if result is some(species) and counts.all(count => count <= max_count) {
    @reaction.overgrows(species, counts, max_count)
  }

  for species, change in @changes {
    if counts[species] + change > max_count { return species }
  }

  none
}

pub fn Rule.fire(self, edit counts: [Size]) {
  proved require @reaction.is_valid(counts.size) and @reaction.has_molecules(counts)
  proved require @reaction.has_room(counts)
  claim every species in 0..counts.size {
    counts[species] == (old counts)[species] + @reaction.net_change(species)
  }

  for species, change in @changes {
    invariant every other in 0..counts.size {
      counts[other]
        == (old counts)[other] + if _rest.has(other) { 0 } else { @reaction.net_change(other) }
    }

    counts[species] += change
  }
}
