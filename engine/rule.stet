// One reaction: how often it fires, and what it does to the counts.

// A kind of molecule, named by its position in the list of counts.
pub type Species = Size

// One row of the table of reactions. A species is listed once for each molecule, so `A + A -> B`
// has the reactants [A, A] and the products [B]. Either list may be empty.
//
// `rate` is how often each distinct set of reactant molecules reacts, per unit of time.
pub data Reaction { reactants: List<Species>, products: List<Species>, rate: F64 }

// A reaction with its molecules tallied by species. `changes` leaves out a catalyst, which is
// needed but comes out as it went in.
pub type Rule {
  pub readonly reaction: Reaction,
  pub readonly needs: Map<Species, Int>,
  pub readonly changes: Map<Species, Int>,
}

pub fn Rule.new(reaction: Reaction) -> Rule {
  var needs = Map<Species, Int>(), changes = Map<Species, Int>()
  for species in reaction.reactants {
    needs.increment(species)
    changes.get_or_insert(species, 0) -= 1
  }

  for species in reaction.products { changes.increment(species) }
  changes.retain((_, change) => change != 0)
  Rule { reaction, needs, changes }
}

pub fn Rule.has_molecules(self, counts: [Size]) -> Bool {
  @needs.all((species, needed) => counts[species] >= needed)
}

// Returns how often the reaction fires at these counts, per unit of time. That's its rate times the
// number of distinct sets of reactants, or infinity if that's too large for a float.
pub fn Rule.propensity(self, counts: [Size]) -> F64 {
  if @reaction.rate == 0.0 { return 0.0 }

  var propensity = @reaction.rate
  for species, needed in @needs {
    if counts[species] < needed { return 0.0 }
    propensity = times_choices(propensity, counts[species], needed)
  }

  propensity
}

// Multiplies `rate` by the number of ways to choose `needed` of `count` molecules. No factor is
// below 1, so nothing overflows along the way unless the answer does.
fn times_choices(rate: F64, count: Size, needed: Int) -> F64 {
  require 1 <= needed <= count

  if needed == 1 { return rate * F64(count) }

  var product = rate
  for i in 1..=needed { product *= F64(count - needed + i) / F64(i) }
  product
}

// Returns a species that firing would take above `max_count`, if there's one.
pub fn Rule.overgrown_species(self, counts: [Size], max_count: Size) -> Species? {
  for species, change in @changes {
    if counts[species] + change > max_count { return species }
  }

  none
}

pub fn Rule.fire(self, edit counts: [Size]) {
  require @has_molecules(counts)

  for species, change in @changes { counts[species] += change }
}
