// A table of reactions, indexed by the species that they need.

import ./rule { Reaction, Rule }

// `readers` lists, for each species, the rules whose propensity depends on its count. So an event
// only has to revisit those, however large the table is.
pub type Network { pub readonly rules: List<Rule>, pub readonly readers: List<List<Size>> }

pub fn Network.new(reactions: [Reaction], species_count: Size) -> Network {
  rules = reactions.map(reaction => Rule(reaction))
  var readers = List.filled(species_count, List<Size>())
  for index, rule in rules {
    for species, _ in rule.needs { readers[species].push(index) }
  }

  Network { rules, readers }
}
