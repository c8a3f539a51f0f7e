// A table of reactions, indexed by the species that they need.

import ./rule { Reaction, Rule }

// `readers` lists, for each species, the rules whose propensity depends on its count. So an event
// only has to revisit those, however large the table is.
pub type Network { pub readonly rules: List<Rule>, pub readonly readers: List<List<Size>> }
  claim every rule in @rules { rule.reaction.is_valid(@readers.size) }
  claim every list in @readers {
    every index in list { index < @rules.size }
  }
  claim every index, rule in @rules {
    every species, list in @readers {
      if rule.needs.has(species) { list.has(index) }
    }
  }

pub spec fn Network.is_dead(self, counts: [Size]) -> Bool {
  every rule in @rules { not rule.reaction.can_fire(counts) }
}

pub fn Network.new(reactions: [Reaction], species_count: Size) -> Network {
  proved require every reaction in reactions { reaction.is_valid(species_count) }
  claim result.readers.size == species_count and result.rules.size == reactions.size
  claim every index, reaction in reactions { identical(result.rules[index].reaction, reaction) }

  rules = reactions.map(reaction => Rule(reaction))
  var readers = List.filled(species_count, List<Size>())
  for index, rule in rules {
    invariant every earlier in 0..index {
      every species, list in readers {
        if rules[earlier].needs.has(species) { list.has(earlier) }
      }
    }

    add_reader(edit readers, rule, index)
  }

  Network { rules, readers }
}

fn add_reader(edit readers: [List<Size>], rule: Rule, index: Size) {
  proved require rule.reaction.is_valid(readers.size)
  claim every species, list in readers {
    list == (old readers)[species] + if rule.needs.has(species) { [index] } else { [] }
  }

  for species, _ in rule.needs {
    invariant every other, list in readers {
      list
        == (old readers)[other]
          + if rule.needs.has(other) and not _rest.has(other) { [index] } else { [] }
    }

    readers[species].push(index)
  }
}
