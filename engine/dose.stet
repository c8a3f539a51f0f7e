// One dose or wash, and what it does to a count.

import ./rule { Species }

// Adds `amount` to a species' count at `time`. A negative amount washes out that many, or all there
// are if that's fewer.
pub data Dose { time: F64, species: Species, amount: Int }

// The dose leaves the counts `after`, if it's given at the counts `before`.
pub spec fn Dose.turns(self, before: [Size], after: [Size]) -> Bool {
  after.size == before.size and every species, count in before {
    after[species] == if species == @species { max(count + @amount, 0) } else { count }
  }
}

// The dose would take this species above `max_count`.
pub spec fn Dose.overgrows(self, species: Species, counts: [Size], max_count: Size) -> Bool {
  species == @species and species < counts.size and counts[species] + @amount > max_count
}
