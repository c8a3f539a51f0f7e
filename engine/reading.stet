// What a watch's reading and side have to be, and why a reading can't overflow. Only claims use
// this file.

part of watch

pub spec fn weighted_sum(terms: [Term], counts: [Size]) -> Int {
  terms.sum(term => term.weight * (counts.get(term.species) else 0))
}

// The side of a watch that was on `side`, once it has seen these counts.
pub spec fn Watch.side_given(self, side: Side, counts: [Size]) -> Side {
  sum = weighted_sum(@terms, counts)
  if @low < sum < @high { side } else if sum <= @low { :low } else { :high }
}

pub spec fn weight_of(terms: [Term], species: Int) -> Int {
  terms.sum(term => if term.species == species { term.weight } else { 0 })
}

pub spec fn total_size(terms: [Term]) -> Int {
  claim result >= 0

  terms.sum(term => max(term.weight, -term.weight))
}

pub spec fn Watch.names_known_species(self, species_count: Int) -> Bool {
  every term in @terms { term.species < species_count }
}

pub spec fn Watch.is_valid(self, species_count: Int, max_count: Int) -> Bool {
  @names_known_species(species_count) and @low < @high and total_size(@terms) * max_count <= 1 << 62
}

// No run of the terms adds up to more than 2^62, either way.
pub spec fn Watch.can_read(self, counts: [Size]) -> Bool {
  @names_known_species(counts.size) and every from in 0..=@terms.size {
    every to in from..=@terms.size {
      -(1 << 62) <= weighted_sum(@terms[from..to], counts) <= 1 << 62
    }
  }
}

pub proof fn valid_watch_can_read(watch: Watch, counts: [Size], max_count: Size) {
  require watch.is_valid(counts.size, max_count), every count in counts { count <= max_count }
  claim watch.can_read(counts)

  prove every from in 0..=watch.terms.size {
    every to in from..=watch.terms.size {
      -(1 << 62) <= weighted_sum(watch.terms[from..to], counts) <= 1 << 62
    }
  } by {
    part_fits(watch.terms, counts, max_count, from, to)
  }
}

pub proof fn sum_is_bounded(terms: [Term], counts: [Size], max_count: Size) {
  require every count in counts { count <= max_count }
  claim -total_size(terms) * max_count
    <= weighted_sum(terms, counts)
    <= total_size(terms) * max_count

  if terms.size > 0 { sum_is_bounded(terms[..terms.size - 1], counts, max_count) }
}

proof fn part_fits(terms: [Term], counts: [Size], max_count: Size, from: Int, to: Int) {
  require every count in counts { count <= max_count }
  require total_size(terms) * max_count <= 1 << 62, 0 <= from <= to <= terms.size
  claim -(1 << 62) <= weighted_sum(terms[from..to], counts) <= 1 << 62

  sum_is_bounded(terms[from..to], counts, max_count)
}

pub proof fn weight_is_bounded(terms: [Term], species: Int) {
  claim -terms.size * (1 << 63) <= weight_of(terms, species) <= terms.size * (1 << 63)

  if terms.size > 0 { weight_is_bounded(terms[..terms.size - 1], species) }
}

pub proof fn sum_moves_by_weight(terms: [Term], counts: [Size], species: Species, count: Size) {
  require species < counts.size
  claim weighted_sum(terms, counts.with_item_at(species, count))
    == weighted_sum(terms, counts) + weight_of(terms, species) * (count - counts[species])

  if terms.size > 0 {
    sum_moves_by_weight(terms[..terms.size - 1], counts, species, count)
  }
}
