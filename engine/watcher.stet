// Keeps a run's watches up to date, one event at a time.

import ./rule { Rule }
import ./watch { Side, Tally, Watch }

// An event took a watch from one side to another.
pub data Change {
  // When the event fired. It's rounded up, so a sample at this time includes the event.
  time: F64,
  // The watch's position in the list.
  watch: Size,
  left: Side,
  entered: Side,
}

// A watch's tally as of its last change, and when that was.
data Standing { tally: Tally, since: F64 }

fn Standing.until(self, time: F64) -> Tally {
  var tally = @tally
  tally.stay(time - @since)
  tally
}

pub type Watcher {
  watches: [Watch],
  // For each species up to the last that's watched, its total weight in each watch that lists it.
  // So an event only has to visit the watches whose species it changed.
  weights: List<Map<Size, i128>>,
  readings: List<Int>,
  standings: List<Standing>,
  // The watches that the last event may have changed. It's kept so that events needn't allocate.
  candidates: List<Size>,
  // What the last event did change, in the order of the watches.
  pub readonly changes: List<Change>,
}

pub fn Watcher.new(watches: [Watch], counts: [Size]) -> Watcher {
  readings = watches.map(watch => watch.reading(counts))
  standings = List.filled_by(watches.size, position => {
    Standing {
      tally: Tally(watches[position].next_side(:undecided, readings[position])),
      since: 0.0,
    }
  })

  Watcher {
    watches,
    weights: weights_by_species(watches),
    readings,
    standings,
    candidates: [],
    changes: [],
  }
}

fn weights_by_species(watches: [Watch]) -> List<Map<Size, i128>> {
  var weights = List<Map<Size, i128>>()
  for position, watch in watches {
    for term in watch.terms {
      weights.grow_to(term.species + 1, Map())
      weights[term.species].get_or_insert(position, 0) += term.weight
    }
  }

  weights
}

// Takes in an event, which fired `rule` at `time`.
pub fn Watcher.follow(edit self, rule: Rule, time: F64) {
  @candidates.clear()
  for species, change in rule.changes {
    weights = @weights.get(species) else continue
    for position, weight in weights {
      @readings[position] = Int(@readings[position] + weight * change)
      side = @standings[position].tally.side
      if @watches[position].next_side(side, @readings[position]) != side {
        @candidates.push(position)
      }
    }
  }

  // Sides are only decided now, since one species may have undone what another did to a reading.
  @changes.clear()
  @candidates.sort()
  for position in @candidates {
    left = @standings[position].tally.side
    entered = @watches[position].next_side(left, @readings[position])
    if entered == left { continue }

    var tally = @standings[position].until(time)
    tally.enter(entered)
    @standings[position] = Standing { tally, since: time }
    @changes.push(Change { time, watch: position, left, entered })
  }
}

// Each watch's tally at `time`, if no event has come since the last one.
pub fn Watcher.tallies(self, time: F64) -> List<Tally> {
  @standings.map(standing => standing.until(time))
}
