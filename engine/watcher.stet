// Keeps a run's watches up to date, one event or dose at a time.

part watcher_spec, watched_history

import ./instant { Instant }
import ./limits { most_flips, most_species, most_steps }
import ./rule { Rule, Species }
import ./span { Span }
import ./trajectory { Trajectory }
import ./watch {
  RunningTally, Side, Tally, Watch, sum_is_bounded, sum_moves_by_weight, time_spent,
  valid_watch_can_read, weight_is_bounded, weight_of, weighted_sum,
}

// An event or a dose took a watch from one side to another.
pub data Change {
  // The dose's time, or the event's. That's rounded up, so a sample at this time includes the
  // event.
  time: F64,
  // The watch's position in the list.
  watch: Size,
  left: Side,
  entered: Side,
}

// A watch's tally as of its last change, and when that was.
data Standing { tally: RunningTally, since: Instant }

fn Standing.tally_at(self, end: Instant) -> Tally {
  var tally = @tally
  tally.stay(@since.until(end))
  tally.rounded(end)
}

pub type Watcher {
  pub readonly watches: [Watch],
  // For each species up to the last that's watched, its total weight in each watch that lists it.
  // So an event only has to visit the watches whose species it changed.
  weights: List<Map<Size, i128>>,
  readings: List<Int>,
  standings: List<Standing>,
  // The watches that the last step may have changed. It's kept so that events needn't allocate.
  candidates: List<Size>,
  // What the last step did change, in the order of the watches.
  pub readonly changes: List<Change>,
  pub readonly counts: ProofOnly<List<Size>>,
  pub readonly max_count: ProofOnly<Size>,
}
  claim @readings.size == @watches.size and @standings.size == @watches.size
  claim every watch in @watches { watch.is_valid(@counts.size, @max_count) }
  claim @counts.size <= most_species and every count in @counts { count <= @max_count }
  claim are_weights_of(@weights, @watches)
  claim every position, watch in @watches {
    @readings[position] == weighted_sum(watch.terms, @counts)
  }
  claim every position in @candidates { position < @watches.size }

pub fn Watcher.new(watches: [Watch], counts: [Size], max_count: Size) -> Watcher {
  proved require every watch in watches { watch.is_valid(counts.size, max_count) }
  proved require every count in counts { count <= max_count }
  claim identical(result.watches, watches)
    and result.counts == counts
    and result.max_count == max_count
  claim result.is_fresh()

  prove every watch in watches { watch.can_read(counts) } by {
    valid_watch_can_read(watch, counts, max_count)
  }

  readings = watches.map(watch => watch.reading(counts))
  standings = List.filled_by(watches.size, position => {
    Standing {
      tally: RunningTally(watches[position].next_side(:undecided, readings[position])),
      since: Instant.start(),
    }
  })

  Watcher {
    watches,
    weights: weights_by_species(watches),
    readings,
    standings,
    candidates: [],
    changes: [],
    counts: proof_only(counts),
    max_count: proof_only(max_count),
  }
}

fn weights_by_species(watches: [Watch]) -> List<Map<Size, i128>> {
  claim are_weights_of(result, watches)

  var weights = List<Map<Size, i128>>()
  for position, watch in watches { add_weights(edit weights, watch, position) }

  weights
}

fn add_weights(edit weights: List<Map<Size, i128>>, watch: Watch, position: Size) {
  proved require lists_watches_below(weights, position)
  claim lists_watches_below(weights, position + 1)
  claim every species: Species {
    every other: Size {
      listed_weight(weights, species, other)
        == if other == position {
          weight_of(watch.terms, species)
        } else {
          listed_weight(old weights, species, other)
        }
    }
  }

  for at, term in watch.terms {
    invariant lists_watches_below(weights, position + 1)
    invariant every species: Species {
      every other: Size {
        listed_weight(weights, species, other)
          == if other == position {
            weight_of(watch.terms[..at], species)
          } else {
            listed_weight(old weights, species, other)
          }
      }
    }

    proof weight_is_bounded(watch.terms[..at], term.species)
    weights.grow_to(term.species + 1, Map())
    weights[term.species].get_or_insert(position, 0) += term.weight
  }
}

// Takes in the step that `run` has just taken. It's `inline` so that `run` can stay in registers.
pub inline fn Watcher.follow(edit self, run: Trajectory) {
  proved require @is_ready() and run.records_step_from(@counts)
  proved require every count in run.counts { count <= @max_count }
  claim @counts == run.counts and @max_count == old @max_count
  claim @follows(old self, run.last_step_instant())

  // Asking for the instant once, above the match, costs a small model some 2% more instructions.
  match run.last_step else panic("no step has been taken") {
    :event(fired) => @follow_event(run.network.rules[fired], run.last_step_instant())
    :dose(species, change) => @follow_dose(species, change, run.last_step_instant())
  }
}

fn Watcher.follow_dose(edit self, species: Species, change: Int, now: Instant) {
  proved require @is_ready()
  proved require species < @counts.size and 0 <= @counts[species] + change <= @max_count
  claim @counts == (old @counts).with_item_at(species, (old @counts)[species] + change)
  claim @max_count == old @max_count and @follows(old self, now)

  @candidates.clear()
  @move_readings(species, change)
  @decide_sides(now)
}

fn Watcher.follow_event(edit self, rule: Rule, now: Instant) {
  proved require @is_ready() and rule.reaction.is_valid(@counts.size)
  proved require every species in 0..@counts.size {
    0 <= @counts[species] + rule.reaction.net_change(species) <= @max_count
  }

  claim @counts.size == (old @counts).size and @max_count == old @max_count
  claim every species, count in @counts {
    count == (old @counts)[species] + rule.reaction.net_change(species)
  }

  claim @follows(old self, now)

  @candidates.clear()
  for species, change in rule.changes {
    invariant @has_every_candidate() and @counts.size == (old @counts).size
    invariant every other, count in @counts {
      count
        == (old @counts)[other] + if _rest.has(other) { 0 } else { rule.reaction.net_change(other) }
    }

    @move_readings(species, change)
  }

  // Sides are only decided now, since one species may have undone what another did to a reading.
  @decide_sides(now)
}

fn Watcher.move_readings(edit self, species: Species, change: Int) {
  proved require species < @counts.size and 0 <= @counts[species] + change <= @max_count
  proved require @has_every_candidate()
  claim @counts == (old @counts).with_item_at(species, (old @counts)[species] + change)
  claim @has_every_candidate()

  spec moved = @counts.with_item_at(species, @counts[species] + change)
  prove every position, watch in @watches {
    weighted_sum(watch.terms, moved)
        == @readings[position] + listed_weight(@weights, species, position) * change
      and -(1 << 62) <= weighted_sum(watch.terms, moved) <= 1 << 62
  } by {
    sum_moves_by_weight(watch.terms, @counts, species, @counts[species] + change)
    sum_is_bounded(watch.terms, moved, @max_count)
  }

  @counts = proof_only(moved)
  weights = @weights.get(species) else return
  for position, weight in weights {
    invariant every other, watch in @watches {
      @readings[other]
        == if _rest.has(other) { (old @readings)[other] } else { weighted_sum(watch.terms, moved) }
    }

    invariant every other, watch in @watches {
      @standings[other].holds_at(watch, @readings[other]) or @candidates.has(other)
    }

    invariant every other in @candidates { other < @watches.size }

    @readings[position] = Int(@readings[position] + weight * change)
    side = @standings[position].tally.side
    if @watches[position].next_side(side, @readings[position]) != side {
      @candidates.push(position)
    }
  }
}

fn Watcher.decide_sides(edit self, now: Instant) {
  proved require @has_every_candidate()
  proved require every standing in @standings { standing.tally.flips < most_flips }
  claim @follows(old self, now)

  @changes.clear()
  @candidates.sort()
  for at, position in @candidates {
    invariant every other, watch in @watches {
      before = (old @standings)[other]
      if at > 0 and other <= @candidates[at - 1] {
        @standings[other].follows(before, watch.side_given(before.tally.side, @counts), now)
      } else {
        identical(@standings[other], before)
      }
    }

    invariant are_changes(@changes, old @standings, @standings, now.time)

    left = @standings[position].tally.side
    entered = @watches[position].next_side(left, @readings[position])
    if entered == left { continue }

    edit standing = @standings[position]
    standing.tally.stay(standing.since.until(now))
    standing.tally.enter(entered)
    standing.since = now
    @changes.push(Change { time: now.time, watch: position, left, entered })
  }
}

// Each watch's tally at `end`, if no step has come since the last one.
pub fn Watcher.tallies(self, end: Instant) -> List<Tally> {
  claim @has_tallies(result, end)

  @standings.map(standing => standing.tally_at(end))
}
