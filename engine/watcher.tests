import /tests/helpers { reaction, watching }

fn turning(reactants: List<Species>, products: List<Species>) -> Rule {
  Rule(reaction(reactants, products, 1.0))
}

test "one event's changes come once each, in the order of the watches" {
  watches = [watching([(1, 1)], 0, 1), watching([(0, -9), (1, 9)], -9, 0), watching([(0, 1)], 0, 1)]
  var watcher = Watcher(watches, [1, 0, 0], 1)
  watcher.follow_event(turning([0], [1]), Instant.at(2.0))
  expect watcher.changes == [
    Change { time: 2.0, watch: 0, left: :low, entered: :high },
    Change { time: 2.0, watch: 1, left: :low, entered: :high },
    Change { time: 2.0, watch: 2, left: :high, entered: :low },
  ]

  watcher.follow_event(turning([1], [1, 2]), Instant.at(3.0))
  expect watcher.changes.is_empty()
}

test "a level that's only reached halfway through an event isn't reached" {
  watches = [watching([(0, 1), (1, 1), (1, 1)], 6, 8)]
  var watcher = Watcher(watches, [7, 0], 7)
  watcher.follow_event(turning([0, 0], [1]), Instant.at(2.0))
  expect watcher.changes.is_empty()
  expect watcher.tallies(Instant.at(5.0))
    == [Tally { side: :undecided, flips: 0, time_low: 0.0, time_high: 0.0, time_undecided: 5.0 }]
}

test "two flips at the same time both count" {
  watches = [watching([(0, 1)], 0, 1)]
  var watcher = Watcher(watches, [0], 1)
  watcher.follow_event(turning([], [0]), Instant.at(2.0))
  watcher.follow_event(turning([0], []), Instant.at(2.0))
  expect watcher.tallies(Instant.at(5.0))
    == [Tally { side: :low, flips: 2, time_low: 5.0, time_high: 0.0, time_undecided: 0.0 }]
}

test "one event can move a reading by 2^62" {
  watches = [
    watching([(0, 1 << 62)], 0, 1 << 62),
    watching([(0, -(1 << 61)), (0, -(1 << 61))], -(1 << 62), 0),
    watching([(0, 1 << 62)], Int.min_value(), Int.max_value()),
  ]
  var watcher = Watcher(watches, [0], 1)
  watcher.follow_event(turning([], [0]), Instant.at(2.0))
  expect watcher.tallies(Instant.at(2.0)).map(tally => tally.side) == [:high, :low, :undecided]
}

test "a dose changes the watches of its species, in their order" {
  watches = [watching([(1, -2)], -8, 0), watching([(0, 1)], 0, 1), watching([(1, 1)], 0, 4)]
  var watcher = Watcher(watches, [0, 0], 9)
  watcher.follow_dose(1, 4, Instant.at(2.0))
  expect watcher.changes == [
    Change { time: 2.0, watch: 0, left: :high, entered: :low },
    Change { time: 2.0, watch: 2, left: :low, entered: :high },
  ]

  watcher.follow_dose(1, each(0, -3), Instant.at(3.0))
  expect watcher.changes.is_empty()
}
