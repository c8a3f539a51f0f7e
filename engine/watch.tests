fn weighing(weights: [Int]) -> Watch {
  Watch { terms: weights.map(weight => Term { species: 0, weight }), low: -2, high: 3 }
}

test "a species may be listed twice, and no terms read 0" {
  expect weighing([5, -2]).reading([7]) == 21
  expect weighing([]).reading([7]) == 0
}

test "a reading is exact where a float's wouldn't be" {
  terms = [Term { species: 0, weight: 32 }, Term { species: 1, weight: -32 }]
  expect Watch { terms, low: 0, high: 32 }.reading([1 << 56, (1 << 56) - 1]) == 32
}

test "a watch takes a side at its level, and keeps its side in between" {
  side = each(Side.all)
  sides = [-3, -2, -1, 2, 3, 4].map(reading => weighing([]).next_side(side, reading))
  expect sides == [:low, :low, side, side, :high, :high]
}

test "weights may come to exactly 2^62, and those that cancel still count" {
  expect weighing([32, -32]).fits(1 << 56) and not weighing([33, -32]).fits(1 << 56)
  expect weighing([-(1 << 62)]).fits(1) and not weighing([-(1 << 62), 1]).fits(1)
  third = (1 << 62) / 3
  expect weighing([third]).fits(3) and not weighing([third + 1]).fits(3)
}

test "the largest weights fit only if there can be no molecules" {
  watch = weighing(List.filled(each(1, 2, 1024), each(Int.min_value(), Int.max_value())))
  expect watch.fits(0) and watch.reading([0]) == 0
  expect not watch.fits(1) and not watch.fits(1 << 56)
}

test "leaving undecided isn't a flip, and each side keeps its own time" {
  var tally = RunningTally(:undecided)
  for (duration, side) in [(1.0, Side.high), (2.0, Side.low), (4.0, Side.high), (8.0, Side.low)] {
    tally.stay(duration)
    tally.enter(side)
  }

  expect tally.rounded(Instant.at(15.0))
    == Tally { side: :low, flips: 3, time_low: 4.0, time_high: 10.0, time_undecided: 1.0 }
}

test "stays that are each too short to show beside a long one still add up" {
  var tally = RunningTally(each(Side.all))
  tally.stay(1e16)
  for _ in 0..1000 { tally.stay(0.25) }
  total = tally.rounded(Instant.at(2e16))
  expect total.time_low + total.time_high + total.time_undecided == 1e16 + 250.0
}
