fn tree_of(weights: [F64]) -> SumTree {
  var tree = SumTree(weights.size)
  for index, weight in weights { tree.set(index, weight) }
  tree
}

type Slot = Int where 0 <= it < 11

test "each index gets as many points as its weight" (edits: List<(Slot, u8)>) {
  var tree = SumTree(11), weights = [0; 11]
  for (index, weight) in edits {
    tree.set(index, F64(weight))
    weights[index] = weight
  }

  var point = 0
  for index, weight in weights {
    for _ in 0..weight {
      expect tree.find(F64(point)) == index
      point += 1
    }
  }

  expect tree.total() == F64(point)
}

test "each index gets its own points in a tree of any size" {
  size = each(2, 3, 4, 5, 1023, 1024, 1025, 70_000)
  weights = List.filled_by(size, index => F64(index % 3 + 1) * F64(index % 7))
  tree = tree_of(weights)
  var start = 0.0
  for index, weight in weights {
    if weight == 0.0 { continue }
    expect tree.find(start) == index
    start += weight
    expect tree.find(start.nextafter(0.0)) == index
  }

  expect tree.total() == start
}

test "each index gets its own points in a very deep tree, and at any scale" {
  unit = (1.0).ldexp(each(-1074, 0, 1010))
  indexes = [0, 1, 2, 3, 524_287, 524_288, 1_048_576, 1_048_577]
  var tree = SumTree(1_048_578)
  for index in indexes { tree.set(index, 2.0 * unit) }

  expect tree.total() == 16.0 * unit
  for point in 0..16 { expect tree.find(F64(point) * unit) == indexes[point / 2] }
}

test "a rare weight is found beside a common one, on either side" {
  rare = (1.0).ldexp(-52)
  expect tree_of([rare, 1.0]).find(each(0.0, rare.nextafter(0.0))) == 0
  expect tree_of([1.0, rare]).find(1.0) == 1
}

test "a tree may have one weight, or none" {
  expect tree_of([]).total() == 0.0
  expect tree_of([2.5]).total() == 2.5 and tree_of([2.5]).find(1.0) == 0
}

test "a point at either end doesn't find a weight of 0" {
  expect tree_of([0.0, 0.0, 0.1, 0.0, 0.0]).find(each(0.0, 0.1, 0.2)) == 2
}

test "a huge weight leaves no trace when it's gone" {
  var tree = tree_of([1e300, 0.1, 1e-300])
  tree.set(0, 0.0)
  tree.set(1, 0.0)
  expect tree.total() == 1e-300
}
