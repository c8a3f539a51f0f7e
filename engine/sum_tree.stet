// A list of weights that can be changed, totaled and drawn from in logarithmic time.

// A binary tree in a list. The root is at 1, the children of n are at 2n and 2n + 1, and the
// weights start at `width`. Each sum is always worked out afresh from its two children. Adjusting
// it by a difference would be quicker, but its rounding errors would pile up, and a dead system
// would be left with a total that isn't quite 0.
pub type SumTree { pub readonly size: Size, width: Size, nodes: List<F64> }
  where 1 <= width and size <= width and nodes.size == 2 * width
  claim every node in @nodes { node >= 0.0 }
  claim every node in 1..@width { @nodes[node] == @nodes[2 * node] + @nodes[2 * node + 1] }
  claim every node in @width + @size..@nodes.size { @nodes[node] == 0.0 }

pub spec fn SumTree.weight(self, index: Int) -> F64 {
  require 0 <= index < @size

  @nodes[@width + index]
}

// Returns a tree with room for `size` weights, which are all 0.
pub fn SumTree.new(size: Size) -> SumTree {
  claim result.size == size
  claim every index in 0..size { result.weight(index) == 0.0 }

  var width = 1
  while width < size { width *= 2 }
  SumTree { size, width, nodes: List.filled(2 * width, 0.0) }
}

pub fn SumTree.total(self) -> F64 {
  claim result >= 0.0
  claim (result > 0.0) == any index in 0..@size { @weight(index) > 0.0 }

  prove every node in 1..@nodes.size {
    if @nodes[node] > 0.0 { @nodes[1] > 0.0 }
  } by {
    reaches_root(self, node)
  }

  prove if @nodes[1] > 0.0 {
    any index in 0..@size { @weight(index) > 0.0 }
  } by {
    reaches_leaf(self, 1)
  }

  @nodes[1]
}

proof fn reaches_root(tree: SumTree, node: Int) {
  require 1 <= node < tree.nodes.size
  claim if tree.nodes[node] > 0.0 { tree.nodes[1] > 0.0 }
  decreases node

  if node > 1 { reaches_root(tree, node / 2) }
}

proof fn reaches_leaf(tree: SumTree, node: Int) {
  require 1 <= node < tree.nodes.size and tree.nodes[node] > 0.0
  claim any index in 0..tree.size { tree.weight(index) > 0.0 }
  decreases tree.nodes.size - node

  if node < tree.width {
    reaches_leaf(tree, if tree.nodes[2 * node] > 0.0 { 2 * node } else { 2 * node + 1 })
  }
}

pub fn SumTree.set(edit self, index: Size, weight: F64) {
  require index < @size, weight >= 0.0
  claim @size == old @size and @weight(index) == weight
  claim every other in 0..@size { other == index or @weight(other) == (old self).weight(other) }

  var node = @width + index
  @nodes[node] = weight
  while node > 1 {
    invariant every other in 1..@width {
      other == node / 2 or @nodes[other] == @nodes[2 * other] + @nodes[2 * other + 1]
    }

    node /= 2
    @nodes[node] = @nodes[2 * node] + @nodes[2 * node + 1]
  }
}

// Lays the weights end to end, and returns the index of the one that's at `point`. It's never a
// weight of 0, even if rounding has pushed the point off the end.
pub fn SumTree.find(self, point: F64) -> Size {
  require @total() > 0.0, point >= 0.0, point.is_finite()
  claim result < @size and @weight(result) > 0.0

  var node = 1, rest = point
  while node < @width {
    invariant 1 <= node < @nodes.size and @nodes[node] > 0.0 and 0.0 <= rest <= point

    left = @nodes[2 * node]
    if rest < left or @nodes[2 * node + 1] == 0.0 {
      node = 2 * node
    } else {
      rest -= left
      node = 2 * node + 1
    }
  }

  node - @width
}
