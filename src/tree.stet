// A binary hash tree in which every leaf is at the same depth. Level 0 is the leaves.
import ./hashes { Hash }

// The number of levels above the leaves: the least h for which 2^h >= leaf_count.
pub fn height(leaf_count: Size) -> Size {
  claim result == halvings(leaf_count)

  var width = leaf_count, count = 0
  while width > 1 {
    invariant count + halvings(width) == halvings(leaf_count)

    width = (width + 1) / 2
    count += 1
  }

  count
}

pub spec fn halvings(width: Int) -> Int {
  claim result >= 0
  decreases max(width, 0)

  if width <= 1 { 0 } else { 1 + halvings((width + 1) / 2) }
}

spec fn capacity(levels: Int) -> Int {
  if levels <= 0 { 1 } else { 2 * capacity(levels - 1) }
}

pub proof fn height_is_the_least_that_fits(leaf_count: Int) {
  claim leaf_count <= capacity(halvings(leaf_count))
  claim if leaf_count > 1 { capacity(halvings(leaf_count) - 1) < leaf_count }
  decreases max(leaf_count, 0)

  if leaf_count > 1 { height_is_the_least_that_fits((leaf_count + 1) / 2) }
}

fn sibling_at(level: [Hash], index: Size) -> Hash {
  require index < level.size

  if index % 2 == 1 {
    level[index - 1]
  } else if index + 1 < level.size {
    level[index + 1]
  } else {
    hashes.padding
  }
}

spec fn is_above(upper: [Hash], lower: [Hash]) -> Bool {
  upper.size == (lower.size + 1) / 2 and every i in 0..upper.size {
    upper[i] == hashes.inner(lower[2 * i], sibling_at(lower, 2 * i))
  }
}

fn level_above(level: [Hash]) -> List<Hash> {
  claim is_above(result, level)

  List.filled_by((level.size + 1) / 2, i => hashes.inner(level[2 * i], sibling_at(level, 2 * i)))
}

pub type Tree { levels: List<List<Hash>> }
  claim @levels.size > 0 and @levels[@levels.size - 1].size == 1
  claim every k in 0..@levels.size { halvings(@levels[k].size) == @levels.size - 1 - k }
  claim every k in 1..@levels.size { is_above(@levels[k], @levels[k - 1]) }

pub fn Tree.new(take leaves: List<Hash>) -> Tree {
  require leaves.size > 0
  claim result.leaves() == old leaves

  var levels: List<List<Hash>> = [leaves]
  while levels[levels.size - 1].size > 1 {
    invariant levels.size > 0 and levels[0] == old leaves and levels[levels.size - 1].size > 0
    invariant every k in 0..levels.size { halvings(levels[k].size) == halvings(levels[0].size) - k }
    invariant every k in 1..levels.size { is_above(levels[k], levels[k - 1]) }

    levels.push(level_above(levels[levels.size - 1]))
  }

  Tree { levels }
}

pub fn Tree.leaves(self) -> [Hash] { @levels[0] }
pub fn Tree.root(self) -> Hash { @levels[@levels.size - 1][0] }
