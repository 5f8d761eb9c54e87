// A binary hash tree in which every leaf is at the same depth. Level 0 is the leaves.
import ./hashes { Hash }

// The number of levels above the leaves: the least h for which 2^h >= leaf_count.
pub fn height(leaf_count: Size) -> Size {
  claim result == halvings(leaf_count)

  var width = leaf_count, count = 0
  while width > 1 {
    width = (width + 1) / 2
    count += 1
  }

  count
}

pub spec fn halvings(width: Int) -> Int {
  claim result >= 0
  decreases max(width, 0)

  if width <= 1 { 0 } else { 1 + halvings((width + 1) / 2) }
}

spec fn capacity(levels: Int) -> Int {
  if levels <= 0 { 1 } else { 2 * capacity(levels - 1) }
}

pub proof fn height_is_the_least_that_fits(leaf_count: Int) {
  claim leaf_count <= capacity(halvings(leaf_count))
  claim if leaf_count > 1 { capacity(halvings(leaf_count) - 1) < leaf_count }
  decreases max(leaf_count, 0)

  if leaf_count > 1 { height_is_the_least_that_fits((leaf_count + 1) / 2) }
}

fn sibling_at(level: [Hash], index: Size) -> Hash {
  require index < level.size

  if index % 2 == 1 {
    level[index - 1]
  } else if index + 1 < level.size {
    level[index + 1]
  } else {
    hashes.padding
  }
}

spec fn is_above(upper: [Hash], lower: [Hash]) -> Bool {
  upper.size == (lower.size + 1) / 2 and every i in 0..upper.size {
    upper[i] == hashes.inner(lower[2 * i], sibling_at(lower, 2 * i))
  }
}

fn level_above(level: [Hash]) -> List<Hash> {
  claim is_above(result, level)

  List.filled_by((level.size + 1) / 2, i => hashes.inner(level[2 * i], sibling_at(level, 2 * i)))
}

pub type Tree { levels: List<List<Hash>> }
  claim @levels.size > 0 and @levels[@levels.size - 1].size == 1
  claim every k in 0..@levels.size { halvings(@levels[k].size) == @levels.size - 1 - k }
  claim every k in 1..@levels.size { is_above(@levels[k], @levels[k - 1]) }

pub fn Tree.new(take leaves: List<Hash>) -> Tree {
  require leaves.size > 0
  claim result.leaves() == old leaves

  var levels: List<List<Hash>> = [leaves]
  while levels[levels.size - 1].size > 1 {
    invariant every k in 0..levels.size { halvings(levels[k].size) == halvings(levels[0].size) - k }

    levels.push(level_above(levels[levels.size - 1]))
  }

  Tree { levels }
}

pub fn Tree.leaves(self) -> [Hash] { @levels[0] }
pub fn Tree.root(self) -> Hash { @levels[@levels.size - 1][0] }

// The index, in its level, of the node that's `level` levels above the leaf at `position`.
pub spec fn index_above(position: Int, level: Int) -> Int {
  decreases max(level, 0)

  if level <= 0 { position } else { index_above(position, level - 1) / 2 }
}

// What replaying a path means: the node that it gives at `level`.
pub spec fn node_above(leaf: Hash, position: Int, siblings: [Hash], level: Int) -> Hash {
  decreases max(level, 0)

  if level <= 0 or level > siblings.size { return leaf }
  below = node_above(leaf, position, siblings, level - 1)
  if index_above(position, level - 1) % 2 == 0 {
    hashes.inner(below, siblings[level - 1])
  } else {
    hashes.inner(siblings[level - 1], below)
  }
}

// Returns the node that a path gives at each level, from the leaf to the root.
pub fn replay(leaf: Hash, position: Size, siblings: [Hash]) -> List<Hash> {
  claim result.size == siblings.size + 1
  claim every k in 0..result.size { result[k] == node_above(leaf, position, siblings, k) }

  var nodes: List<Hash> = [leaf], index = position
  for level, sibling in siblings {
    invariant nodes.size == level + 1 and index == index_above(position, level)

    node = nodes[level]
    nodes.push(
      if index % 2 == 0 { hashes.inner(node, sibling) } else { hashes.inner(sibling, node) }
    )
    index /= 2
  }

  nodes
}

// Returns the path of the leaf at `position`: its sibling at each level below the root.
pub fn Tree.siblings(self, position: Size) -> List<Hash> {
  require position < @leaves().size
  claim result.size == halvings(@leaves().size)
  claim node_above(@leaves()[position], position, result, result.size) == @root()

  var siblings = List<Hash>(), index = position
  for level in 0..@levels.size - 1 {
    invariant siblings.size == level and index == index_above(position, level)

    // Each sibling so far is beside the leaf's own ancestor, which is what the lemma below needs.
    invariant @starts_path(position, siblings)

    siblings.push(sibling_at(@levels[level], index))
    index /= 2
  }

  proof @replay_follows_levels(position, siblings, siblings.size)
  siblings
}

spec fn Tree.starts_path(self, position: Int, siblings: [Hash]) -> Bool {
  siblings.size < @levels.size and every k in 0..siblings.size {
    0 <= index_above(position, k) < @levels[k].size
      and siblings[k] == sibling_at(@levels[k], index_above(position, k))
  }
}

proof fn Tree.replay_follows_levels(self, position: Size, siblings: [Hash], level: Size) {
  require position < @leaves().size, level <= siblings.size, @starts_path(position, siblings)
  claim 0 <= index_above(position, level) < @levels[level].size
  claim node_above(@leaves()[position], position, siblings, level)
    == @levels[level][index_above(position, level)]
  decreases level

  if level > 0 { @replay_follows_levels(position, siblings, level - 1) }
}
