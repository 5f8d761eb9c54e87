import ./hashes { inner, padding }

const a: Hash = [1; 32]
const b: Hash = [2; 32]
const c: Hash = [3; 32]

expect [1, 2, 3, 4, 5, 8, 9, 1024, 1025].map(size => height(size)) == [0, 1, 2, 2, 3, 3, 4, 10, 11]

expect Tree([a]).root() == a
expect Tree([a, b]).root() == inner(a, b)
expect Tree([a, b, c]).root() == inner(inner(a, b), inner(c, padding))

test "repeating the last leaf gives another root" {
  expect Tree([a, b, c]).root() != Tree([a, b, c, c]).root()
}

// A slow model, which works from the top down over a full row of 2^levels places.
fn model_node(leaves: [Hash], first: Int, width: Int) -> Hash {
  if first >= leaves.size { return [0; 32] }
  if width == 1 { return leaves[first] }
  half = width / 2
  inner(model_node(leaves, first, half), model_node(leaves, first + half, half))
}

test "the root matches a top-down model" {
  leaves = List.filled_by(each(1..=70), i => [u8(i + 1); 32])
  var width = 1
  while width < leaves.size { width *= 2 }
  expect Tree(leaves).root() == model_node(leaves, 0, width)
}

expect Tree([a]).siblings(0).is_empty()
expect Tree([a, b, c]).siblings(1) == [a, inner(c, padding)]
expect Tree([a, b, c]).siblings(2) == [padding, inner(a, b)]

expect replay(b, 1, [a, c]) == [b, inner(a, b), inner(inner(a, b), c)]
