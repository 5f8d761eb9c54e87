// The hashes that a tree is made of. Changing any of them would void every receipt ever issued.
import sha256 { sha256, sha256_of }
import time { Date }

pub type Hash = [u8; 32]

// Random bytes in a leaf, so that whoever is shown the leaf can't test a guess at its document.
pub type Salt = [u8; 16]

const leaf_prefix: u8 = 0
const inner_prefix: u8 = 1
const dated_prefix: u8 = 2

// The sibling of the last node in a level of odd size. Nothing is known to hash to it. Pairing that
// node with itself instead would give it a second position in the tree.
pub const padding: Hash = [0; 32]

pub spec fn leaf_input(salt: Salt, document: Hash) -> [u8] { [u8(0)] + salt[..] + document[..] }
pub spec fn inner_input(left: Hash, right: Hash) -> [u8] { [u8(1)] + left[..] + right[..] }
pub spec fn dated_input(day: Date, top: Hash) -> [u8] { [u8(2)] + time.date_text(day) + top[..] }

pub fn leaf(salt: Salt, document: Hash) -> Hash {
  claim result[..] == sha256_of(leaf_input(salt, document))

  sha256(concat([[leaf_prefix], salt, document]))
}

pub fn inner(left: Hash, right: Hash) -> Hash {
  claim result[..] == sha256_of(inner_input(left, right))

  sha256(concat([[inner_prefix], left, right]))
}

// The root of a batch that has a day. `top` is the highest node of its tree.
pub fn dated(day: Date, top: Hash) -> Hash {
  claim result[..] == sha256_of(dated_input(day, top))

  sha256(concat([[dated_prefix], "{day}", top]))
}

// So passing a leaf as an inner node would take a collision in SHA-256.
pub proof fn leaf_and_inner_inputs_differ(salt: Salt, document: Hash, left: Hash, right: Hash) {
  claim leaf_input(salt, document)[0] != inner_input(left, right)[0]
}

// Nor can a dated root pass as a node of a tree.
pub proof fn dated_and_node_inputs_differ(
  day: Date,
  top: Hash,
  salt: Salt,
  left: Hash,
  right: Hash,
) {
  claim dated_input(day, top)[0] != leaf_input(salt, left)[0]
  claim dated_input(day, top)[0] != inner_input(left, right)[0]
}

pub proof fn each_day_has_its_own_inputs(day: Date, top: Hash, other_day: Date, other_top: Hash) {
  claim if dated_input(day, top) == dated_input(other_day, other_top) { day == other_day }

  time.date_text_round_trip(day, [])
}
