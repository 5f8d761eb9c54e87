// Issues the receipts of a batch, and checks one against what the ledger holds.
import json { Json }
import sha256 { sha256_of }
import time { Date }
import ./hashes { Hash, Salt }
import ./tree { Tree, halvings, node_above }

pub type BatchSize = Size where it >= 1
pub type EntryNumber = Int where it >= 1

// All that the ledger learns about a batch's documents.
pub data Anchor { root: Hash, batch_size: BatchSize }

// What the ledger holds for a tree whose highest node is `top`.
fn root_of(top: Hash, day: Date?) -> Hash {
  if day is some(sealed) { hashes.dated(sealed, top) } else { top }
}

// The start of a node's hash. It's too short to prove anything, and only locates a mismatch.
type Mark = [u8; 4]

fn mark_of(node: Hash) -> Mark {
  claim result[..] == node[..4]

  [node[0], node[1], node[2], node[3]]
}

pub type Receipt {
  pub readonly entry: EntryNumber,
  pub readonly batch_size: BatchSize,
  pub readonly position: Size,
  salt: Salt,
  siblings: List<Hash>,
  marks: List<Mark>,  // of the document's own node, at each level below the top
  pub readonly day: Date? = none,
}
  claim @position < @batch_size
  claim @siblings.size == tree.height(@batch_size) and @marks.size == @siblings.size

pub Receipt is Json {
  is_saved = true
  null_is_none = false
}

pub fn Receipt.encode(self) -> Text {
  // It reads back as the same receipt.
  claim json.try_decode<Receipt>(result) == self

  // It means the same to the strict reader, which is the one that a verifier uses.
  claim json.is_lossless_when_strict<Receipt>() and json.means_strictly(result.bytes, self)

  json.encode(self)
}

pub spec fn Receipt.node_at(self, document: Hash, level: Int) -> Hash {
  node_above(hashes.leaf(@salt, document), @position, @siblings, level)
}

pub spec fn Receipt.replays_to(self, document: Hash, root: Hash) -> Bool {
  top = @node_at(document, @siblings.size)
  root == if @day is some(day) { hashes.dated(day, top) } else { top }
}

// The bytes that a replay hashes last.
spec fn Receipt.last_input(self, document: Hash) -> [u8] {
  top = @siblings.size
  if @day is some(day) { return hashes.dated_input(day, @node_at(document, top)) }
  if top == 0 { return hashes.leaf_input(@salt, document) }
  below = @node_at(document, top - 1)
  if tree.index_above(@position, top - 1) % 2 == 0 {
    hashes.inner_input(below, @siblings[top - 1])
  } else {
    hashes.inner_input(@siblings[top - 1], below)
  }
}

// Whoever makes a receipt reach a batch's root with another day, with a day that the batch lacks or
// without the one that it has, has found a collision in SHA-256. They may choose all the rest.
pub proof fn another_day_takes_a_collision(
  issued: Receipt,
  document: Hash,
  forged: Receipt,
  other_document: Hash,
  root: Hash,
) {
  require issued.replays_to(document, root), forged.replays_to(other_document, root)
  require forged.day != issued.day
  claim issued.last_input(document) != forged.last_input(other_document)
  claim sha256_of(issued.last_input(document)) == sha256_of(forged.last_input(other_document))

  // If only one has a day, the inputs differ in their first byte, and otherwise in the next ten.
  if issued.day is some(day) and forged.day is some(other_day) {
    top = issued.node_at(document, issued.siblings.size)
    other_top = forged.node_at(other_document, forged.siblings.size)
    hashes.each_day_has_its_own_inputs(day, top, other_day, other_top)
  }
}

pub spec fn Receipt.matches_at(self, document: Hash, root: Hash, level: Int) -> Bool {
  if 0 <= level < @marks.size {
    mark_of(@node_at(document, level)) == @marks[level]
  } else {
    @replays_to(document, root)
  }
}

pub type Verdict = yes | other_batch_size | mismatch(level: Size)

// The one verdict that's right for this document and anchor.
pub spec fn Receipt.deserves(self, verdict: Verdict, document: Hash, anchor: Anchor) -> Bool {
  match verdict {
    :other_batch_size => @batch_size != anchor.batch_size
    :yes => @batch_size == anchor.batch_size
      and every level in 0..=@siblings.size { @matches_at(document, anchor.root, level) }
    :mismatch(first) => @batch_size == anchor.batch_size
      and first <= @siblings.size
      and not @matches_at(document, anchor.root, first)
      and every level in 0..first { @matches_at(document, anchor.root, level) }
  }
}

pub fn Receipt.check(self, document: Hash, anchor: Anchor) -> Verdict {
  // Nothing but the whole anchored root gets a yes, whatever the marks say.
  claim if result is :yes {
    @replays_to(document, anchor.root) and @position < anchor.batch_size
  }

  claim (result is :other_batch_size) == (@batch_size != anchor.batch_size)
  claim if result is :yes {
    every level in 0..=@siblings.size { @matches_at(document, anchor.root, level) }
  }

  claim if result is :mismatch(first) {
    first <= @siblings.size
      and not @matches_at(document, anchor.root, first)
      and every level in 0..first { @matches_at(document, anchor.root, level) }
  }

  if @batch_size != anchor.batch_size { return :other_batch_size }
  nodes = tree.replay(hashes.leaf(@salt, document), @position, @siblings)
  for level, mark in @marks {
    if mark_of(nodes[level]) != mark { return :mismatch(level) }
  }

  top = @siblings.size
  if root_of(nodes[top], @day) == anchor.root { :yes } else { :mismatch(top) }
}

// `hash` is the SHA-256 of the file's contents. The name isn't sealed.
pub data Document { name: Text, hash: Hash, salt: Salt }

pub type Batch { pub readonly documents: List<Document>, pub readonly day: Date?, tree: Tree }
  claim @tree.leaves().size == @documents.size
  claim every i, document in @documents {
    @tree.leaves()[i] == hashes.leaf(document.salt, document.hash)
  }

pub fn Batch.new(take documents: List<Document>, day: Date?) -> Batch {
  require documents.size > 0
  claim result.documents == old documents and result.day == day

  leaves = documents.map(document => hashes.leaf(document.salt, document.hash))
  Batch { documents, day, tree: Tree(leaves) }
}

pub fn Batch.anchor(self) -> Anchor {
  Anchor { root: root_of(@tree.root(), @day), batch_size: @documents.size }
}

pub fn Batch.receipt(self, position: Size, entry: EntryNumber) -> Receipt {
  require position < @documents.size
  claim result.entry == entry and result.position == position and result.day == @day
  claim result.batch_size == @documents.size and @anchor().batch_size == @documents.size
  claim result.replays_to(@documents[position].hash, @anchor().root)
  claim result.check(@documents[position].hash, @anchor()) == :yes

  siblings = @tree.siblings(position)
  nodes = tree.replay(@tree.leaves()[position], position, siblings)
  Receipt {
    entry,
    batch_size: @documents.size,
    position,
    salt: @documents[position].salt,
    marks: nodes[..siblings.size].map(mark_of),
    siblings,
    day: @day,
  }
}

// The other documents' names, hashes and salts reach a receipt only through their salted leaves.
pub proof fn receipt_hides_others(first: Batch, second: Batch, position: Size, entry: EntryNumber) {
  require first.tree == second.tree, first.day == second.day, position < first.documents.size
  require first.documents[position].salt == second.documents[position].salt
  claim first.receipt(position, entry) == second.receipt(position, entry)
}
