import sha256 { sha256 }
import ./receipt_files

const friday = Date { year: 2026, month: 12, day: 18 }

fn batch_of(contents: [Text], day: Date? = none) -> Batch {
  documents = List.filled_by(contents.size, i => Document {
    name: "{i}",
    hash: sha256(contents[i]),
    salt: [u8(i); 16],
  })

  Batch(documents, day)
}

// It has an odd size, an empty document and a duplicate. Its tree has three levels above the
// leaves.
fn five() -> Batch { batch_of(["deed", "", "will", "deed", "lease"]) }

test "a receipt fits its own document, and no other" {
  batch = batch_of(List.filled_by(each(1..=33), i => "document {i}"), each(none, friday))
  for position in 0..batch.documents.size {
    receipt = json.decode_strict<Receipt>(batch.receipt(position, 7).encode())
    for other, document in batch.documents {
      expect receipt.check(document.hash, batch.anchor())
        == if other == position { :yes } else { :mismatch(0) }
    }
  }
}

test "a receipt doesn't show that its neighbor is a duplicate" {
  batch = batch_of(["deed", "deed"])
  expect batch.receipt(0, 1).siblings != batch.receipt(1, 1).siblings
}

test "a wrong sibling shows at the level above it" {
  level = each(0..3)
  var receipt = five().receipt(each(0, 3), 1)
  receipt.siblings[level][31] ^= 1
  expect receipt.check(sha256("deed"), five().anchor()) == :mismatch(level + 1)
}

test "a wrong position shows above the level where it takes the wrong side" {
  level = each(0..3)
  moved = Receipt { ..five().receipt(0, 1), position: 1 << level }
  expect moved.check(sha256("deed"), five().anchor()) == :mismatch(level + 1)
}

test "a wrong mark shows at its own level" {
  level = each(0..3)
  var receipt = five().receipt(1, 1)
  receipt.marks[level][3] ^= 1
  expect receipt.check(sha256(""), five().anchor()) == :mismatch(level)
}

test "a forger's own receipt stops matching at the root" {
  forged = batch_of(["forged deed", "", "will", "deed", "lease"]).receipt(0, 1)
  expect forged.check(sha256("forged deed"), five().anchor()) == :mismatch(3)
}

test "a receipt can't claim another batch size, even one of the same height" {
  receipt = Receipt { ..five().receipt(0, 1), batch_size: each(6, 7, 8) }
  expect receipt.check(sha256("deed"), five().anchor()) == :other_batch_size
}

test "the longest receipt fits in the bytes that verify claims to read" {
  receipt = Receipt {
    entry: Int.max_value(),
    batch_size: Size.largest(),
    position: Size.largest() - 1,
    salt: [255; 16],
    siblings: List.filled(56, [255; 32]),
    marks: List.filled(56, [255; 4]),
    day: friday,
  }

  expect json.decode_strict<Receipt>(receipt.encode()) == receipt
  expect "{receipt.encode()}\n".size <= receipt_files.max_issued_bytes
}

test "a receipt whose shape is wrong can't be read" {
  (before, after) = each(
    (`"position":0`, `"position":5`),
    (`"position":0`, `"position":-1`),
    (`"batch_size":5`, `"batch_size":4`),
    (`"batch_size":5`, `"batch_size":9`),
    (`"batch_size":5`, `"batch_size":0`),
    (`"batch_size":5`, `"batch_size":72057594037927936`),
    (`"entry":1`, `"entry":0`),
    (`"marks":[`, `"marks":["AAAAAA==",`),
  )
  text = five().receipt(0, 1).encode().replace(before, after)
  expect json.decode_strict<Receipt>(text) fails json.Error { .. }
}

test "a day adds one field to a receipt, and changes nothing else in it" (day: Date) {
  contents: List<Text> = ["deed", "", "will"]
  position = each(0..3)
  undated = batch_of(contents).receipt(position, 1).encode()
  expect not undated.contains(`"day"`)
  expect batch_of(contents, day).receipt(position, 1).encode()
    == undated.replace("}", ",\"day\":\"{day}\"}")
}

test "a day that's changed, added or removed shows at the top" (sealed: Date?, shown: Date?) {
  (size, top) = each((1, 0), (2, 1), (5, 3))
  batch = batch_of(List.filled(size, "deed"), sealed)
  receipt = Receipt { ..batch.receipt(size - 1, 1), day: shown }
  expect receipt.check(sha256("deed"), batch.anchor())
    == if shown == sealed { :yes } else { :mismatch(top) }
}

test "a receipt whose day isn't one can't be read" {
  value = each(
    `"2026-02-29"`,
    `"2026-13-01"`,
    `"2026-12-8"`,
    `"2026/12/18"`,
    `"20261218"`,
    `"+2026-12-18"`,
    `" 2026-12-18"`,
    `"2026-12-18\n"`,
    `"2026-12-18T00:00:00Z"`,
    `"folder"`,
    `""`,
    `20805`,
    `null`,
    `"2026-12-18","day":"2026-12-21"`,
  )
  text = batch_of(["deed"], friday).receipt(0, 1).encode().replace(`"2026-12-18"`, value)
  expect json.decode_strict<Receipt>(text) fails json.Error { .. }
}
