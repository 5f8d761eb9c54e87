import codec
import crc
import file_details
import system { FakeDisk }
import ./ledger_line { max_seconds }
import ./receipts { Anchor, EntryNumber }

with Fs, Disk, FileInfo, FileControl = FakeDisk.new()

// This is from a real ledger.
const tuesday_line = "00000000000000000002 00000000000000000002 00000000001799139600 3ace5a7c54ccaeb018d593e1068863db37b9e316faddd5e09929bc5fa6db2c2f c5713055\n"

fn tuesday() -> Entry {
  var root = [u8(0); 32]
  root_field = tuesday_line.split(' ').list()[3]
  for i, byte in codec.from_hex(root_field) else panic("it's hex") { root[i] = byte }
  Entry {
    number: 2,
    anchor: Anchor { root, batch_size: 2 },
    sealed_at: Moment.from_seconds(1_799_139_600),
  }
}

fn issued() -> io.Folder { io.Folder.open_or_create("issued") }

test "the file holds the entry's line, as the ledger has it" {
  save(issued(), tuesday())
  expect Fs.files["issued/.last-entry"] == tuesday_line.bytes
  expect io.list_names("issued") == [".last-entry"]
}

test "a clerk replaces the file even if they may only read it, as they may another clerk's" {
  issued().save(file_name, line_of(Entry { ..tuesday(), number: 1 }), mode: 0o444)
  save(issued(), tuesday())
  expect Fs.files["issued/.last-entry"] == tuesday_line.bytes
}

test "a folder without the file remembers nothing" { expect load(issued()) is none }

test "whatever entry is saved is read back" (number: EntryNumber, anchor: Anchor, seconds: u32) {
  entry = Entry { number, anchor, sealed_at: Moment.from_seconds(each(Int(seconds), max_seconds)) }
  save(issued(), entry)
  expect load(issued()) == entry
}

fn expect_damaged(contents: [u8]) {
  Fs.files["issued/.last-entry"] = copy contents
  expect load(issued()) fails Damaged { path: "issued/.last-entry" }
}

test "a line with any bit wrong is damaged" {
  for at in 0..line_bytes {
    for bit in 0..8 {
      var line = copy tuesday_line.bytes
      line[at] ^= u8(1) << bit
      expect_damaged(line)
    }
  }
}

test "so is less than a line, or more" {
  for size in 0..line_bytes { expect_damaged(tuesday_line[..size]) }
  for more in ["\n", " ", tuesday_line] { expect_damaged(tuesday_line + more) }
  expect_damaged(tuesday_line.replace("\n", "\r\n"))
}

test "so is a number that no ledger can hold, even under a good CRC" {
  numbers = each(
    "00000000000000000000 00000000000000000001 00000000000000000000",
    "-0000000000000000001 00000000000000000001 00000000000000000000",
    "99999999999999999999 00000000000000000001 00000000000000000000",
    "00000000000000000001 00000000000000000000 00000000000000000000",
    "00000000000000000001 00072057594037927937 00000000000000000000",
    "00000000000000000001 00000000000000000001 00000000253402300800",
  )
  fields = "{numbers} {"ab".repeat(32)}"
  expect_damaged("{fields} {Int(crc.crc32(0, fields)).hex(8)}\n")
}

test "so is a root of another size, even if the line's own size is right" {
  (zeros, root_bytes) = each((17, 33), (21, 31))
  fields = "{"0".repeat(zeros)}1 {1.zero_pad(20)} {0.zero_pad(20)} {"ab".repeat(root_bytes)}"
  line = "{fields} {Int(crc.crc32(0, fields)).hex(8)}\n"
  expect line.size == line_bytes
  expect_damaged(line)
}

type Obstacle = denied | folder | broken_link

test "a file that can't be read isn't taken for a missing one" {
  out = issued()
  match each(Obstacle.all) {
    :denied => {
      save(out, tuesday())
      Fs.denied = ["issued/.last-entry"]
    }
    :folder => out.make_folders(file_name)
    :broken_link => file_details.make_symlink("gone", "issued/.last-entry")
  }

  expect load(out) fails io.Error { path: "issued/.last-entry", .. }
}
