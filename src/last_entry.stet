// The file in which an output folder remembers the newest entry that was sealed into it. A ledger
// that has lost its last entries looks like any other, so only a record outside it can show that.
import codec
import crc
import file_changes
import io
import ./hashes { Hash }
import ./ledger { Entry }
import ./receipts { Anchor, BatchSize, EntryNumber }

pub const file_name = ".last-entry"

pub data Damaged { path: Text }

pub Damaged is Shown {
  fn text(self) -> LogLine { "{@path} isn't exactly one intact line of a ledger" }
}

// The ledger's own limits.
const line_bytes = 137
const max_seconds = 253_402_300_799

// The entry's line, exactly as ledger.rs writes it.
pub fn line_of(entry: Entry) -> Text {
  numbers = [entry.number, entry.anchor.batch_size, entry.sealed_at.seconds()]
  fields = "{numbers.map(number => number.zero_pad(20)).join(" ")} {codec.hex(entry.anchor.root)}"
  "{fields} {Int(crc.crc32(0, fields)).hex(8)}\n"
}

fn parse(line: [u8]) -> Entry? {
  claim if result is some(entry) { line_of(entry).bytes == line }

  if line.size != line_bytes { return none }
  number = try EntryNumber.of(try line[..20].parse_digits(10))
  batch_size = try BatchSize.of(try line[21..41].parse_digits(10))
  seconds = try line[42..62].parse_digits(10)
  if seconds > max_seconds { return none }
  var root: Hash = [0; 32]
  for i, byte in try codec.from_hex(line[63..127]) { root[i] = byte }

  // Writing it again checks the CRC and the layout at once.
  entry = Entry {
    number,
    anchor: Anchor { root, batch_size },
    sealed_at: Moment.from_seconds(seconds),
  }

  if line_of(entry).bytes == line { entry } else { none }
}

// Returns none only if nothing has the file's name. A link or a special file is a failure.
pub fn load(out: io.Folder) -> Entry? {
  claim before io.Folder.read(_, name, _) { name == ".last-entry" }
  claim if succeeds and result is none { io.Folder.read failed io.Error { reason: :missing, .. } }
  claim if succeeds and result is some(entry) {
    any io.Folder.read(_, _, _) returned contents { contents == line_of(entry).bytes }
  }

  line = out.read(file_name, line_bytes) catch e {
    if e.reason is :missing { return none }
    if e.reason is :too_large { fail Damaged { path: out.name_of(file_name) } }
    fail e
  }

  entry = parse(line) else fail Damaged { path: out.name_of(file_name) }
  entry
}

// The file is replaced whole, and is durable when this returns. `io.save` would refuse to replace
// one that a clerk with another login had saved.
pub fn save(out: io.Folder, entry: Entry) {
  options = file_changes.SaveOptions { mode: 0o666, overwrite: :any_file }
  file_changes.save_many((edit saves) => {
    saves.stage(out, file_name, options, add => add(line_of(entry)))
  })
}
