// Writes and reads one line of the ledger, which is what a .last-entry file holds:
//
//     NUMBER BATCH_SIZE UNIX_SECONDS ROOT CRC32
//
// ledger/line.rs has the same format and limits, for the ledger's own file. Neither can serve for
// both. Nothing is proved about Rust, so the claim that a damaged .last-entry is never believed
// needs the format here, and the library can't call Stet's code or see its constants.
// test/line_format.py keeps the two in step.
import codec
import crc
import ./hashes { Hash }
import ./ledger { Entry }
import ./receipts { Anchor, BatchSize, EntryNumber }

const number_digits = 20  // in each of the three numbers
const root_digits = 64
const crc_digits = 8

// Each field has a space after it, or the LF.
pub const line_bytes = 3 * (number_digits + 1) + (root_digits + 1) + (crc_digits + 1)

// The end of the year 9999. The types EntryNumber and BatchSize have the other two limits.
pub const max_seconds = 253_402_300_799

pub fn line_of(entry: Entry) -> Text {
  numbers = [entry.number, entry.anchor.batch_size, entry.sealed_at.seconds()]
  padded = numbers.map(number => number.zero_pad(number_digits))
  fields = "{padded.join(" ")} {codec.hex(entry.anchor.root)}"
  "{fields} {Int(crc.crc32(0, fields)).hex(crc_digits)}\n"
}

// Returns none unless this is exactly one intact line.
pub fn parse(line: [u8]) -> Entry? {
  claim if result is some(entry) { line_of(entry).bytes == line }

  [number_field, size_field, seconds_field, root_field, _] = line.split(' ').list() else return none
  number = try EntryNumber.of(try number_field.parse_digits(10))
  batch_size = try BatchSize.of(try size_field.parse_digits(10))
  seconds = try seconds_field.parse_digits(10)
  if seconds > max_seconds or root_field.size != root_digits { return none }
  var root: Hash = [0; 32]
  for i, byte in try codec.from_hex(root_field) { root[i] = byte }

  // Writing it again checks the CRC and the layout at once.
  entry = Entry {
    number,
    anchor: Anchor { root, batch_size },
    sealed_at: Moment.from_seconds(seconds),
  }

  if line_of(entry).bytes == line { entry } else { none }
}
