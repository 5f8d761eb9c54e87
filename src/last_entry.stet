// The file in which an output folder remembers the newest entry that was sealed into it. A ledger
// that has lost its last entries looks like any other, so only a record outside it can show that.
import codec
import crc
import file_changes
import io
import ./ledger { Entry }

pub const file_name = ".last-entry"

// The entry's line, exactly as ledger.rs writes it.
pub fn line_of(entry: Entry) -> Text {
  numbers = [entry.number, entry.anchor.batch_size, entry.sealed_at.seconds()]
  fields = "{numbers.map(number => number.zero_pad(20)).join(" ")} {codec.hex(entry.anchor.root)}"
  "{fields} {Int(crc.crc32(0, fields)).hex(8)}\n"
}

// The file is replaced whole, and is durable when this returns. `io.save` would refuse to replace
// one that a clerk with another login had saved.
pub fn save(out: io.Folder, entry: Entry) {
  options = file_changes.SaveOptions { mode: 0o666, overwrite: :any_file }
  file_changes.save_many((edit saves) => {
    saves.stage(out, file_name, options, add => add(line_of(entry)))
  })
}
