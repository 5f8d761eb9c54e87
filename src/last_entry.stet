// The file in which an output folder remembers the newest entry that was sealed into it. A ledger
// that has lost its last entries looks like any other, so only a record outside it can show that.
import file_changes
import io
import ./ledger { Entry }
import ./ledger_line { line_bytes, line_of }

pub const file_name = ".last-entry"

pub data Damaged { path: Text }

pub Damaged is Shown {
  fn text(self) -> LogLine { "{@path} isn't exactly one intact line of a ledger" }
}

// Returns none only if nothing has the file's name. A link or a special file is a failure.
pub fn load(out: io.Folder) -> Entry? {
  claim before io.Folder.read(_, name, _) { name == ".last-entry" }
  claim if succeeds and result is none { io.Folder.read failed io.Error { reason: :missing, .. } }
  claim if succeeds and result is some(entry) {
    any io.Folder.read(_, _, _) returned contents { contents == line_of(entry).bytes }
  }

  line = out.read(file_name, line_bytes) catch e {
    if e.reason is :missing { return none }
    if e.reason is :too_large { fail Damaged { path: out.name_of(file_name) } }
    fail e
  }

  entry = ledger_line.parse(line) else fail Damaged { path: out.name_of(file_name) }
  entry
}

// The file is replaced whole, and is durable when this returns. `io.save` would refuse to replace
// one that a clerk with another login had saved.
pub fn save(out: io.Folder, entry: Entry) {
  options = file_changes.SaveOptions { mode: 0o666, overwrite: :any_file }
  file_changes.save_many((edit saves) => {
    saves.stage(out, file_name, options, add => add(line_of(entry)))
  })
}
