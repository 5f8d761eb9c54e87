// The rules for the folders that `seal` is given: the ledger's, the output folder and the batches.
import cli
import error
import io
import system
import ./last_entry
import ./ledger

// Otherwise a batch would seal the ledger or old receipts, or the ledger library could change
// documents or receipts.
pub fn check_apart(first: cli.File, second: cli.File) {
  if io.is_within(first.path(), second.path()) or io.is_within(second.path(), first.path()) {
    fail error.other(
      "{first} and {second} have to be separate folders, with neither inside the other"
    )
  }
}

pub fn check_batch(batch: cli.File, ledger_folder: cli.File, out: cli.File) {
  _ = io.Folder.open_to_read(batch.path())  // A mistyped name fails before anything is anchored.
  check_apart(batch, ledger_folder)
  check_apart(batch, out)
}

// Makes the ledger's folder and the output folder, unless they look swapped.
pub fn prepare(ledger_folder: Path, out: Path) {
  check_not_swapped(ledger_folder, out)
  io.make_folders(ledger_folder)
  io.sync_parent(ledger_folder)  // The runtime may have made it already, to grant it.
  make_output_folder(out)
}

// Otherwise a second ledger would begin, or receipts would lie in the folder that verifiers get.
fn check_not_swapped(ledger_folder: Path, out: Path) {
  strays = [find_file(ledger_folder, last_entry.file_name), find_file(out, ledger.file_name)]
  found = strays.filter_map(path => path)
  if not found.is_empty() {
    paths = system.unquoted_line(found.join(" and "))
    fail error.other("found {paths}: are --ledger and --out swapped?")
  }
}

// Returns the file's path, if it's there. A folder doesn't count, since a batch may have any name.
fn find_file(folder: Path, name: Str) -> Text? {
  if not io.exists(folder) { return none }
  opened = io.Folder.open_to_read(folder)
  stat = try opened.stat(name)
  if stat.kind == :folder { none } else { opened.name_of(name) }
}

// A new one is private. `make_private_folders` would warn of one that exists and is shared, or
// refuse it if it's another clerk's.
fn make_output_folder(out: Path) {
  if io.exists(out) { io.make_folders(out) } else { io.make_private_folders(out) }
}
