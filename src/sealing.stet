// Anchors a batch in the ledger, and then saves its receipts.
import error
import io
import system
import ./connections { Connection }
import ./documents
import ./last_entry
import ./ledger { Entry, Ledger }
import ./plans { Plan }
import ./receipt_folders
import ./receipt_names
import ./receipts { Anchor, Batch }

pub type SealError =
  | number_taken(entry: Int, recorded: Int)
  | last_entry_unsaved(entry: Int, reason: Text)
  | receipts_unsaved(entry: Int, reason: Text)

pub SealError is Shown {
  fn text(self) -> LogLine {
    match self {
      :number_taken(entry, recorded) => "the ledger confirmed entry {entry}, so it has lost entry {recorded} meanwhile: restore the ledger"
      :last_entry_unsaved(entry, reason) => "it's anchored in entry {entry}, but has no receipts, since saving .last-entry failed: {system.unquoted_line(reason)}"
      :receipts_unsaved(entry, reason) => "it's anchored in entry {entry}, but saving its receipts failed: {system.unquoted_line(reason)}"
    }
  }
}

pub fn seal(edit connection: Connection, plan: Plan, out: Path) -> Entry {
  // Every append is told of the run's previous entry, which this batch's then replaces.
  claim before Ledger.append(known: sent) { sent.previous == old connection.previous }
  claim if succeeds { connection.previous == result }

  claim if succeeds { receipt_folders.save(_, result, out, plan.name) returned _ }

  claim before receipt_folders.save(batch, _, _, _) {
    documents.read_batch(plan.folder) returned batch.documents
  }

  claim before receipt_folders.save(batch, _, _, _) { batch.day == plan.day }

  // The entry is looked for and recorded in the folder that gets the receipts.
  claim before last_entry.load(opened) { io.Folder.open_to_edit(out) returned opened }
  claim before last_entry.save(opened, _) { io.Folder.open_to_edit(out) returned opened }

  // Every append is told what that folder remembers.
  claim before Ledger.append(known: sent) { last last_entry.load returned sent.recorded }

  // The folder never goes back, so no receipts in it get a number that it has had before.
  claim before last_entry.save(_, entry) {
    last last_entry.load returned recorded
      and if recorded is some(newest) { entry.number > newest.number }
  }

  // An entry can't be taken back, so first look for what would stop the receipts from being saved.
  receipt_names.check_folder(out, plan.name, is_dated: plan.day is not none)
  batch = Batch(documents.read_batch(plan.folder), plan.day)
  receipt_names.check_documents(batch.documents.map(document => document.name[..]))

  entry = confirm_and_record(edit connection, batch.anchor(), out)
  receipt_folders.save(batch, entry, out, plan.name) catch e {
    fail SealError.receipts_unsaved(entry.number, match e {
      error.Error(failure) => failure.operator_message()
      io.Error(failure) => failure.unquoted()
    })
  }

  entry
}

// Returns the anchor's entry, once both the ledger and the output folder have it on disk.
fn confirm_and_record(edit connection: Connection, anchor: Anchor, out: Path) -> Entry {
  // Clerks who share the folder take turns, so that each looks for the entry of the one before.
  folder = io.Folder.open_to_edit(out)
  _lock = folder.lock()
  recorded = last_entry.load(folder)
  entry = connection.confirm(anchor, recorded)

  // The ledger may have been cut in the instant after the library found the recorded entry.
  if recorded is some(newest) and entry.number <= newest.number {
    fail SealError.number_taken(entry.number, newest.number)
  }

  last_entry.save(folder, entry) catch e { fail SealError.last_entry_unsaved(entry.number, "{e}") }
  entry
}
