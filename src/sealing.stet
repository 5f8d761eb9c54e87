// Anchors a batch in the ledger, and then saves its receipts.
import error
import grants
import io
import system
import tasks
import time { Date }
import ./documents
import ./last_entry
import ./ledger { Entry, KnownEntries, Ledger, Session }
import ./receipt_folders
import ./receipt_names
import ./receipts { Anchor, Batch }

// How often a library that keeps dying is asked to open the ledger, or is sent one batch's anchor.
const max_tries = 3

pub type SealError =
  | cant_open_ledger(reason: Text)
  | ledger_failed(message: Text)
  | unconfirmed
  | keeps_stopping
  | wrong_confirmation
  | number_taken(entry: Int, recorded: Int)
  | last_entry_unsaved(entry: Int, reason: Text)
  | receipts_unsaved(entry: Int, reason: Text)

pub SealError is Shown {
  fn text(self) -> LogLine {
    match self {
      :cant_open_ledger(reason) => "can't open the ledger: {system.unquoted_line(reason)}"
      :ledger_failed(message) => "the ledger failed: {system.unquoted_line(message)}"
      :unconfirmed => "the ledger didn't confirm the root"
      :keeps_stopping => "the ledger library stopped {max_tries} times without confirming the root"
      :wrong_confirmation => "the ledger confirmed another batch's root"
      :number_taken(entry, recorded) => "the ledger confirmed entry {entry}, so it has lost entry {recorded} meanwhile: restore the ledger"
      :last_entry_unsaved(entry, reason) => "it's anchored in entry {entry}, but has no receipts, since saving .last-entry failed: {system.unquoted_line(reason)}"
      :receipts_unsaved(entry, reason) => "it's anchored in entry {entry}, but saving its receipts failed: {system.unquoted_line(reason)}"
    }
  }
}

// Carries a session out of the isolated task that opened it, whose result has to be copyable.
shared type Slot { session: Session? = none }
shared port Handover = Slot { put, remove }

fn Slot.put(edit self, take session: Session) { @session = session }
fn Slot.remove(edit self) -> Session? { @session.take() }

// If the library's process dies, the call panics, and the next one starts a new process. This
// doesn't use `reopen.after_crash`, under which a death during the first call ends the program.
pub fn open_session(ledger_folder: grants.Writable, recorded: Entry?) -> Session {
  with Handover = Slot {} {
    for _ in 0..max_tries {
      tasks.isolated(
        () => Handover.put(open_once(ledger_folder, recorded))
      ) catch tasks.StopReport(_) {
        continue
      }

      return Handover.remove() else panic("the task put it there")
    }
  }

  fail SealError.cant_open_ledger("the library stopped {max_tries} times")
}

fn open_once(ledger_folder: grants.Writable, recorded: Entry?) -> Session {
  match take Session.open(ledger_folder, recorded) {
    :ok(session) => session
    :failed(error) => fail SealError.cant_open_ledger(error.message)
    :timed_out | :canceled | :malformed =>
      fail SealError.cant_open_ledger("the library didn't answer")
  }
}

// Seals the documents in `folder`. Their receipts go in a new folder in `out`, called `name`.
// `previous` is the entry of the run's last batch, which the ledger still has to have.
pub fn seal(
  edit session: Session,
  ledger_folder: grants.Writable,
  folder: Path,
  day: Date?,
  out: Path,
  name: Str,
  previous: Entry?,
) -> Entry {
  claim before Ledger.append(known: sent) { sent.previous == previous }
  claim if succeeds { receipt_folders.save(_, result, out, name) returned _ }

  claim before receipt_folders.save(batch, _, _, _) {
    documents.read_batch(folder) returned batch.documents
  }

  claim before receipt_folders.save(batch, _, _, _) { batch.day == day }

  // The entry is looked for and recorded in the folder that gets the receipts.
  claim before last_entry.load(opened) { io.Folder.open_to_edit(out) returned opened }
  claim before last_entry.save(opened, _) { io.Folder.open_to_edit(out) returned opened }

  // Every append is told what that folder remembers.
  claim before Ledger.append(known: sent) { last last_entry.load returned sent.recorded }

  // The folder never goes back, so no receipts in it get a number that it has had before.
  claim before last_entry.save(_, entry) {
    last last_entry.load returned recorded
      and if recorded is some(newest) { entry.number > newest.number }
  }

  // An entry can't be taken back, so first look for what would stop the receipts from being saved.
  receipt_names.check_folder(out, name, is_dated: day is not none)
  batch = Batch(documents.read_batch(folder), day)
  receipt_names.check_documents(batch.documents.map(document => document.name[..]))

  entry = confirm_and_record(edit session, ledger_folder, batch.anchor(), previous, out)
  receipt_folders.save(batch, entry, out, name) catch e {
    fail SealError.receipts_unsaved(entry.number, match e {
      error.Error(failure) => failure.operator_message()
      io.Error(failure) => failure.unquoted()
    })
  }

  entry
}

// Returns the anchor's entry, once both the ledger and the output folder have it on disk.
fn confirm_and_record(
  edit session: Session,
  ledger_folder: grants.Writable,
  anchor: Anchor,
  previous: Entry?,
  out: Path,
) -> Entry {
  // Clerks who share the folder take turns, so that each looks for the entry of the one before.
  folder = io.Folder.open_to_edit(out)
  _lock = folder.lock()
  recorded = last_entry.load(folder)
  entry = confirm(edit session, ledger_folder, anchor, KnownEntries { recorded, previous })

  // The ledger may have been cut in the instant after the library found the recorded entry.
  if recorded is some(newest) and entry.number <= newest.number {
    fail SealError.number_taken(entry.number, newest.number)
  }

  last_entry.save(folder, entry) catch e { fail SealError.last_entry_unsaved(entry.number, "{e}") }
  entry
}

// If the library's process dies, the call panics and the session is lost, so it's reopened. Asking
// again is safe, because an anchor that reached the ledger keeps its entry. A failure that the
// library reports isn't retried, since a second sync can succeed after the first has lost the data.
fn confirm(
  edit session: Session,
  ledger_folder: grants.Writable,
  anchor: Anchor,
  known: KnownEntries,
) -> Entry {
  for attempt in 0..max_tries {
    if attempt > 0 { session = open_session(ledger_folder, none) }  // The append checks.
    answer = tasks.isolated(() => session.append(anchor, Clock.now(), known)) catch _ { continue }

    match answer {
      :ok(entry) => {
        if entry.anchor != anchor { fail SealError.wrong_confirmation }
        return entry
      }
      :failed(error) => fail SealError.ledger_failed(error.message)
      :timed_out | :canceled | :malformed => fail SealError.unconfirmed
    }
  }

  fail SealError.keeps_stopping
}
