// Anchors a batch in the ledger, and then saves its receipts.
import codec
import error
import file_trees
import grants
import io
import system
import tasks
import time { Date }
import ./documents
import ./last_entry
import ./ledger { Entry, Ledger, Session }
import ./receipts { Anchor, Batch }

const receipt_suffix = ".receipt"

// The longest name that the usual file systems allow.
const max_file_name_bytes = 255

// How often a library that keeps dying is asked to open the ledger, or is sent one batch's anchor.
const max_tries = 3

pub type SealError =
  | has_receipts(folder: Text)
  | long_folder_name
  | no_receipt_name(document: Text)
  | reserved_name(name: Text)
  | named_like_last_entry
  | cant_open_ledger(reason: Text)
  | ledger_failed(message: Text)
  | unconfirmed
  | keeps_stopping
  | wrong_confirmation
  | number_taken(entry: Int, recorded: Int)
  | last_entry_unsaved(entry: Int, reason: Text)
  | receipts_unsaved(entry: Int, reason: Text)

pub SealError is Shown {
  fn text(self) -> LogLine {
    match self {
      :has_receipts(folder) => "{folder} already exists, and receipts are never replaced"
      :long_folder_name => "rename the batch: with its day in front, its name is too long"
      :no_receipt_name(document) => "rename {document}: its receipt's name is too long or is taken"
      :reserved_name(name) => "rename the part of {name} that looks like an unfinished save"
      :named_like_last_entry => "rename the batch: the output folder needs the name .last-entry"
      :cant_open_ledger(reason) => "can't open the ledger: {system.unquoted_line(reason)}"
      :ledger_failed(message) => "the ledger failed: {system.unquoted_line(message)}"
      :unconfirmed => "the ledger didn't confirm the root"
      :keeps_stopping => "the ledger library stopped {max_tries} times without confirming the root"
      :wrong_confirmation => "the ledger confirmed another batch's root"
      :number_taken(entry, recorded) => "the ledger confirmed entry {entry}, so it has lost entry {recorded} meanwhile: restore the ledger"
      :last_entry_unsaved(entry, reason) => "it's anchored in entry {entry}, but has no receipts, since saving .last-entry failed: {system.unquoted_line(reason)}"
      :receipts_unsaved(entry, reason) => "it's anchored in entry {entry}, but saving its receipts failed: {system.unquoted_line(reason)}"
    }
  }
}

// Carries a session out of the isolated task that opened it, whose result has to be copyable.
shared type Slot { session: Session? = none }
shared port Handover = Slot { put, remove }

fn Slot.put(edit self, take session: Session) { @session = session }
fn Slot.remove(edit self) -> Session? { @session.take() }

// If the library's process dies, the call panics, and the next one starts a new process. This
// doesn't use `reopen.after_crash`, under which a death during the first call ends the program.
pub fn open_session(ledger_folder: grants.Writable, recorded: Entry?) -> Session {
  with Handover = Slot {} {
    for _ in 0..max_tries {
      tasks.isolated(
        () => Handover.put(open_once(ledger_folder, recorded))
      ) catch tasks.StopReport(_) {
        continue
      }

      return Handover.remove() else panic("the task put it there")
    }
  }

  fail SealError.cant_open_ledger("the library stopped {max_tries} times")
}

fn open_once(ledger_folder: grants.Writable, recorded: Entry?) -> Session {
  match take Session.open(ledger_folder, recorded) {
    :ok(session) => session
    :failed(error) => fail SealError.cant_open_ledger(error.message)
    :timed_out | :canceled | :malformed =>
      fail SealError.cant_open_ledger("the library didn't answer")
  }
}

// Seals the documents in `folder`. Their receipts go in a new folder in `out`, called `name`.
// `previous` is the entry of the run's last batch, which the ledger still has to have.
pub fn seal(
  edit session: Session,
  ledger_folder: grants.Writable,
  folder: Path,
  day: Date?,
  out: Path,
  name: Str,
  previous: Entry?,
) -> Entry {
  claim before Ledger.append(previous: sent) { sent == previous }
  claim if succeeds {
    save_receipts(_, result, out, receipt_folder(out, name)) returned _
  }

  claim before save_receipts(batch, _, _, _) {
    documents.read_batch(folder) returned batch.documents
  }

  claim before save_receipts(batch, _, _, _) { batch.day == day }

  // The entry is looked for and recorded in the folder that gets the receipts.
  claim before last_entry.load(opened) { io.Folder.open_to_edit(out) returned opened }
  claim before last_entry.save(opened, _) { io.Folder.open_to_edit(out) returned opened }

  // Every append is told what that folder remembers.
  claim before Ledger.append(recorded: sent) { last last_entry.load returned sent }

  // The folder never goes back, so no receipts in it get a number that it has had before.
  claim before last_entry.save(_, entry) {
    last last_entry.load returned recorded
      and if recorded is some(newest) { entry.number > newest.number }
  }

  // An entry can't be taken back, so first look for what would stop the receipts from being saved.
  to = receipt_folder(out, name)
  if name == last_entry.file_name { fail SealError.named_like_last_entry }
  if day is not none and is_too_long(name) { fail SealError.long_folder_name }
  if io.stat_no_follow(to) is not none { fail SealError.has_receipts("{to}") }
  if is_reserved(name) { fail SealError.reserved_name(name) }
  batch = Batch(documents.read_batch(folder), day)
  check_receipt_names(batch.documents.map(document => document.name[..]))

  entry = confirm_and_record(edit session, ledger_folder, batch.anchor(), previous, out)
  save_receipts(batch, entry, out, to) catch e {
    fail SealError.receipts_unsaved(entry.number, match e {
      error.Error(failure) => failure.operator_message()
      io.Error(failure) => failure.unquoted()
    })
  }

  entry
}

fn receipt_folder(out: Path, name: Str) -> Path { "{out}/{name}" }

fn last_name(path: Str) -> Str { path.cut_last('/').1 else path }

fn is_too_long(name: Str) -> Bool { system.raw_name_bytes(name).size > max_file_name_bytes }

// A tree that's being saved can't have such a name, or hold one.
fn is_reserved(name: Str) -> Bool { file_trees.is_unfinished(system.raw_name_bytes(name)) }

// The receipt of a document named deed can't be saved if the batch also has a folder deed.receipt.
fn check_receipt_names(names: [Str]) {
  var folders = Set<Text>()
  for name in names {
    var below = name
    while below.cut_last('/') is (above, some(_)) {
      folders.add(above)
      below = above
    }
  }

  for name in names {
    receipt = name + receipt_suffix
    if receipt.split('/').any(is_reserved) { fail SealError.reserved_name(name) }
    if is_too_long(last_name(receipt)) or folders.has(receipt) {
      fail SealError.no_receipt_name(name)
    }
  }
}

// Returns the anchor's entry, once both the ledger and the output folder have it on disk.
fn confirm_and_record(
  edit session: Session,
  ledger_folder: grants.Writable,
  anchor: Anchor,
  previous: Entry?,
  out: Path,
) -> Entry {
  // Clerks who share the folder take turns, so that each looks for the entry of the one before.
  folder = io.Folder.open_to_edit(out)
  _lock = folder.lock()
  recorded = last_entry.load(folder)
  entry = confirm(edit session, ledger_folder, anchor, previous, recorded)

  // The ledger may have been cut in the instant after the library found the recorded entry.
  if recorded is some(newest) and entry.number <= newest.number {
    fail SealError.number_taken(entry.number, newest.number)
  }

  last_entry.save(folder, entry) catch e { fail SealError.last_entry_unsaved(entry.number, "{e}") }
  entry
}

// If the library's process dies, the call panics and the session is lost, so it's reopened. Asking
// again is safe, because an anchor that reached the ledger keeps its entry. A failure that the
// library reports isn't retried, since a second sync can succeed after the first has lost the data.
fn confirm(
  edit session: Session,
  ledger_folder: grants.Writable,
  anchor: Anchor,
  previous: Entry?,
  recorded: Entry?,
) -> Entry {
  for attempt in 0..max_tries {
    if attempt > 0 { session = open_session(ledger_folder, none) }  // The append checks.
    answer = tasks.isolated(() => session.append(anchor, Clock.now(), previous, recorded)) catch _ {
      continue
    }

    match answer {
      :ok(entry) => {
        if entry.anchor != anchor { fail SealError.wrong_confirmation }
        return entry
      }
      :failed(error) => fail SealError.ledger_failed(error.message)
      :timed_out | :canceled | :malformed => fail SealError.unconfirmed
    }
  }

  fail SealError.keeps_stopping
}

// A folder is built in a private one that's named for it. Another clerk's stopped run may have left
// that behind, and it can't be opened, removed or told from one that's in use. So the receipts are
// then saved under a name that no other run has, and renamed.
fn save_receipts(batch: Batch, entry: Entry, out: Path, to: Path) {
  claim if succeeds {
    save_folder(_, entry, to) returned _ or io.rename_new(_, to, _) returned _
  }

  // Only a whole folder gets the name, and nothing is replaced or removed but this call's own.
  claim before io.rename_new(from, _, _) { save_folder(_, entry, from) returned _ }
  claim before io.remove_tree(path, _) { save_folder(_, entry, path) returned _ }
  claim never uses files except [save_folder, io.rename_new, io.remove_tree]

  save_folder(batch, entry, to) catch error.Error { code: "busy" | "denied", .. } {
    spare = receipt_folder(out, ".receipts-for-{codec.hex(entry.anchor.root)}")
    save_folder(batch, entry, spare)
    io.rename_new(spare, to) catch e {
      io.remove_tree(spare)
      fail e
    }
  }
}

// The folder appears whole or not at all. It mirrors the batch, so the limits that guard against a
// hostile archive are lifted.
fn save_folder(batch: Batch, entry: Entry, to: Path) {
  options = system.TreeOptions {
    max_total_bytes: Size.largest(),
    max_entries: Size.largest(),
    max_name_bytes: Size.largest(),
    max_depth: Size.largest(),
    allow_control_chars: true,
    mode: 0o666,
  }

  file_trees.save_tree_with(to, options, (edit folder) => add_receipts(edit folder, batch, entry))
}

fn add_receipts(edit folder: file_trees.TreeWriter, batch: Batch, entry: Entry) {
  // Each file is named for the document whose receipt has just been made, and none is left out.
  claim before file_trees.TreeWriter.add_file(_, name, _, _) {
    last Batch.receipt returned receipt
      and receipt.position < batch.documents.size
      and name == batch.documents[receipt.position].name + ".receipt"
  }

  claim if succeeds {
    every document in batch.documents {
      file_trees.TreeWriter.add_file(_, document.name + ".receipt", _, _) returned _
    }
  }

  for position, document in batch.documents {
    text = batch.receipt(position, entry.number).encode()
    folder.add_file(document.name + receipt_suffix, fill: add => add("{text}\n"))
  }
}
