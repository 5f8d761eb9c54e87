// Checks a document and its receipt against a copy of the ledger.
import grants
import io
import json
import system
import tasks
import time { Date }
import ./documents
import ./ledger { Entry, Ledger }
import ./receipt_files { NotAReceipt, max_issued_bytes }
import ./receipts { EntryNumber, Receipt, Verdict }
import ./tree

pub type Answer =
  | checked(Receipt, Entry, Verdict)
  | other_day(Receipt, Entry, asked: Date)  // would be a yes, if no day had been asked about
  | no_such_entry(number: Int)
  | not_a_receipt(reason: Text)

pub data LedgerUnreadable { message: Text }

pub LedgerUnreadable is Shown {
  fn text(self) -> LogLine { "can't read the ledger: {system.unquoted_line(@message)}" }
}

pub fn verify(
  document: Path,
  receipt_file: Path,
  ledger_folder: grants.Readable,
  day: Date?,
) -> Answer {
  // The main claim: a forger never gets a yes.
  claim if succeeds and result is :checked(receipt, entry, :yes) {
    Ledger.find(_, receipt.entry) returned :ok(some(entry))
      and any documents.hash_file(_) returned hash { receipt.replays_to(hash, entry.anchor.root) }
  }

  // Nor does a receipt for another day than the one that was asked about, or for none.
  claim if succeeds and result is :checked(receipt, _, :yes) and day is some(asked) {
    receipt.day == asked
  }

  // A good receipt gets nothing but a yes, since every other ending needs its grounds.
  claim if succeeds and result is :checked(receipt, entry, verdict) {
    earned(receipt, entry, verdict)
  }

  claim if succeeds and result is :other_day(receipt, entry, asked) {
    day == asked and receipt.day != asked and earned(receipt, entry, :yes)
  }

  claim if succeeds and result is :no_such_entry(number) { was_asked_for_and_missing(number) }
  claim if succeeds and result is :not_a_receipt(_) { was_malformed_or_too_large() }
  claim if fails {
    documents.hash_file failed _ or io.read failed _ or find_entry failed _
  }

  // No receipt that was issued is too large to be read.
  claim before io.read(_, max_bytes) { max_bytes >= max_issued_bytes }

  // It reads only the document, the receipt and the ledger that it was given, and each only once.
  claim before documents.hash_file(path) { path == document and documents.hash_file never called }
  claim before io.read(path, _) { path == receipt_file and io.read never called }
  claim before Ledger.find(folder, _) {
    identical(folder, ledger_folder) and Ledger.find never called
  }

  claim never uses files except [documents.hash_file, io.read, Ledger.find]

  hash = documents.hash_file(document)
  receipt = receipt_files.read(receipt_file) catch NotAReceipt(e) {
    return :not_a_receipt(e.reason)
  }

  entry = find_entry(ledger_folder, receipt.entry) else return :no_such_entry(receipt.entry)
  verdict = receipt.check(hash, entry.anchor)
  if verdict is :yes and day is some(asked) and receipt.day != asked {
    return :other_day(receipt, entry, asked)
  }

  :checked(receipt, entry, verdict)
}

// The receipt is the file's, the entry is the ledger's, and the verdict is right for the document.
spec fn earned(receipt: Receipt, entry: Entry, verdict: Verdict) -> Bool {
  was_read(receipt)
    and Ledger.find(_, receipt.entry) returned :ok(some(entry))
    and any documents.hash_file(_) returned hash { receipt.deserves(verdict, hash, entry.anchor) }
}

// The receipt is the one that a file held, once each CRLF was read as LF.
spec fn was_read(receipt: Receipt) -> Bool {
  any io.read(_, _) returned contents {
    json.decode_strict<Receipt>(contents.replace("\r\n", "\n"), _, _) returned receipt
  }
}

spec fn was_asked_for_and_missing(number: Int) -> Bool {
  Ledger.find(_, number) returned :ok(none)
    and any json.decode_strict<Receipt>(_, _, _) returned receipt { receipt.entry == number }
}

spec fn was_malformed_or_too_large() -> Bool {
  json.decode_strict<Receipt> failed _
    or io.read failed io.Error { reason: :too_large, .. }
    or any io.read(_, _) returned contents {
      contents.replace("\r\n", "\n").size > max_issued_bytes
    }
}

// The task is isolated because the call panics if the library's process dies.
fn find_entry(ledger_folder: grants.Readable, number: EntryNumber) -> Entry? {
  answer = tasks.isolated(() => Ledger.find(ledger_folder, number)) catch _ {
    fail LedgerUnreadable { message: "the library stopped" }
  }

  match answer {
    :ok(found) => found
    :failed(error) => fail LedgerUnreadable { message: error.message }
    :timed_out | :canceled | :malformed => fail LedgerUnreadable {
      message: "the library didn't answer",
    }
  }
}

pub fn Answer.is_yes(self) -> Bool { self is :checked(_, _, :yes) }

pub fn Answer.line(self) -> Text {
  claim result.starts_with("yes") == @is_yes()

  // A batch's day is only the clerk's word, so a verifier is always told this too.
  claim if self is :checked(_, entry, :yes) { result.ends_with(", sealed at {entry.sealed_at}") }

  // The only day that a yes gives is the receipt's, which is part of the root.
  claim if self is :checked(receipt, entry, :yes) {
    place = "position {receipt.position} of {receipt.batch_size} in entry {entry.number}"
    if receipt.day is some(day) {
      result == "yes: {place}, day {day}, sealed at {entry.sealed_at}"
    } else {
      result == "yes: {place}, sealed at {entry.sealed_at}"
    }
  }

  match self {
    :checked(receipt, entry, :yes) => {
      dated = if receipt.day is some(day) { ", day {day}" } else { "" }
      "yes: position {receipt.position} of {receipt.batch_size} in entry {entry.number}{dated}, sealed at {entry.sealed_at}"
    }
    :checked(receipt, _, :mismatch(level)) =>
      "no: the path stops matching at level {level} {describe_level(level, receipt)}"
    :checked(receipt, entry, :other_batch_size) => "no: the receipt is for a batch of {receipt.batch_size}, but entry {entry.number} has {entry.anchor.batch_size}"
    :other_day(receipt, entry, asked) => if receipt.day is some(day) {
      "no: entry {entry.number} is for {day}, not {asked}"
    } else {
      "no: entry {entry.number} was sealed without a day"
    }
    :no_such_entry(number) => "no: this ledger has no entry {number}"
    :not_a_receipt(reason) => "no: that isn't a valid receipt: {reason}"
  }
}

fn describe_level(level: Size, receipt: Receipt) -> Str {
  if level == 0 {
    "(the document)"
  } else if level == tree.height(receipt.batch_size) {
    "(the root)"
  } else {
    "(an inner node)"
  }
}
