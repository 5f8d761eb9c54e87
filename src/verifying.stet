// Checks a document and its receipt against a copy of the ledger.
import grants
import io
import json
import system
import ./documents
import ./ledger { Entry, Ledger }
import ./receipts { Receipt, Verdict }
import ./tree

pub type Answer =
  | checked(Receipt, Entry, Verdict)
  | no_such_entry(number: Int)
  | not_a_receipt(reason: Text)

pub data LedgerUnreadable { message: Text }

pub LedgerUnreadable is Shown {
  fn text(self) -> LogLine { "can't read the ledger: {system.unquoted_line(@message)}" }
}

// No receipt is near this size, and a document that's given in its place may be huge.
const max_receipt_bytes = 1 << 20

pub fn verify(document: Path, receipt_file: Path, ledger_folder: grants.Readable) -> Answer {
  claim if succeeds and result is :checked(receipt, entry, :yes) {
    Ledger.find(_, receipt.entry) returned some(entry)
      and any documents.hash_file(_) returned hash { receipt.replays_to(hash, entry.anchor.root) }
  }

  hash = documents.hash_file(document)
  text = io.read(receipt_file, max_receipt_bytes) catch io.Error { reason: :too_large, .. } {
    return :not_a_receipt("it's too large")
  }

  receipt = json.decode_strict<Receipt>(text) catch e { return :not_a_receipt("{e}") }
  found = Ledger.find(ledger_folder, receipt.entry) catch e {
    fail LedgerUnreadable { message: e.message }
  }

  entry = found else return :no_such_entry(receipt.entry)
  verdict = receipt.check(hash, entry.anchor)
  :checked(receipt, entry, verdict)
}

pub fn Answer.is_yes(self) -> Bool { self is :checked(_, _, :yes) }

pub fn Answer.line(self) -> Text {
  claim result.starts_with("yes") == @is_yes()

  match self {
    :checked(receipt, entry, :yes) => "yes: position {receipt.position} of {receipt.batch_size} in entry {entry.number}, sealed at {entry.sealed_at}"
    :checked(receipt, _, :mismatch(level)) =>
      "no: the path stops matching at level {level} {describe_level(level, receipt)}"
    :checked(receipt, entry, :other_batch_size) => "no: the receipt is for a batch of {receipt.batch_size}, but entry {entry.number} has {entry.anchor.batch_size}"
    :no_such_entry(number) => "no: this ledger has no entry {number}"
    :not_a_receipt(reason) => "no: that isn't a valid receipt: {reason}"
  }
}

fn describe_level(level: Size, receipt: Receipt) -> Str {
  if level == 0 {
    "(the document)"
  } else if level == tree.height(receipt.batch_size) {
    "(the root)"
  } else {
    "(an inner node)"
  }
}
