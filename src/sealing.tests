// These tests use the real ledger library, and a fake disk for the documents and receipts.
import file_details
import glue
import grants
import json
import sha256 { sha256 }
import system { FakeDisk }
import unix
import ./connections { ConnectionError }
import ./ledger { KnownEntries, Session }
import ./ledger_line { line_of }
import ./receipt_names { NameError }
import ./receipts { Receipt }

const contents: List<(Text, Text)> = [("box/deed", "same"), ("empty", ""), ("will", "same")]

fn disk_with_batch() -> FakeDisk {
  var disk = FakeDisk.new()
  for (name, text) in contents { disk.files["day/{name}"] = copy text.bytes }
  disk
}

with Fs, Disk, FileInfo, FileControl = disk_with_batch(), Process = unix.FakeProcess.new()

// Seals the folder day, as a run's first batch. Its receipts go in the folder `name`.
fn seal_day(name: Str = "out") -> Entry {
  var connection = Connection.open("ledger", none)
  seal(edit connection, plan_for_day(name), ".")
}

fn plan_for_day(name: Str) -> Plan { Plan { folder: "day", real_path: "/day", day: none, name } }

fn expect_good_receipts(entry_number: Int) {
  :ok(some(entry)) =
    Ledger.find(grants.readable("ledger"), entry_number) else panic("there's no such entry")
  for (name, text) in contents {
    receipt = json.decode_strict<Receipt>(Fs.files["out/{name}.receipt"])
    expect receipt.entry == entry_number and receipt.check(sha256(text), entry.anchor) == :yes
  }
}

test "every document gets a receipt for the root that the ledger holds" {
  expect seal_day().number == 1
  expect_good_receipts(1)
}

test "the ledger confirms the root before any receipt file appears" {
  _ = seal_day()
  expect Fs.mkdir called and Disk.write_at called
  expect before Fs.mkdir(_, _) { Ledger.append returned :ok(_) }
  expect before Disk.write_at(_, _, _) { Ledger.append returned :ok(_) }
}

test "the entry is recorded before any receipt file appears" {
  entry = seal_day()
  expect Fs.files[".last-entry"] == line_of(entry).bytes
  expect before Fs.mkdir(_, _) { Disk.publish called }
}

test "if the entry can't be recorded, the batch gets no receipts" {
  Fs.free_bytes = 100
  expect seal_day() fails SealError.last_entry_unsaved(1, _)
  expect io.list_names(".") == ["day"]
}

// Stands for a ledger that's emptied just after the library has found the recorded entry in it.
type CutAfterChecking {}

CutAfterChecking is Ledger {
  forward open, find

  fn append(
    self,
    session: Session,
    anchor: Anchor,
    now: Moment,
    _known: KnownEntries,
  ) -> Ledger.append {
    Ledger.append(session, anchor, now, KnownEntries {})
  }
}

test "an entry that isn't after the recorded one is neither recorded nor given receipts" {
  recorded = Entry {
    number: each(1, 2),
    anchor: Anchor { root: [7; 32], batch_size: 3 },
    sealed_at: Moment.epoch(),
  }

  last_entry.save(io.Folder.open_to_edit("."), recorded)
  with Ledger = CutAfterChecking {} {
    expect seal_day() fails SealError.number_taken(1, recorded.number)
  }

  expect Fs.files[".last-entry"] == line_of(recorded).bytes and not io.exists("out")
}

test "without a confirmation, nothing is written" {
  stranger = Entry {
    number: 1,
    anchor: Anchor { root: [7; 32], batch_size: 3 },
    sealed_at: Clock.now(),
  }

  Ledger.append.answer_next(
    each(:failed(glue.LibraryError { message: "full" }), :timed_out, :canceled, :ok(stranger))
  )
  expect seal_day() fails ConnectionError
  expect io.list_names(".") == ["day"]
}

test "old receipts are left alone, and nothing is anchored" {
  Fs.files["out/will.receipt"] = copy "old".bytes
  expect seal_day() fails NameError.has_receipts("./out")
  expect Ledger.append never called
}

test "a name that no receipt can have is refused before anything is anchored" {
  long = "box/" + "x".repeat(248)
  (added, refused) = each((copy long, copy long), ("will.receipt/a/b", "will"))
  Fs.files["day/{added}"] = []
  expect seal_day() fails NameError.no_receipt_name(refused)
  expect Ledger.append never called
}

test "a full disk leaves no receipts, and the batch can be sealed again" {
  var connection = Connection.open("ledger", none)
  Fs.free_bytes = 300  // .last-entry fits, and the receipts don't.
  expect seal(edit connection, plan_for_day("out"), ".") fails SealError.receipts_unsaved(1, _)
  expect not io.exists("out")

  Fs.free_bytes = 1_000_000
  _ = seal(edit connection, plan_for_day("out"), ".")
  expect_good_receipts(2)
}

type Leftover = own_folder | others_folder | file | broken_link

fn leave(leftover: Leftover) {
  path: Path = ".partial-tree-of-out"
  match leftover {
    :own_folder | :others_folder => io.make_private_folders(path)
    :file => io.save(path, "")
    :broken_link => file_details.make_symlink("gone", path)
  }

  if leftover is :others_folder { file_details.chown(path, 1000, none) }
}

test "whatever an unfinished save has left, a batch that's anchored gets its receipts" {
  leftover = each(Leftover.all)
  leave(leftover)
  expect seal_day().number == 1
  expect_good_receipts(1)

  // Nothing of another's is removed, and nothing more is left.
  left = io.list_names(".").filter(name => name is not ".last-entry" | "day" | "out")
  expect left.join(" ") == if leftover is :own_folder { "" } else { ".partial-tree-of-out" }
}

test "a name that marks an unfinished save is refused before anything is anchored" {
  (document, to) = each(
    (".partial-tree-of-scans", "out"),
    ("box/.partial-tree-123/scan", "out"),
    ("scan", ".partial-tree-of-day"),
  )
  Fs.files["day/{document}"] = []
  expect seal_day(to) fails NameError.reserved_name(_)
  expect Ledger.append never called
}

// Names are built from these, which are special to a file system, to std or to this program.
table NamePiece | text: Str {
  plain         | "a"
  digits        | "123"
  dot           | "."
  space         | " "
  backslash     | "\\"
  newline       | "\n"
  accent        | "é"
  git           | ".git"
  suffix        | ".receipt"
  draft         | ".partial-"
  tree_draft    | ".partial-tree-"
  tree_of       | ".Partial-Tree-Of-"
  last_entry    | "last-entry"
}

test "whatever the names, a batch that's anchored gets its receipts" {
  name = each(NamePiece.all).text + each(NamePiece.all).text
  if name == ".." { return }  // No file can have this name.

  (document, to) = each(
    (copy name, "out"),
    ("{name}/scan", "out"),
    ("box/{name}/in/scan", "out"),
    ("scan", copy name),
  )
  Fs.files["day/{document}"] = []
  _ = seal_day(to) catch _ {
    expect Ledger.append never called

    // Every other name can be sealed.
    expect name.lower_ascii().starts_with(".partial-") or to == ".last-entry"
    return
  }

  expect Fs.files.has("{to}/{document}.receipt")
}
