// receipts seal BATCH... --ledger FOLDER --out FOLDER [--day DAY | --day folder]
// receipts verify DOCUMENT RECEIPT --against FOLDER [--day DAY]
import cli
import codec
import grants
import io
import system
import time { Date }
import ./connections { Connection }
import ./days
import ./folders
import ./last_entry
import ./ledger { Entry, Ledger }
import ./receipt_folders
import ./receipts { Batch }
import ./sealing
import ./verifying

// No receipt is written before the ledger confirms its root's entry, and each names that entry.
claim before receipt_folders.save(batch, entry, _, _) {
  entry.anchor == batch.anchor() and Ledger.append returned :ok(entry)
}

claim before Batch.receipt(batch, _, number) {
  any Ledger.append returned :ok(entry) {
    entry.anchor == batch.anchor() and entry.number == number
  }
}

// An output folder only records an entry that's confirmed, so a kill can't leave it ahead of the
// ledger. And it has no receipts that it hasn't recorded.
claim before last_entry.save(_, entry) { Ledger.append returned :ok(entry) }
claim before receipt_folders.save(_, entry, _, _) { last_entry.save(_, entry) returned _ }

claim never uses files except [
  files.read,
  io.Folder.lock,
  io.Folder.open_to_edit,
  io.make_folders,
  io.make_private_folders,
  io.sync_parent,
  last_entry.save,
  Ledger,
  receipt_folders.save,
]

// Seals batches of documents in a ledger, and gives each document a receipt.
type Command =
  | seal(batches: Batches, Seal)  // anchor each batch folder, and write its receipts
  | verify(document: cli.File, receipt: cli.File, Verify)  // say whether a document was sealed

type Batches = List<cli.File> where it.size > 0

data Seal {
  ledger: cli.File,   // the ledger's folder, which is created if it's missing
  out: cli.File,      // gets a folder of receipts for each batch, named for the batch or its day
  day: days.Choice?,  // the batches' day, as YYYY-MM-DD, or `folder` for the one that each names
}

// Folders are granted by their option's name, so one named --ledger would be writable here too.
data Verify {
  against: cli.File,  // the ledger's folder, or a copy that you trust
  day: Date?,         // only say yes if the batch was sealed with this day, given as YYYY-MM-DD
}

Command is cli.Cli
Verify is cli.Cli { against as "--against FOLDER", day as "--day DAY" }

Seal is cli.Cli {
  ledger as "--ledger FOLDER", out as "--out FOLDER", day as "--day DAY"
}

const exit_no: u8 = 1
const exit_failed: u8 = 2

fn report_failure(message: Str) -> u8 {
  io.report(exit_failed, "receipts: {system.unquoted_line(message)}")
}

// Returns the batch's day, and the name for its folder of receipts.
fn day_and_name(folder: Path, choice: days.Choice?, today: Date) -> (Date?, Text) {
  claim if succeeds and result is (day, _) {
    any io.real_path(resolved) returned path {
      resolved == folder and days.of_batch(path, choice, today) returned day
    }
  }

  real_path = io.real_path(folder)
  day = days.of_batch(real_path, choice, today)
  (day, days.receipt_folder_name(real_path, day))
}

// Stops at the first batch that fails, so that the ledger has them in the order given.
fn seal(batches: [cli.File], options: Seal) -> u8 {
  // Exit code 0 means that every batch was sealed.
  claim if succeeds and result == 0 {
    every batch in batches {
      any sealing.seal(_, plan, _) returned _ { plan.folder == batch.path() }
    }
  }

  // A restart of the library can't make the run forget its last entry.
  claim before sealing.seal(connection, _, _) {
    if connection.previous is some(entry) {
      last sealing.seal returned entry
    } else {
      sealing.seal never called
    }
  }

  // Every batch is checked against, and recorded in, the folder that --out names.
  claim before sealing.seal(out: folder) { folder == options.out.path() }

  // Each batch is sealed with the day that was just decided from --day and its own folder.
  claim before sealing.seal(_, plan, _) {
    last day_and_name(plan.folder, options.day, _) returned (plan.day, plan.name)
  }

  // Nothing is anchored until every batch's day has been accepted.
  claim before sealing.seal {
    every batch in batches { day_and_name(batch.path(), options.day, _) returned _ }
  }

  today = time.date(Clock.now())
  folders.check_apart(options.ledger, options.out)
  for batch in batches {
    folders.check_batch(batch, options.ledger, options.out)
    _ = day_and_name(batch.path(), options.day, today) catch days.DayError(e) {
      return report_failure("{batch}: {e}")
    }
  }

  ledger_folder = options.ledger.path()
  out = options.out.path()
  folders.prepare(ledger_folder, out)

  // Each append checks this again. Here it comes before a new ledger is begun or a batch is hashed.
  recorded = last_entry.load(io.Folder.open_to_read(out))
  var connection = Connection.open(ledger_folder, recorded) catch e {
    return report_failure("{options.ledger}: {e}")
  }

  for batch in batches {
    (day, name) = day_and_name(batch.path(), options.day, today)
    plan = sealing.Plan { folder: batch.path(), day, name }
    entry = sealing.seal(edit connection, plan, out) catch e {
      return report_failure("{batch}: {e}")
    }

    count = entry.anchor.batch_size.with_noun("document", "documents")
    dated = if day is some(sealed) { ", day {sealed}" } else { "" }
    root = codec.hex(entry.anchor.root)
    io.write_stdout("{batch}: {count}{dated}, entry {entry.number}, root {root}\n")
  }

  0
}

fn verify(document: cli.File, receipt: cli.File, options: Verify) -> u8 {
  claim before verifying.verify(document_path, receipt_path, _, day) {
    document_path == document.path() and receipt_path == receipt.path() and day == options.day
  }

  claim if succeeds {
    any verifying.verify(_, _, _, _) returned answer {
      io.printed() == "{answer.line()}\n".bytes
        and result == if answer is :checked(_, _, :yes) { 0 } else { 1 }
    }
  }

  ledger_folder = grants.readable(options.against.path())
  answer = verifying.verify(document.path(), receipt.path(), ledger_folder, options.day)
  io.write_stdout("{answer.line()}\n")
  if answer.is_yes() { 0 } else { exit_no }
}

fn main() -> u8 {
  command = cli.read<Command>("receipts") catch e { return cli.report(e) }
  match command {
    :seal(batches, options) => seal(batches, options)
    :verify(document, receipt, options) => verify(document, receipt, options)
  } catch e {
    report_failure("{e}")
  }
}
