// receipts seal BATCH... --ledger FOLDER --out FOLDER [--day DAY | --day folder]
// receipts verify DOCUMENT RECEIPT --against FOLDER [--day DAY]
import cli
import codec
import grants
import io
import system
import time { Date }
import ./connections { Connection }
import ./days
import ./folders
import ./last_entry
import ./ledger { Entry, Ledger }
import ./plans { Plan }
import ./receipt_folders
import ./receipts { Batch }
import ./sealing
import ./verifying

// No receipt is written before the ledger confirms its root's entry, and each names that entry.
claim before receipt_folders.save(batch, entry, _, _) {
  entry.anchor == batch.anchor() and Ledger.append returned :ok(entry)
}

claim before Batch.receipt(batch, _, number) {
  any Ledger.append returned :ok(entry) {
    entry.anchor == batch.anchor() and entry.number == number
  }
}

// An output folder only records an entry that's confirmed, so a kill can't leave it ahead of the
// ledger. And it has no receipts that it hasn't recorded.
claim before last_entry.save(_, entry) { Ledger.append returned :ok(entry) }
claim before receipt_folders.save(_, entry, _, _) { last_entry.save(_, entry) returned _ }

claim never uses files except [
  files.read,
  io.Folder.lock,
  io.Folder.open_to_edit,
  io.make_folders,
  io.make_private_folders,
  io.sync_parent,
  last_entry.save,
  Ledger,
  receipt_folders.save,
]

// Seals batches of documents in a ledger, and gives each document a receipt.
type Command =
  | seal(batches: Batches, Seal)  // anchor each batch folder, and write its receipts
  | verify(document: cli.File, receipt: cli.File, Verify)  // say whether a document was sealed

type Batches = List<cli.File> where it.size > 0

data Seal {
  ledger: cli.File,   // the ledger's folder, which is created if it's missing
  out: cli.File,      // gets a folder of receipts for each batch, named for the batch or its day
  day: days.Choice?,  // the batches' day, as YYYY-MM-DD, or `folder` for the one that each names
}

// Folders are granted by their option's name, so one named --ledger would be writable here too.
data Verify {
  against: cli.File,  // the ledger's folder, or a copy that you trust
  day: Date?,         // only say yes if the batch was sealed with this day, given as YYYY-MM-DD
}

Command is cli.Cli
Verify is cli.Cli { against as "--against FOLDER", day as "--day DAY" }

Seal is cli.Cli {
  ledger as "--ledger FOLDER", out as "--out FOLDER", day as "--day DAY"
}

const exit_no: u8 = 1
const exit_failed: u8 = 2

// A failure that's reported under the name of the folder that it's about.
type FolderFailure { folder: cli.File, reason: Text }

FolderFailure is Shown {
  fn text(self) -> LogLine { "{@folder}: {system.unquoted_line(@reason)}" }
}

// Stops at the first batch that fails, so that the ledger has them in the order given.
fn seal(batches: [cli.File], options: Seal) {
  // It only succeeds if every batch was sealed.
  claim if succeeds {
    every batch in batches {
      any sealing.seal(_, plan, _) returned _ { plan.folder == batch.path() }
    }
  }

  // A restart of the library can't make the run forget its last entry.
  claim before sealing.seal(connection, _, _) {
    if connection.previous is some(entry) {
      last sealing.seal returned entry
    } else {
      sealing.seal never called
    }
  }

  // Every batch is checked against, and recorded in, the folder that --out names.
  claim before sealing.seal(out: folder) { folder == options.out.path() }

  // Each batch is sealed with the day that --day and its folder's real path give, as that path is
  // when the batch's turn comes.
  claim before sealing.seal(_, plan, _) {
    Plan.new(plan.folder, options.day, _) returned plan
      and last io.real_path(plan.folder) returned plan.real_path
  }

  // Nothing is anchored until every batch's day has been accepted.
  claim before sealing.seal {
    every batch in batches { Plan.new(batch.path(), options.day, _) returned _ }
  }

  today = time.date(Clock.now())
  plans = check_and_plan(batches, options, today)
  folders.prepare(options.ledger.path(), options.out.path())
  var connection = connect(options)
  for i, batch in batches {
    plan = if plans[i].is_stale() { Plan(batch.path(), options.day, today) } else { plans[i] }
    entry = sealing.seal(edit connection, plan, options.out.path()) catch e {
      fail FolderFailure { folder: batch, reason: "{e}" }
    }

    io.write_stdout("{batch}: {describe_sealed(entry, plan.day)}\n")
  }
}

// Returns a plan for each batch, unless any folder or day has to be refused.
fn check_and_plan(batches: [cli.File], options: Seal, today: Date) -> List<Plan> {
  claim if succeeds {
    result.size == batches.size and every i, batch in batches {
      plan = result[i]
      plan.folder == batch.path() and Plan.new(batch.path(), options.day, _) returned plan
    }
  }

  folders.check_apart(options.ledger, options.out)
  var plans = List<Plan>()
  for batch in batches {
    folders.check_batch(batch, options.ledger, options.out)
    plan = Plan(batch.path(), options.day, today) catch days.DayError(e) {
      fail FolderFailure { folder: batch, reason: "{e}" }
    }

    plans.push(plan)
  }

  plans
}

fn connect(options: Seal) -> Connection {
  // Each append checks this again. Here it comes before a new ledger is begun or a batch is hashed.
  recorded = last_entry.load(io.Folder.open_to_read(options.out.path()))
  Connection.open(options.ledger.path(), recorded) catch e {
    fail FolderFailure { folder: options.ledger, reason: "{e}" }
  }
}

fn describe_sealed(entry: Entry, day: Date?) -> Text {
  count = entry.anchor.batch_size.with_noun("document", "documents")
  dated = if day is some(sealed) { ", day {sealed}" } else { "" }
  "{count}{dated}, entry {entry.number}, root {codec.hex(entry.anchor.root)}"
}

fn verify(document: cli.File, receipt: cli.File, options: Verify) -> u8 {
  claim before verifying.verify(document_path, receipt_path, _, day) {
    document_path == document.path() and receipt_path == receipt.path() and day == options.day
  }

  claim if succeeds {
    any verifying.verify(_, _, _, _) returned answer {
      io.printed() == "{answer.line()}\n".bytes
        and result == if answer is :checked(_, _, :yes) { 0 } else { 1 }
    }
  }

  ledger_folder = grants.readable(options.against.path())
  answer = verifying.verify(document.path(), receipt.path(), ledger_folder, options.day)
  io.write_stdout("{answer.line()}\n")
  if answer.is_yes() { 0 } else { exit_no }
}

fn main() -> u8 {
  command = cli.read<Command>("receipts") catch e { return cli.report(e) }
  match command {
    :seal(batches, options) => {
      seal(batches, options)
      0
    }
    :verify(document, receipt, options) => verify(document, receipt, options)
  } catch e {
    io.report(exit_failed, "receipts: {system.unquoted_line("{e}")}")
  }
}
