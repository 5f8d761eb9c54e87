// These tests run the real main and the real ledger library, on a simulated machine.
import glue
import tasks
import time
import server/scenarios { CommandResult, read_file, run_command, start_command, write_file }
import ./ledger { KnownEntries, Ledger, Session }
import ./receipts { Anchor, EntryNumber }

fn with_two_batches(scene: fn()) {
  scenarios.run(
    main,
    autostart: false,
    files: [("mon/deed", "same"), ("mon/empty", ""), ("mon/will", "same"), ("tue/lease", "rent")],
    scene,
  )
}

fn failure(message: Str) -> CommandResult {
  CommandResult { exit_code: 2, stderr: "receipts: {message}\n" }
}

// The roots are left out, since they're random.
fn sealed_lines(run: CommandResult) -> List<Text> {
  run.stdout.lines().map(line => copy line.cut_text(", root ").0)
}

test "each batch gets the next entry, and a folder of receipts" with scenarios {
  with_two_batches(() => {
    run = run_command("seal mon tue/ --ledger L --out R")
    expect run.exit_code == 0 and run.stderr == ""
    expect sealed_lines(run) == ["mon: 3 documents, entry 1", "tue/: 1 document, entry 2"]
    expect Ledger.open.calls.size == 1 and Ledger.append.calls.size == 2
    for name in ["mon/deed", "mon/empty", "mon/will", "tue/lease"] {
      expect read_file("R/{name}.receipt") is not none
    }
  })
}

test "sealing stops at a batch that has receipts already" with scenarios {
  with_two_batches(() => {
    _ = run_command("seal mon --ledger L --out R")
    expect run_command("seal mon tue --ledger L --out R")
      == failure(`mon: "R/mon" already exists, and receipts are never replaced`)
    expect read_file("R/tue/lease.receipt") is none
  })
}

test "folders that are missing or overlap are refused before anything is anchored" with scenarios {
  with_two_batches(() => {
    expect run_command("seal mon wed --ledger L --out R")
      == failure(`"wed": no such file or folder`)
    apart = "have to be separate folders, with neither inside the other"
    expect run_command("seal mon --ledger L --out mon/R") == failure("mon and mon/R {apart}")
    expect run_command("seal mon --ledger mon/L --out R") == failure("mon and mon/L {apart}")
    expect run_command("seal mon --ledger L --out L/R") == failure("L and L/R {apart}")
    expect Ledger.append never called
  })
}

test "a batch named .last-entry is refused before it's anchored" with scenarios {
  with_two_batches(() => {
    write_file("filed/.last-entry/permit", "the permit\n")
    expect run_command("seal filed/.last-entry --ledger L --out R") == failure(
      "filed/.last-entry: rename the batch: the output folder needs the name .last-entry"
    )
    expect Ledger.append never called and read_file("R/.last-entry") is none
  })
}

fn with_sealed_batches(scene: fn()) {
  with_two_batches(() => {
    expect run_command("seal mon tue --ledger L --out R").exit_code == 0
    scene()
  })
}

fn no(reason: Str) -> CommandResult { CommandResult { exit_code: 1, stdout: "no: {reason}\n" } }

fn receipt_of_will() -> Text {
  read_file("R/mon/will.receipt") else panic("it wasn't sealed")
}

fn verify_will(receipt: [u8]) -> CommandResult {
  write_file("given", receipt)
  run_command("verify mon/will given --against L")
}

test "each document is verified with its own receipt" with scenarios {
  (name, place) = each(
    ("mon/deed", "0 of 3 in entry 1"),
    ("mon/empty", "1 of 3 in entry 1"),
    ("mon/will", "2 of 3 in entry 1"),
    ("tue/lease", "0 of 1 in entry 2"),
  )
  with_sealed_batches(() => {
    run = run_command("verify {name} R/{name}.receipt --against L")
    expect run.exit_code == 0 and run.stdout.starts_with("yes: position {place}, sealed at 20")
  })
}

test "a yes gives the second at which its batch was sealed, and not when it's verified"
    with scenarios {
  second = each("2027-03-02T00:00:00", "2027-12-31T23:59:59", "2028-02-29T12:34:56")
  with_two_batches(() => {
    moment = time.parse("{second}.600Z") else panic("it's a valid time")
    scenarios.move_clock(moment - Clock.now())
    expect run_command("seal mon --ledger L --out R").exit_code == 0
    scenarios.move_clock(72h)
    expect verify_will(receipt_of_will())
      == CommandResult { stdout: "yes: position 2 of 3 in entry 1, sealed at {second}.000Z\n" }
  })
}

test "a changed document stops matching at level 0" with scenarios {
  name = each("mon/will", "tue/lease")
  with_sealed_batches(() => {
    write_file(name, "changed")
    expect run_command("verify {name} R/{name}.receipt --against L")
      == no("the path stops matching at level 0 (the document)")
  })
}

test "a changed receipt gets a no that says what's wrong" with scenarios {
  // The last document's first sibling is the padding, which is all zeros.
  (before, after, reason) = each(
    (`["AAAAAAAA`, `["AAAAAAAB`, "the path stops matching at level 1 (an inner node)"),
    (`"position":2`, `"position":0`, "the path stops matching at level 2 (the root)"),
    (`"entry":1`, `"entry":2`, "the receipt is for a batch of 3, but entry 2 has 1"),
    (`"entry":1`, `"entry":3`, "this ledger has no entry 3"),
    (
      `"position":2`,
      `"position":3`,
      `that isn't a valid receipt: breaks a rule on "batch_size" and "position"`,
    ),
  )
  with_sealed_batches(() => {
    expect verify_will(receipt_of_will().replace(before, after)) == no(reason)
  })
}

test "a receipt that's cut short, or has one bit wrong, gets a no" (position: u8, bit: u8?)
    with scenarios {
  with_sealed_batches(() => {
    var receipt = copy receipt_of_will().trim().bytes
    at = Int(position) % receipt.size
    if bit is some(n) { receipt[at] ^= u8(1) << (n % 8) } else { receipt.truncate(at) }
    run = verify_will(receipt)
    expect run.exit_code == 1 and run.stdout.starts_with("no: ")
  })
}

test "a receipt gets the same answer with CRLF ends, wherever a line of it is broken" (position: u8)
    with scenarios {
  is_cut_there = each(false, true)
  with_sealed_batches(() => {
    whole = receipt_of_will().replace(",", ",\n")
    at = Int(position) % whole.size
    receipt = "{whole[..at]}\n{if is_cut_there { "" } else { whole[at..] }}"
    expect verify_will(receipt.replace("\n", "\r\n")) == verify_will(receipt)
  })
}

test "a file that can't be read is a failure, and not a no" with scenarios {
  with_sealed_batches(() => {
    missing = failure(`"x": no such file or folder`)
    expect run_command("verify x R/mon/will.receipt --against L") == missing
    expect run_command("verify mon/will x --against L") == missing
    expect run_command("verify x R/mon/will.receipt --against L --day 2026-12-18") == missing
  })
}

// Sets the clock, and files one document in each folder.
fn with_folders_at(now: Str, folders: [Str], scene: fn()) {
  scenarios.run(main, autostart: false, () => {
    moment = time.parse(now) else panic("it's a valid time")
    scenarios.move_clock(moment - Clock.now() + 1ms)  // It rounds down to a millisecond.
    for folder in folders { write_file("{folder}/deed", "filed in {folder}") }
    scene()
  })
}

const monday_morning = "2026-12-21T09:00:00Z"

test "Friday's filings, sealed on Monday, say Friday" with scenarios {
  (folder, issued) = each(
    ("filed/2026/12/18", "2026-12-18"),
    ("filed/2026-12-18", "2026-12-18"),
    ("north", "2026-12-18_north"),
    (".last-entry", "2026-12-18_.last-entry"),
  )
  with_folders_at(monday_morning, [folder], () => {
    run = run_command("seal {folder} --ledger L --out R --day 2026-12-18")
    expect sealed_lines(run) == ["{folder}: 1 document, day 2026-12-18, entry 1"]

    command = "verify {folder}/deed R/{issued}/deed.receipt --against L"
    yes = "yes: position 0 of 1 in entry 1, day 2026-12-18, sealed at 2026-12-21T09:00:00.000Z\n"
    expect run_command(command) == CommandResult { stdout: yes }
    expect run_command("{command} --day 2026-12-18") == CommandResult { stdout: yes }
    expect run_command("{command} --day 2026-12-21")
      == no("entry 1 is for 2026-12-18, not 2026-12-21")
  })
}

test "without --day, a folder's name gives it no day" with scenarios {
  with_folders_at(monday_morning, ["2026/12/21", "9999-12-31"], () => {
    expect sealed_lines(run_command("seal 2026/12/21 9999-12-31 --ledger L --out R"))
      == ["2026/12/21: 1 document, entry 1", "9999-12-31: 1 document, entry 2"]
    expect run_command("verify 2026/12/21/deed R/21/deed.receipt --against L --day 2026-12-21")
      == no("entry 1 was sealed without a day")
  })
}

test "a backlog takes one run, in any order, beside late and undated batches" with scenarios {
  folders = ["2026/12/18", "2026/11/18", "1968-02-29", "late", "misc"]
  with_folders_at(monday_morning, folders, () => {
    seal = "seal --ledger L --out R"
    expect sealed_lines(run_command("{seal} 2026/12/18 2026/11/18/ 1968-02-29/. --day folder")) == [
      "2026/12/18: 1 document, day 2026-12-18, entry 1",
      "2026/11/18/: 1 document, day 2026-11-18, entry 2",
      "1968-02-29/.: 1 document, day 1968-02-29, entry 3",
    ]
    expect sealed_lines(run_command("{seal} misc")) == ["misc: 1 document, entry 4"]
    expect sealed_lines(run_command("{seal} late --day 2026-12-18"))
      == ["late: 1 document, day 2026-12-18, entry 5"]

    for (folder, issued, day) in [
      ("2026/12/18", "2026-12-18", "2026-12-18"),
      ("2026/11/18", "2026-11-18", "2026-11-18"),
      ("1968-02-29", "1968-02-29", "1968-02-29"),
      ("late", "2026-12-18_late", "2026-12-18"),
    ] {
      run = run_command("verify {folder}/deed R/{issued}/deed.receipt --against L --day {day}")
      expect run.exit_code == 0
    }
  })
}

test "with --day folder, one batch without a good day stops the whole run" with scenarios {
  (folder, message) = each(
    ("north", "the folder names no day: its real path has to end in YYYY-MM-DD or YYYY/MM/DD"),
    ("2026/12/23", "the day 2026-12-23 is later than tomorrow in UTC"),
  )
  with_folders_at(monday_morning, ["2026-12-18", folder], () => {
    expect run_command("seal 2026-12-18 {folder} --ledger L --out R --day folder")
      == failure("{folder}: {message}")
    expect Ledger.open never called
  })
}

test "of two clerks who seal one day's folders at once, one gets the day's receipt folder"
    with scenarios {
  folders = ["a/2026-12-18", "b/2026/12/18"]
  with_folders_at(monday_morning, folders, () => {
    clerks = folders.map(folder => start_command("seal {folder} --ledger L --out R --day folder"))
    codes = clerks.filter_map(clerk => clerk.wait_for_exit(5m))
    expect codes.sorted() == [0, 2]
    winner = folders[if codes[0] == 0 { 0 } else { 1 }]
    run = run_command("verify {winner}/deed R/2026-12-18/deed.receipt --against L --day 2026-12-18")
    expect run.exit_code == 0
  })
}

test "a batch that names another day stops the whole run" with scenarios {
  with_folders_at(monday_morning, ["north", "filed/2026/12/18"], () => {
    expect run_command("seal north filed/2026/12/18 --ledger L --out R --day 2026-12-21")
      == failure("filed/2026/12/18: the folder names the day 2026-12-18, but --day is 2026-12-21")
    expect Ledger.open never called
  })
}

test "tomorrow in UTC is the latest day, at any hour" with scenarios {
  with_folders_at(each("2026-12-31T00:00:00Z", "2026-12-31T23:59:59Z"), ["north"], () => {
    expect run_command("seal north --ledger L --out R --day 2027-01-02")
      == failure("north: the day 2027-01-02 is later than tomorrow in UTC")
    expect Ledger.open never called
    expect run_command("seal north --ledger L --out R --day 2027-01-01").exit_code == 0
  })
}

test "a dated batch whose receipt folder exists is refused before it's anchored" with scenarios {
  (first, second, issued) =
    each(("a/2026-12-18", "b/2026/12/18", "2026-12-18"), ("a/north", "b/north", "2026-12-18_north"))
  with_folders_at(monday_morning, [first, second], () => {
    run = run_command("seal {first} {second} --ledger L --out R --day 2026-12-18")
    expect run.exit_code == 2 and Ledger.append.calls.size == 1
    expect run.stderr
      == failure("{second}: \"R/{issued}\" already exists, and receipts are never replaced").stderr
  })
}

test "a name has to fit in 255 bytes with its day" with scenarios {
  fits = each("x".repeat(244), "é".repeat(122))
  with_folders_at(monday_morning, [fits, "{fits}x"], () => {
    expect run_command("seal {fits}x --ledger L --out R --day 2026-12-18")
      == failure("{fits}x: rename the batch: with its day in front, its name is too long")
    expect Ledger.append never called
    expect run_command("seal {fits} --ledger L --out R --day 2026-12-18").exit_code == 0
    expect read_file("R/2026-12-18_{fits}/deed.receipt") is not none
  })
}

const monday: List<Text> = ["mon/deed", "mon/empty", "mon/will"]

fn receipt_count() -> Int {
  monday.count(name => read_file("R/{name}.receipt") is not none)
}

fn all_verify() -> Bool {
  monday.all(name => run_command("verify {name} R/{name}.receipt --against L").exit_code == 0)
}

// Like another clerk's stopped run, this takes the place where mon's receipts are usually built.
fn obstruct_saving() { write_file("R/.partial-tree-of-mon", "") }

// The faults reach the documents and receipts. The ledger's own file is in test/ledger.py.
test "after any crash or disk fault, a batch has all of its receipts or none" with scenarios {
  is_obstructed = each(false, true)
  with_two_batches(() => {
    if is_obstructed { obstruct_saving() }
    run = simulate(() => run_command("seal mon --ledger L --out R"))
    expect receipt_count() is 0 | 3

    // A run that failed at its last sync leaves a whole folder, which a power cut may take away.
    scenarios.power_loss()
    if receipt_count() == 0 {
      expect run.exit_code != 0
      expect run_command("seal mon --ledger L --out R").exit_code == 0
    }

    expect all_verify()
  })
}

// The number that R/.last-entry begins with.
fn recorded_number() -> Int? { read_file("R/.last-entry")?.first_bytes(20).to_int() }

test "after any crash or disk fault, receipts are remembered and sealing goes on" with scenarios {
  with_two_batches(() => {
    expect run_command("seal tue --ledger L --out R").exit_code == 0
    _ = simulate(() => run_command("seal mon --ledger L --out R"))
    scenarios.power_loss()
    expect recorded_number() is some(1 | 2)
    if receipt_count() > 0 { expect recorded_number() == 2 }

    write_file("wed/permit", "granted")
    expect run_command("seal wed --ledger L --out R").exit_code == 0
  })
}

test "clerks who share an output folder leave it with the newest entry" with scenarios {
  with_two_batches(() => {
    write_file("wed/permit", "granted")
    clerks = ["mon", "tue", "wed"].map(batch => start_command("seal {batch} --ledger L --out R"))
    expect clerks.all(clerk => clerk.wait_for_exit(5m) == 0)
    expect recorded_number() == 3
  })
}

test "of two clerks who seal one batch at once, one succeeds" with scenarios {
  is_obstructed = each(false, true)
  with_two_batches(() => {
    if is_obstructed { obstruct_saving() }
    clerks = List.filled_by(2, _ => start_command("seal mon --ledger L --out R"))
    expect clerks.filter_map(clerk => clerk.wait_for_exit(5m)).sorted() == [0, 2]
    expect all_verify()

    // The other leaves no receipts anywhere.
    names = scenarios.main_host().edit_disk(disk => disk.files.keys())
    expect names.count(name => name.ends_with(".receipt")) == 3
  })
}

test "a ledger that fails stops the run, with no receipts" with scenarios {
  with_two_batches(() => {
    Ledger.append.answer_next(:failed(glue.LibraryError { message: "the disk is full" }))
    expect run_command("seal mon tue --ledger L --out R")
      == failure("mon: the ledger failed: the disk is full")
    expect receipt_count() == 0 and read_file("R/tue/lease.receipt") is none
  })
}

test "a ledger that can't be opened stops the run" with scenarios {
  with_two_batches(() => {
    Ledger.open.answer_next(:failed(glue.LibraryError { message: "permission denied" }))
    expect run_command("seal mon --ledger L --out R")
      == failure("L: can't open the ledger: permission denied")
    expect Ledger.append never called
  })
}

// Stands for a library that takes this long over each answer.
type SlowLedger { opening: Duration = 0s, appending: Duration = 0s, finding: Duration = 0s }

SlowLedger is Ledger {
  fn open(self, folder: grants.Writable, recorded: Entry?) -> Ledger.open {
    if tasks.sleep(@opening) is :woke { Ledger.open(folder, recorded) } else { :timed_out }
  }

  fn append(
    self,
    session: Session,
    anchor: Anchor,
    now: Moment,
    known: KnownEntries,
  ) -> Ledger.append {
    if tasks.sleep(@appending) is :woke {
      Ledger.append(session, anchor, now, known)
    } else {
      :timed_out
    }
  }

  fn find(self, folder: grants.Readable, number: EntryNumber) -> Ledger.find {
    if tasks.sleep(@finding) is :woke { Ledger.find(folder, number) } else { :timed_out }
  }
}

test "a library that answers within 60 seconds is waited for" with scenarios {
  with Ledger = SlowLedger { opening: 59s, appending: 59s, finding: 59s } {
    with_two_batches(() => {
      expect start_command("seal mon --ledger L --out R").wait_for_exit(5m) == 0
      expect all_verify()
    })
  }
}

test "a library that's silent for longer fails the run, with no receipts" with scenarios {
  (slow, message) = each(
    (SlowLedger { opening: 61s }, "L: can't open the ledger: the library didn't answer"),
    (SlowLedger { appending: 61s }, "mon: the ledger didn't confirm the root"),
  )
  with Ledger = slow {
    with_two_batches(() => {
      clerk = start_command("seal mon tue --ledger L --out R")
      expect clerk.wait_for_exit(61s) == 2 and clerk.stderr() == failure(message).stderr
      expect receipt_count() == 0 and read_file("R/tue/lease.receipt") is none
    })
  }
}

test "a silent library is a failure for a verifier too, and not a no" with scenarios {
  with Ledger = SlowLedger { finding: 61s } {
    with_sealed_batches(() => {
      verifier = start_command("verify mon/will R/mon/will.receipt --against L")
      expect verifier.wait_for_exit(61s) == 2 and verifier.stdout() == ""
      expect verifier.stderr() == "receipts: can't read the ledger: the library didn't answer\n"
    })
  }
}
