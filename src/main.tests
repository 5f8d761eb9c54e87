// These tests run the real main and the real ledger library, on a simulated machine.
import server/scenarios { CommandResult, read_file, run_command }
import ./ledger { Ledger }

fn with_two_batches(scene: fn()) {
  scenarios.run(
    main,
    autostart: false,
    files: [("mon/deed", "same"), ("mon/empty", ""), ("mon/will", "same"), ("tue/lease", "rent")],
    scene,
  )
}

fn failure(message: Str) -> CommandResult {
  CommandResult { exit_code: 2, stderr: "receipts: {message}\n" }
}

// The roots are left out, since they're random.
fn sealed_lines(run: CommandResult) -> List<Text> {
  run.stdout.lines().map(line => copy line.cut_text(", root ").0)
}

test "each batch gets the next entry, and a folder of receipts" with scenarios {
  with_two_batches(() => {
    run = run_command("seal mon tue/ --ledger L --out R")
    expect run.exit_code == 0 and run.stderr == ""
    expect sealed_lines(run) == ["mon: 3 documents, entry 1", "tue/: 1 document, entry 2"]
    for name in ["mon/deed", "mon/empty", "mon/will", "tue/lease"] {
      expect read_file("R/{name}.receipt") is not none
    }
  })
}

test "sealing stops at a batch that has receipts already" with scenarios {
  with_two_batches(() => {
    _ = run_command("seal mon --ledger L --out R")
    expect run_command("seal mon tue --ledger L --out R")
      == failure(`mon: "R/mon" already exists, and receipts are never replaced`)
    expect read_file("R/tue/lease.receipt") is none
  })
}

test "folders that are missing or overlap are refused before anything is anchored" with scenarios {
  with_two_batches(() => {
    expect run_command("seal mon wed --ledger L --out R")
      == failure(`"wed": no such file or folder`)
    apart = "have to be separate folders, with neither inside the other"
    expect run_command("seal mon --ledger L --out mon/R") == failure("mon and mon/R {apart}")
    expect run_command("seal mon --ledger mon/L --out R") == failure("mon and mon/L {apart}")
    expect run_command("seal mon --ledger L --out L/R") == failure("L and L/R {apart}")
    expect Ledger.append never called
  })
}
