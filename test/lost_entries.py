#!/usr/bin/env python3
"""Has the ledger lose entries between runs of the built program, $PROGRAM."""
import os, shutil, subprocess
from pathlib import Path

PROGRAM = os.environ["PROGRAM"]


class Office:
    """A folder with a ledger, an output folder and the batches that have been filed."""

    def __init__(self, name):
        self.top = Path(name)
        self.ledger, self.out = self.top / "ledger/anchors.ledger", self.top / "issued"

    def run(self, *arguments):
        return subprocess.run([PROGRAM, *arguments], cwd=self.top, capture_output=True, text=True, timeout=50)

    def seal(self, batch, ledger="ledger", out="issued"):
        (self.top / batch).mkdir(parents=True, exist_ok=True)
        (self.top / batch / "deed").write_text(batch)
        return self.run("seal", batch, "--ledger", ledger, "--out", out)

    def verifies(self, batch):
        return self.run("verify", f"{batch}/deed", f"issued/{batch}/deed.receipt", "--against", "ledger").returncode == 0


def expect_sealed(run, number):
    assert (run.returncode, run.stderr) == (0, "") and f", entry {number}, root " in run.stdout, run


def expect_lost(run, number):
    assert (run.returncode, run.stdout) == (2, ""), run
    assert all(words in run.stderr for words in [f"entry {number} ", "check --ledger", "restore the ledger"]), run


# A backup is restored, the ledger is deleted, or its name is mistyped.
office = Office("week")
expect_sealed(office.seal("monday"), 1)
backup = office.ledger.read_bytes()
expect_sealed(office.seal("tuesday"), 2)
intact = office.ledger.read_bytes()

office.ledger.write_bytes(backup)
expect_lost(office.seal("wednesday"), 2)
assert office.ledger.read_bytes() == backup
shutil.rmtree(office.ledger.parent)
expect_lost(office.seal("wednesday"), 2)
office.ledger.write_bytes(intact)
expect_lost(office.seal("wednesday", ledger="legder"), 2)

expect_sealed(office.seal("wednesday"), 3)
assert all(office.verifies(batch) for batch in ["monday", "tuesday", "wednesday"])
