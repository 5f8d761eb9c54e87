#!/usr/bin/env python3
"""Has the ledger lose entries between runs of the built program, $PROGRAM."""
import os, random, shutil, subprocess
from pathlib import Path

PROGRAM = os.environ["PROGRAM"]
LINE_BYTES = 137


class Office:
    """A folder with a ledger, an output folder and the batches that have been filed."""

    def __init__(self, name):
        self.top = Path(name)
        self.ledger, self.out = self.top / "ledger/anchors.ledger", self.top / "issued"

    def run(self, *arguments):
        return subprocess.run([PROGRAM, *arguments], cwd=self.top, capture_output=True, text=True, timeout=50)

    def seal(self, batch, ledger="ledger", out="issued"):
        (self.top / batch).mkdir(parents=True, exist_ok=True)
        (self.top / batch / "deed").write_text(batch)
        return self.run("seal", batch, "--ledger", ledger, "--out", out)

    def ledger_bytes(self):
        return self.ledger.read_bytes() if self.ledger.exists() else b""

    def output(self):
        return {path: path.is_file() and path.read_bytes() for path in self.out.rglob("*")}

    def verifies(self, batch):
        return self.run("verify", f"{batch}/deed", f"issued/{batch}/deed.receipt", "--against", "ledger").returncode == 0


def expect_sealed(run, number):
    assert (run.returncode, run.stderr) == (0, "") and f", entry {number}, root " in run.stdout, run


def expect_lost(run, number):
    assert (run.returncode, run.stdout) == (2, ""), run
    assert all(words in run.stderr for words in [f"entry {number} ", "check --ledger", "restore the ledger"]), run


# A backup is restored, the ledger is deleted, or its name is mistyped.
office = Office("week")
expect_sealed(office.seal("monday"), 1)
backup = office.ledger.read_bytes()
expect_sealed(office.seal("tuesday"), 2)
intact = office.ledger.read_bytes()

office.ledger.write_bytes(backup)
expect_lost(office.seal("wednesday"), 2)
assert office.ledger.read_bytes() == backup
shutil.rmtree(office.ledger.parent)
expect_lost(office.seal("wednesday"), 2)
office.ledger.write_bytes(intact)
expect_lost(office.seal("wednesday", ledger="legder"), 2)

expect_sealed(office.seal("wednesday"), 3)
assert all(office.verifies(batch) for batch in ["monday", "tuesday", "wednesday"])


def line_at(ledger, number):
    return ledger[(number - 1) * LINE_BYTES : number * LINE_BYTES]


def play_history(seed):
    """Whatever befalls the ledger, a seal goes ahead exactly if the folder's newest entry is in place."""
    draw, office = random.Random(seed), Office(f"history-{seed}")
    expect_sealed(office.seal("first"), 1)
    newest, good = 1, office.ledger_bytes()  # the folder's newest entry, and the ledger as of then
    backups, refusals = [b"", good], 0

    def flip_bit(ledger):
        at = draw.randrange(len(ledger))
        return ledger[:at] + bytes([ledger[at] ^ 1 << draw.randrange(8)]) + ledger[at + 1 :]

    def rewrite(edit):
        if ledger := office.ledger_bytes():
            office.ledger.write_bytes(edit(ledger))

    def move_receipts_away():
        for receipts in office.out.glob("day-*"):
            receipts.rename(office.top / f"sent-{receipts.name}")

    events = [
        lambda: office.ledger.write_bytes(good),
        lambda: office.ledger.write_bytes(draw.choice(backups)),
        lambda: office.ledger.unlink(missing_ok=True),
        lambda: rewrite(lambda ledger: ledger[: draw.randrange(len(ledger))]),
        lambda: rewrite(flip_bit),
        lambda: rewrite(lambda ledger: ledger + b"0" * draw.randrange(1, LINE_BYTES - 1)),  # a torn write
        lambda: office.seal("other", out=f"elsewhere-{draw.getrandbits(64)}"),  # another clerk
        move_receipts_away,
    ]
    for day in range(25):
        if draw.random() < 0.6:
            office.ledger.write_bytes(good)
        for event in draw.choices(events, k=draw.randrange(4)):
            event()

        ledger, output = office.ledger_bytes(), office.output()
        run = office.seal(f"day-{day}")
        if line_at(ledger, newest) == line_at(good, newest):
            good = office.ledger_bytes()
            number = len(good) // LINE_BYTES
            expect_sealed(run, number)
            assert number > newest and good.startswith(ledger) and office.verifies(f"day-{day}")
            newest = number
            backups.append(good)
        else:
            expect_lost(run, newest)
            assert (office.ledger_bytes(), office.output()) == (ledger, output)
            refusals += 1

    assert 0 < refusals < 25, "the history tried only one of the two outcomes"


for seed in range(20):
    print("history", seed)
    play_history(seed)
