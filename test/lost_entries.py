#!/usr/bin/env python3
"""Has the ledger lose entries between runs of the built program, $PROGRAM."""
import os, random, shutil, subprocess
from pathlib import Path

PROGRAM = os.environ["PROGRAM"]
LINE_BYTES = 137


class Office:
    """A folder with a ledger, an output folder and the batches that have been filed."""

    def __init__(self, name):
        self.top = Path(name)
        self.ledger, self.out = self.top / "ledger/anchors.ledger", self.top / "issued"

    def run(self, *arguments):
        return subprocess.run([PROGRAM, *arguments], cwd=self.top, capture_output=True, text=True, timeout=50)

    def write(self, name, text):
        (self.top / name).parent.mkdir(parents=True, exist_ok=True)
        (self.top / name).write_text(text)

    def seal(self, batch, ledger="ledger", out="issued"):
        self.write(f"{batch}/deed", batch)
        return self.run("seal", batch, "--ledger", ledger, "--out", out)

    def ledger_bytes(self):
        return self.ledger.read_bytes() if self.ledger.exists() else b""

    def output(self):
        return {path: path.is_file() and path.read_bytes() for path in self.out.rglob("*")}

    def verifies(self, batch):
        return self.run("verify", f"{batch}/deed", f"issued/{batch}/deed.receipt", "--against", "ledger").returncode == 0


def expect_sealed(run, number):
    assert (run.returncode, run.stderr) == (0, "") and f", entry {number}, root " in run.stdout, run


def expect_lost(run, number):
    assert (run.returncode, run.stdout) == (2, ""), run
    assert all(words in run.stderr for words in [f"entry {number} ", "check --ledger", "restore the ledger"]), run


# A backup is restored, the ledger is deleted, or its name is mistyped.
office = Office("week")
expect_sealed(office.seal("monday"), 1)
backup = office.ledger.read_bytes()
expect_sealed(office.seal("tuesday"), 2)
intact = office.ledger.read_bytes()

office.ledger.write_bytes(backup)
expect_lost(office.seal("wednesday"), 2)
assert office.ledger.read_bytes() == backup
expect_lost(office.seal("tuesday"), 2)  # This matters more than that it has receipts already.
shutil.rmtree(office.ledger.parent)
expect_lost(office.seal("wednesday"), 2)
assert not office.ledger.exists(), "an empty ledger was begun in its place"
office.ledger.write_bytes(intact)
expect_lost(office.seal("wednesday", ledger="legder"), 2)

expect_sealed(office.seal("wednesday"), 3)
assert all(office.verifies(batch) for batch in ["monday", "tuesday", "wednesday"])
assert (office.out / ".last-entry").read_bytes() == office.ledger.read_bytes()[2 * LINE_BYTES :]

# An output folder from an earlier version gains the file.
(office.out / ".last-entry").unlink()
expect_sealed(office.seal("thursday"), 4)
assert (office.out / ".last-entry").read_bytes() == office.ledger.read_bytes()[3 * LINE_BYTES :]

# Reading a named pipe would hang.
(office.out / ".last-entry").unlink()
os.mkfifo(office.out / ".last-entry")
run = office.seal("friday")
assert run.returncode == 2 and "issued/.last-entry" in run.stderr, run
assert len(office.ledger_bytes()) == 4 * LINE_BYTES

# The ticket's cases, with the files of an office that had sealed two batches.
FIRST = "00000000000000000001 00000000000000000001 00000000001799053200 e7249d6ef8d2bbcfa1da8aa4befffefc6190d73f73b1490fd44c0354881fffff 2d1952ad\n"
SECOND = "00000000000000000002 00000000000000000002 00000000001799139600 3ace5a7c54ccaeb018d593e1068863db37b9e316faddd5e09929bc5fa6db2c2f c5713055\n"
OTHER_SECOND = "00000000000000000002 00000000000000000002 00000000001799139600 11669b89b5d02218279e4bc1ff7859893b3e68bd80b46d20391f72798e56b970 482e8e22\n"
THIRD = "00000000000000000003 00000000000000000001 00000000001799226000 7e18b656585a79286a539edefdae4672a05178476343068b1a966ae029372dfb 03d832f2\n"
LEASE_RECEIPT = '{"entry":2,"batch_size":2,"position":0,"salt":"US8mraPD1jSsPGsSt7M8tQ==","siblings":["RLWEtUSi9SjL+AyfAYQDdbvEoAXnSAqVL9vRMRObukg="],"marks":["c2zqWw=="]}\n'
YES = "yes: position 0 of 2 in entry 2, sealed at 2027-01-05T09:00:00.000Z\n"
NO_ENTRY = "no: this ledger has no entry 2\n"
cases = [
    # the ledger, .last-entry, the batch, --ledger, what the error names, and the lease's answer
    (FIRST, SECOND, "wednesday", "ledger", "entry 2", NO_ENTRY),
    (FIRST + SECOND, SECOND, "wednesday", "legder", "entry 2", YES),
    (FIRST + OTHER_SECOND + THIRD, SECOND, "wednesday", "ledger", "entry 2", "no: the path stops matching at level 1 (the root)\n"),
    (FIRST + SECOND.replace("3ace5a7c", "3ace5a70"), SECOND, "wednesday", "ledger", "entry 2", ""),
    (FIRST + SECOND, SECOND[:60], "wednesday", "ledger", ".last-entry", YES),
    (FIRST, None, "filed/.last-entry", "ledger", ".last-entry", NO_ENTRY),
]
for case, (ledger, recorded, batch, ledger_option, named, answer) in enumerate(cases):
    office = Office(f"case-{case}")
    office.write("ledger/anchors.ledger", ledger)
    office.write("tuesday/lease", "the lease\n")
    office.write("issued/tuesday/lease.receipt", LEASE_RECEIPT)
    if recorded:
        office.write("issued/.last-entry", recorded)
    output = office.output()
    run = office.seal(batch, ledger=ledger_option)
    assert (run.returncode, run.stdout) == (2, "") and named in run.stderr, run
    assert (office.ledger.read_text(), office.output()) == (ledger, output), case
    run = office.run("verify", "tuesday/lease", "issued/tuesday/lease.receipt", "--against", "ledger")
    assert run.stdout == answer, run


def line_at(ledger, number):
    return ledger[(number - 1) * LINE_BYTES : number * LINE_BYTES]


def play_history(seed):
    """Whatever befalls the ledger, a seal goes ahead exactly if the folder's newest entry is in place."""
    draw, office = random.Random(seed), Office(f"history-{seed}")
    expect_sealed(office.seal("first"), 1)
    newest, good = 1, office.ledger_bytes()  # the folder's newest entry, and the ledger as of then
    backups, refusals = [b"", good], 0

    def flip_bit(ledger):
        at = draw.randrange(len(ledger))
        return ledger[:at] + bytes([ledger[at] ^ 1 << draw.randrange(8)]) + ledger[at + 1 :]

    def rewrite(edit):
        if ledger := office.ledger_bytes():
            office.ledger.write_bytes(edit(ledger))

    def move_receipts_away():
        for receipts in office.out.glob("day-*"):
            receipts.rename(office.top / f"sent-{receipts.name}")

    events = [
        lambda: office.ledger.write_bytes(good),
        lambda: office.ledger.write_bytes(draw.choice(backups)),
        lambda: office.ledger.unlink(missing_ok=True),
        lambda: rewrite(lambda ledger: ledger[: draw.randrange(len(ledger))]),
        lambda: rewrite(flip_bit),
        lambda: rewrite(lambda ledger: ledger + b"0" * draw.randrange(1, LINE_BYTES - 1)),  # a torn write
        lambda: office.seal("other", out=f"elsewhere-{draw.getrandbits(64)}"),  # another clerk
        move_receipts_away,
    ]
    for day in range(25):
        if draw.random() < 0.6:
            office.ledger.write_bytes(good)
        for event in draw.choices(events, k=draw.randrange(4)):
            event()

        ledger, output = office.ledger_bytes(), office.output()
        run = office.seal(f"day-{day}")
        if line_at(ledger, newest) == line_at(good, newest):
            good = office.ledger_bytes()
            number = len(good) // LINE_BYTES
            expect_sealed(run, number)
            assert number > newest and good.startswith(ledger) and office.verifies(f"day-{day}")
            newest = number
            backups.append(good)
        else:
            expect_lost(run, newest)
            assert (office.ledger_bytes(), office.output()) == (ledger, output)
            refusals += 1

    assert 0 < refusals < 25, "the history tried only one of the two outcomes"


for seed in range(20):
    print("history", seed)
    play_history(seed)
