#!/usr/bin/env python3
"""Has the ledger lose entries between runs of the built program, $PROGRAM."""
import os, random, shutil
from ledger_lines import LINE_BYTES
from program import Office


def expect_sealed(run, number):
    assert (run.returncode, run.stderr) == (0, "") and f", entry {number}, root " in run.stdout, run


def expect_lost(run, number):
    assert (run.returncode, run.stdout) == (2, ""), run
    assert all(words in run.stderr for words in [f"entry {number} ", "check --ledger", "restore the ledger"]), run


# A backup is restored, the ledger is deleted, or its name is mistyped.
office = Office("week")
expect_sealed(office.file_and_seal("monday"), 1)
backup = office.ledger.read_bytes()
expect_sealed(office.file_and_seal("tuesday"), 2)
intact = office.ledger.read_bytes()

office.ledger.write_bytes(backup)
expect_lost(office.file_and_seal("wednesday"), 2)
assert office.ledger.read_bytes() == backup
expect_lost(office.file_and_seal("tuesday"), 2)  # This matters more than that it has receipts already.
shutil.rmtree(office.ledger_folder)
expect_lost(office.file_and_seal("wednesday"), 2)
assert not office.ledger.exists(), "an empty ledger was begun in its place"
office.ledger.write_bytes(intact)
expect_lost(office.file_and_seal("wednesday", ledger="legder"), 2)

expect_sealed(office.file_and_seal("wednesday"), 3)
assert all(office.verifies(batch) for batch in ["monday", "tuesday", "wednesday"])
assert office.last_entry.read_bytes() == office.ledger.read_bytes()[2 * LINE_BYTES :]

# An output folder from an earlier version gains the file.
office.last_entry.unlink()
expect_sealed(office.file_and_seal("thursday"), 4)
assert office.last_entry.read_bytes() == office.ledger.read_bytes()[3 * LINE_BYTES :]

# Reading a named pipe would hang.
office.last_entry.unlink()
os.mkfifo(office.last_entry)
run = office.file_and_seal("friday")
assert run.returncode == 2 and "issued/.last-entry" in run.stderr, run
assert len(office.ledger_bytes()) == 4 * LINE_BYTES

# The same with fixed files, from an office that had sealed two batches.
FIRST = "00000000000000000001 00000000000000000001 00000000001799053200 e7249d6ef8d2bbcfa1da8aa4befffefc6190d73f73b1490fd44c0354881fffff 2d1952ad\n"
SECOND = "00000000000000000002 00000000000000000002 00000000001799139600 3ace5a7c54ccaeb018d593e1068863db37b9e316faddd5e09929bc5fa6db2c2f c5713055\n"
OTHER_SECOND = "00000000000000000002 00000000000000000002 00000000001799139600 11669b89b5d02218279e4bc1ff7859893b3e68bd80b46d20391f72798e56b970 482e8e22\n"
THIRD = "00000000000000000003 00000000000000000001 00000000001799226000 7e18b656585a79286a539edefdae4672a05178476343068b1a966ae029372dfb 03d832f2\n"
LEASE_RECEIPT = '{"entry":2,"batch_size":2,"position":0,"salt":"US8mraPD1jSsPGsSt7M8tQ==","siblings":["RLWEtUSi9SjL+AyfAYQDdbvEoAXnSAqVL9vRMRObukg="],"marks":["c2zqWw=="]}\n'
YES = "yes: position 0 of 2 in entry 2, sealed at 2027-01-05T09:00:00.000Z\n"
NO_ENTRY = "no: this ledger has no entry 2\n"
cases = [
    # the ledger, .last-entry, the batch, --ledger, what the error names, and the lease's answer
    (FIRST, SECOND, "wednesday", "ledger", "entry 2", NO_ENTRY),
    (FIRST + SECOND, SECOND, "wednesday", "legder", "entry 2", YES),
    (FIRST + OTHER_SECOND + THIRD, SECOND, "wednesday", "ledger", "entry 2", "no: the path stops matching at level 1 (the root)\n"),
    (FIRST + SECOND.replace("3ace5a7c", "3ace5a70"), SECOND, "wednesday", "ledger", "entry 2", ""),
    (FIRST + SECOND, SECOND[:60], "wednesday", "ledger", ".last-entry", YES),
    (FIRST, None, "filed/.last-entry", "ledger", ".last-entry", NO_ENTRY),
]
for case, (ledger, recorded, batch, ledger_option, named, answer) in enumerate(cases):
    office = Office(f"case-{case}")
    office.write("ledger/anchors.ledger", ledger)
    office.write("tuesday/lease", "the lease\n")
    office.write("issued/tuesday/lease.receipt", LEASE_RECEIPT)
    if recorded:
        office.write("issued/.last-entry", recorded)
    output = office.output()
    run = office.file_and_seal(batch, ledger=ledger_option)
    assert (run.returncode, run.stdout) == (2, "") and named in run.stderr, run
    assert (office.ledger.read_text(), office.output()) == (ledger, output), case
    run = office.verify("tuesday", "lease")
    assert run.stdout == answer, run


def line_at(ledger, number):
    return ledger[(number - 1) * LINE_BYTES : number * LINE_BYTES]


def play_history(seed):
    """Whatever befalls the ledger, a seal goes ahead exactly if the folder's newest entry is in place."""
    draw, office = random.Random(seed), Office(f"history-{seed}")
    expect_sealed(office.file_and_seal("first"), 1)
    newest, good = 1, office.ledger_bytes()  # the folder's newest entry, and the ledger as of then
    backups, refusals = [b"", good], 0

    def flip_bit(ledger):
        at = draw.randrange(len(ledger))
        return ledger[:at] + bytes([ledger[at] ^ 1 << draw.randrange(8)]) + ledger[at + 1 :]

    def rewrite(edit):
        if ledger := office.ledger_bytes():
            office.ledger.write_bytes(edit(ledger))

    def move_receipts_away():
        for receipts in office.out.glob("day-*"):
            receipts.rename(office.top / f"sent-{receipts.name}")

    events = [
        lambda: office.ledger.write_bytes(good),
        lambda: office.ledger.write_bytes(draw.choice(backups)),
        lambda: office.ledger.unlink(missing_ok=True),
        lambda: rewrite(lambda ledger: ledger[: draw.randrange(len(ledger))]),
        lambda: rewrite(flip_bit),
        lambda: rewrite(lambda ledger: ledger + b"0" * draw.randrange(1, LINE_BYTES - 1)),  # a torn write
        lambda: office.file_and_seal("other", out=f"elsewhere-{draw.getrandbits(64)}"),  # another clerk
        move_receipts_away,
    ]
    for day in range(25):
        if draw.random() < 0.6:
            office.ledger.write_bytes(good)
        for event in draw.choices(events, k=draw.randrange(4)):
            event()

        ledger, output = office.ledger_bytes(), office.output()
        run = office.file_and_seal(f"day-{day}")
        if line_at(ledger, newest) == line_at(good, newest):
            good = office.ledger_bytes()
            number = len(good) // LINE_BYTES
            expect_sealed(run, number)
            assert number > newest and good.startswith(ledger) and office.verifies(f"day-{day}")
            newest = number
            backups.append(good)
        else:
            expect_lost(run, newest)
            assert (office.ledger_bytes(), office.output()) == (ledger, output)
            refusals += 1

    assert 0 < refusals < 25, "the history tried only one of the two outcomes"


for seed in range(20):
    print("history", seed)
    play_history(seed)
