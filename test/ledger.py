#!/usr/bin/env python3
"""Damages and shares the ledger's real file, and runs the built program, $PROGRAM, on it."""
import re
from ledger_lines import LINE_BYTES, make_line
from program import Office, start

office = Office(".")
LEDGER = office.ledger


def rewrite(contents):
    """Changes the ledger, and has the output folder forget it, so that only the ledger can object."""
    LEDGER.write_bytes(contents)
    office.last_entry.unlink(missing_ok=True)


def start_seal(*batches):
    for batch in batches:
        office.file_batch(batch)
    return start("seal", *batches, "--ledger", office.ledger_folder, "--out", office.out)


def entries_of(process):
    output, errors = process.communicate(timeout=60)
    assert process.returncode == 0, errors
    return [int(number) for number in re.findall(r"entry (\d+)", output)]


def expect_damaged(batch, number):
    run = office.verify(batch)
    assert run.returncode == 2 and f"entry {number} is damaged" in run.stderr, run


assert entries_of(start_seal("first", "second")) == [1, 2]
intact = LEDGER.read_bytes()
assert len(intact) == 2 * LINE_BYTES

# Damage to any byte of an entry is noticed, and spares the other entries.
for at in range(LINE_BYTES):
    LEDGER.write_bytes(intact[:at] + bytes([intact[at] ^ 1]) + intact[at + 1 :])
    expect_damaged("first", 1)
    assert office.verifies("second")

LEDGER.write_bytes(intact[LINE_BYTES:] + intact[:LINE_BYTES])
expect_damaged("first", 1)

# A number that's out of range is damage too, even under a good CRC.
for batch_size, seconds in [(0, 0), (2**56 + 1, 0), (1, 2**62), (1, 2**64 - 1)]:
    LEDGER.write_bytes(make_line(1, batch_size, seconds))
    expect_damaged("first", 1)

# Whatever a crash left of entry 2 stays, and its number isn't given to another batch.
second_line = intact[LINE_BYTES:]
for case, tail in enumerate([second_line[:1], second_line[:70], second_line[:-2], bytes(LINE_BYTES)]):
    before = intact[:LINE_BYTES] + tail
    rewrite(before)
    expect_damaged("second", 2)
    assert entries_of(start_seal(f"after-{case}")) == [3]
    assert LEDGER.read_bytes().startswith(before)
    assert office.verifies("first") and office.verifies(f"after-{case}")
    expect_damaged("second", 2)

# Nothing is appended once an entry has moved, since the next line's number may be taken already.
rewrite(intact)
assert entries_of(start_seal("third", "fourth", "fifth", "sixth")) == [3, 4, 5, 6]
six = LEDGER.read_bytes()
lines = six.splitlines(keepends=True)
edits = [
    *(b"".join(lines[:gone] + lines[gone + 1 :]) for gone in range(5)),
    *(six[cut:] for cut in [1, LINE_BYTES - 1, LINE_BYTES + 1, 5 * LINE_BYTES - 1, 5 * LINE_BYTES]),
    six[: 4 * LINE_BYTES - 1] + lines[5],  # Entry 6 begins in the last byte of a line.
    six[LINE_BYTES:] + lines[0][:70],  # A torn line hides that the ledger is shorter.
    six[2 * LINE_BYTES :].replace(b"\n", b"\r\n"),
    six[LINE_BYTES:] + lines[5],
    lines[1] + lines[0] + six[2 * LINE_BYTES :],
    b"\n" + six,
]
for case, edited in enumerate(edits):
    rewrite(edited)
    clerk = start_seal(f"edited-{case}")
    errors = clerk.communicate(timeout=60)[1]
    reason = "CRLF" if edited.endswith(b"\r\n") else "is out of place"
    assert clerk.returncode == 2 and reason in errors, (case, errors)
    assert LEDGER.read_bytes() == edited and not (office.out / f"edited-{case}").exists(), case

# A copy that has lost its first line still has entry 6, unlike one that's only old.
for tail in [b"", lines[0][:70]]:
    LEDGER.write_bytes(six[2 * LINE_BYTES :] + tail)
    run = office.verify("sixth")
    assert run.returncode == 2 and "entry 6 is out of place" in run.stderr, run

    LEDGER.write_bytes(six[: 4 * LINE_BYTES] + tail)
    run = office.verify("sixth")
    assert (run.returncode, run.stdout) == (1, "no: this ledger has no entry 6\n"), run

# Damage that moves nothing doesn't stop the sealing, and nor does a line that only lacks its end.
for case, before in enumerate([six.replace(b"\n", b" "), bytes(len(six)), six[:-1]]):
    rewrite(before)
    assert entries_of(start_seal(f"unmoved-{case}")) == [7]
    assert LEDGER.read_bytes().startswith(before) and office.verifies(f"unmoved-{case}")

# Several clerks append at the same time.
rewrite(intact)
work = [[f"clerk-{clerk}-{day}" for day in range(15)] for clerk in range(4)]
clerks = [start_seal(*batches) for batches in work]
assert sorted(number for clerk in clerks for number in entries_of(clerk)) == list(range(3, 63))
assert LEDGER.read_bytes().startswith(intact)
assert all(office.verifies(batch) for batches in work for batch in batches)
assert office.last_entry.read_bytes() == LEDGER.read_bytes()[-LINE_BYTES:]
