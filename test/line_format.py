#!/usr/bin/env python3
"""Checks that the built program's two readers of a ledger's line agree on which lines are intact.

src/ledger/line.rs reads the ledger, and src/ledger_line.stet reads .last-entry. Each takes only a
line that it would write itself, so this compares their writing too.
"""
from copies import damaged, look_up
from ledger_lines import make_line, with_crc
from program import Office

MAX_BATCH_SIZE = 2**56
MAX_SECONDS = 253_402_300_799  # the end of the year 9999

usual = make_line(1, 1, 0)
fields = usual.rpartition(b" ")[0]
INTACT = [usual, make_line(1, MAX_BATCH_SIZE, 0), make_line(1, 1, MAX_SECONDS)]
DAMAGED = [
    make_line(1, 0, 0),
    make_line(1, MAX_BATCH_SIZE + 1, 0),
    make_line(1, 1, MAX_SECONDS + 1),
    make_line(1, 1, -1),
    with_crc(b"+" + fields[1:]),
    with_crc(fields.upper()),
    with_crc(fields.replace(b" ", b"\t")),
    with_crc(fields[2:] + b"ab"),  # The number is two digits short, and the root two too long.
    fields + b" 00000000\n",
]

for case, line in enumerate(INTACT):
    office = Office(f"intact-{case}", {"ledger/anchors.ledger": line, "issued/.last-entry": line})
    done = office.file_and_seal("monday")  # This goes ahead only if both read the same entry.
    assert done.returncode == 0 and office.ledger_bytes() == line + office.last_entry.read_bytes(), (line, done)

for case, line in enumerate(DAMAGED):
    assert look_up(1, line) == damaged(1), line
    done = Office(f"damaged-{case}", {"issued/.last-entry": line}).file_and_seal("monday")
    assert done.returncode == 2 and "isn't exactly one intact line" in done.stderr, (line, done)
