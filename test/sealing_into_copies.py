#!/usr/bin/env python3
"""Seals with the built program, $PROGRAM, into ledgers that have CRLF line ends."""
from pathlib import Path
from copies import line, lines, seal_into, verify, yes
from ledger_lines import LINE_BYTES, PADDING, crlf
from program import write

# For seal, a line that ends in CRLF isn't intact, and what it adds ends in LF.
for ledger, last_entry, message in [
    (crlf(lines(1, 2, 3)), None, "CRLF"),
    (crlf(line(1)), line(1), "entry 1 is missing or changed"),
    (line(1), crlf(line(1)), "isn't exactly one intact line"),
]:
    if last_entry:
        write("out/.last-entry", last_entry)
    done, after = seal_into(ledger, "out")
    assert done.returncode == 2 and message in done.stderr and after == ledger, done

write("out/.last-entry", line(1))
done, after = seal_into(line(1), "out")
assert done.returncode == 0, done
assert b"\r" not in after + Path("out/.last-entry").read_bytes() + Path("out/batch/will.receipt").read_bytes()

# Seal refuses a CRLF copy, however short, damaged or torn.
DEED_LEDGER = b"00000000000000000001 00000000000000000002 00000000001797267600 c6f2e9c71920d0b44f83d1ce26527f31662656e99b8bf2603300badee648eb64 7c932e37\r\n"
DEED_RECEIPT = b'{"entry":1,"batch_size":2,"position":0,"salt":"AQEBAQEBAQEBAQEBAQEBAQ==","siblings":["X2CIeWZPVFFm3PDTanBC/ZolfW851KYSJiBJ/Iq2aOY="],"marks":["TWe/Wg=="]}\n'
assert verify(b"the deed\n", DEED_RECEIPT, DEED_LEDGER) == yes("position 0 of 2 in entry 1, sealed at 2026-12-14T17:00:00.000Z")
spoiled = line(1).replace(b"e5", b"e#")
for ledger in [
    DEED_LEDGER,
    crlf(spoiled),
    crlf(spoiled + line(2)),
    crlf(line(1)[:70].ljust(LINE_BYTES - 1) + b"\n"),
    crlf(line(1))[:-1],
    crlf(line(1))[:70] + b"\n" + crlf(line(1))[71:],
    crlf(line(1)) + line(2)[:70],
    crlf(lines(1, 2))[:-1],
    crlf(line(1)) + PADDING,  # padded by an earlier version, which was then killed
]:
    done, after = seal_into(ledger)
    assert (done.returncode, done.stdout, after) == (2, "", ledger) and "CRLF" in done.stderr, (ledger, done)

# It takes an LF ledger that's empty, torn or has a stray CR, and a mixed one in which nothing has moved.
for ledger, number in [
    (b"", 1),
    (line(1)[:70], 2),
    (line(1)[:-1], 2),
    (line(1)[:70] + b"\r" + line(1)[71:], 2),
    (line(1)[:70] + b"\r\n" + line(1)[72:], 2),
    (line(1)[:-2] + b"\r\n" + line(2), 3),
    (line(1)[:-1] + b"\r" + line(2), 3),
    (line(1) + crlf(line(2)), 4),
    (crlf(line(1)) + PADDING + line(3), 4),
]:
    done, after = seal_into(ledger)
    assert done.returncode == 0 and f"entry {number}," in done.stdout and after.startswith(ledger), (ledger, done)

done, after = seal_into(crlf(line(1)) + lines(2, 3))
assert done.returncode == 2 and "entry 2 is out of place" in done.stderr, done
