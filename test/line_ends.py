#!/usr/bin/env python3
"""Runs the built program, $PROGRAM, on files whose line ends changed on the way."""
from pathlib import Path
from copies import NO_INTACT_ENTRY, WILL, WILL_RECEIPT, expect_entries, failure, line, lines, look_up, moved, no, seal_into, verify, yes
from ledger_lines import crlf, lf
from program import write

# A ledger with three entries, of which the first is the will's. The lease was sealed with its CRLFs.
LEDGER = b"""\
00000000000000000001 00000000000000000002 00000000001797526800 e5bbf8a3c7b9bc5979f293907967bef361f27c0415dff25aae55e7f422bbb14a b6711e79
00000000000000000002 00000000000000000001 00000000001797843600 0c0aaf547c1cea4c0b2235f54e4c5f468fbea99aaf9e9eb51d95640ef361f5be b694596e
00000000000000000003 00000000000000000003 00000000001797872400 45af85f6f34fa79c778561dc37f4fd42144a7538f100e2b633cf19101f3ee2cf 208e38be
"""
LEASE = b"the lease\r\nof the mill\r\n"
LEASE_RECEIPT = b"""\
{
 "entry": 3,
 "batch_size": 3,
 "position": 1,
 "salt": "xLTb2lgwIWUgJ/+ARdIPew==",
 "siblings": [
  "pXA94vT+yPOiDRsnorj4kReyo4la05VNCEfZYjxPQ4w=",
  "+gelwY9EptMjkEOuc/oXorR3oVhegeUXLRXMe8LQKBA="
 ],
 "marks": [
  "bWfSQg==",
  "WJl6Rg=="
 ],
 "day": "2026-12-21"
}
"""
NOTICE = b"a notice\n"
NOTICE_RECEIPT = b'{"entry":4,"batch_size":1,"position":0,"salt":"PUEfbg/ViE5j1R0XrBd0Xw==","siblings":[],"marks":[],"day":"2026-12-22"}\n'

# The ticket's cases and the other kinds of no, with each file changed or not.
will_yes = yes("position 1 of 2 in entry 1, sealed at 2026-12-17T17:00:00.000Z")
lease_yes = yes("position 1 of 3 in entry 3, day 2026-12-21, sealed at 2026-12-21T17:00:00.000Z")
damaged = LEDGER.replace(b"e5bbf8a3", b"e5bbf8a#")
for document, receipt, ledger, options, answer in [
    (WILL, WILL_RECEIPT, LEDGER, [], will_yes),
    (LEASE, LEASE_RECEIPT, LEDGER, ["--day", "2026-12-21"], lease_yes),
    (LEASE, LEASE_RECEIPT, LEDGER, ["--day", "2026-12-18"], no("entry 3 is for 2026-12-21, not 2026-12-18")),
    (WILL, LEASE_RECEIPT, LEDGER, [], no("the path stops matching at level 0 (the document)")),
    (NOTICE, NOTICE_RECEIPT, LEDGER, [], no("this ledger has no entry 4")),
    (WILL, WILL_RECEIPT, damaged, [], failure("entry 1 is damaged")),
    (LEASE, LEASE_RECEIPT, damaged, [], lease_yes),
    (LEASE, LEASE_RECEIPT, LEDGER[137:], [], moved(3)),
    (WILL, WILL_RECEIPT, LEDGER, ["--day", "2026-12-17"], no("entry 1 was sealed without a day")),
    (WILL, WILL_RECEIPT.replace(b'"entry":1', b'"entry":2'), LEDGER, [], no("the receipt is for a batch of 2, but entry 2 has 1")),
    (LEASE, LEASE_RECEIPT.replace(b"12-21", b"12-18"), LEDGER, [], no("the path stops matching at level 2 (the root)")),
]:
    for receipt_ends in lf, crlf:
        for ledger_ends in lf, crlf:
            got = verify(document, receipt_ends(receipt), ledger_ends(ledger), *options)
            assert got == answer, (got, answer, receipt_ends, ledger_ends)

# A document's line ends are part of what's sealed, so with others it doesn't lead to the root.
for document, receipt in (crlf(WILL), WILL_RECEIPT), (LEASE.replace(b"\r", b""), LEASE_RECEIPT):
    for ends in lf, crlf:
        assert verify(document, ends(receipt), ends(LEDGER)) == no("the path stops matching at level 0 (the document)")

# Line ends change neither why a receipt is malformed, nor whether it's too large.
for ends in lf, crlf:
    assert verify(LEASE, ends(b'{\n "entry\n'), LEDGER) == no("that isn't a valid receipt: must be JSON, but ends too soon")
    assert verify(WILL, ends(WILL_RECEIPT.ljust(1 << 20, b"\n")), LEDGER) == will_yes
    for receipt in WILL_RECEIPT.ljust((1 << 20) + 1, b"\n"), b"\n" * ((1 << 20) + 1):
        assert verify(WILL, ends(receipt), LEDGER) == no("that isn't a valid receipt: it's too large")

# A line that was damaged before the copy was made, even by gaining or losing an LF, fails alone.
for harm in [
    lambda whole: whole[:70] + b"\n" + whole[71:],
    lambda whole: whole[:70].ljust(136) + b"\n",  # torn, and then padded by a seal
    lambda whole: whole[:-1] + b" ",
    lambda whole: whole[:-1] + b"\r",
    lambda whole: whole[:-2] + b"\r\n",
    lambda whole: bytes(137),
    lambda whole: b"\n" * 137,
]:
    for ends in lf, crlf:
        expect_entries(ends(harm(line(1)) + lines(2, 3)), "dyyn")
        expect_entries(ends(line(1) + harm(line(2)) + line(3)), "ydyn")
        expect_entries(ends(line(1) + harm(line(2)) + harm(line(3))), "yddn")

for ends in lf, crlf:
    expect_entries(ends(line(1)), "yn")
    expect_entries(ends(line(1).replace(b"e5", b"e#")), "de")

# So does one that's damaged in the copy, at any byte. Each line takes its turn at the ends.
three = crlf(lines(1, 2, 3))
harms = [(at, bytes([three[at] ^ 1])) for at in range(138)]
for start in 0, 138, 276:
    harms += [(start + at, byte) for at in (0, 135, 136, 137) for byte in (b"#", b"a", b" ", b"\r", b"\0")]
    harms += [(start + 70, b"\n"), (start + 70, b"\r\n"), (start, bytes(138))]
harms += [(100, bytes(100)), (100, bytes(200))]
for at, junk in harms:
    harmed = three[:at] + junk + three[at + len(junk) :]
    outcomes = ["y" if harmed[start : start + 138] == three[start : start + 138] else "d" for start in (0, 138, 276)]
    expect_entries(harmed, outcomes + ["n" if "y" in outcomes else "e"])

expect_entries(crlf(line(1))[:-1] + b"#", "de")
expect_entries(crlf(bytes(137) + line(2)) + bytes(138) + crlf(line(4)), "dydyn")
assert look_up(3, crlf(line(1)) + line(3)[:-1] + b"#\n") == moved(3)

# An LF line that has gained a byte isn't taken for a CRLF line that's damaged.
expect_entries(line(1)[:-1] + b"#\n", "dde")
expect_entries(b"0\r" + line(1)[1:], "dde")
expect_entries(line(1)[:-1] + b"#\n" + lines(2, 3), "ddd")

# A copy may stop at any byte.
for size in 1, 70, 136, 137:
    expect_entries(crlf(line(1))[:size], "de")
    expect_entries(crlf(lines(1, 2)) + crlf(line(3))[:size], "yydn")

# A failed download is a failure, and not a no. The first two are the ticket's.
SECOND_RECEIPT = b'{"entry":2,"batch_size":2,"position":0,"salt":"EREREREREREREREREREREQ==","siblings":["eMIvuD1e4ZF9kWDrAu6jQ3HALj2Z4xTlgvUHZ3jUYeo="],"marks":["PcyASA=="]}\n'
for ends in lf, crlf:
    for download in b"", b"<html>404 Not Found</html>\n":
        assert verify(b"the lease\n", SECOND_RECEIPT, ends(download)) == NO_INTACT_ENTRY

    expect_entries(ends(b""), "ee")
    expect_entries(ends(b"<p>Try again later</p>\n" * 10), "dde")

# Moved entries are failures, even where the extra CRs put one at its usual offset.
for ends in lf, crlf:
    for edited in lines(2, 3), lines(1, 1, 2, 3), b"\n" + lines(1, 2, 3), lines(1, 2, 3)[1:], b"0" + lines(1, 2, 3):
        expect_entries(ends(edited), "d", first=2)
        assert look_up(9, ends(edited)) == moved(3), edited

    expect_entries(ends(lines(2, 1, 3)), "ddy")
    assert look_up(4, ends(lines(2, 1, 3))) == moved(1)
    assert look_up(9, ends(lines(1, 2)[1:])) == moved(2)
    assert look_up(3, ends(lines(2, 3)[:-1])) == moved(3)
    assert look_up(139, ends(lines(*range(2, 141)))) == failure("entry 139 is damaged")
    assert look_up(138, ends(lines(1, *range(1, 141)))) == failure("entry 138 is damaged")

# So is one that has moved up, though the last line is in its place. The first is the ticket's.
MOVED_UP = b"""\
00000000000000000001 00000000000000000002 00000000001797267600 c6f2e9c71920d0b44f83d1ce26527f31662656e99b8bf2603300badee648eb64 7c932e37
00000000000000000004 00000000000000000002 00000000001797526800 b6f9a2f5c57467206d03e1f272422aff12d2fc0ab27262a02fccd1b0c030f230 6340da12
00000000000000000003 00000000000000000002 00000000001797440400 927f06630240b49d14a3a384af324b6b0f51e329e58d5c04ef4165e41ec37433 6a46ab06
"""
FOURTH_RECEIPT = b'{"entry":4,"batch_size":2,"position":0,"salt":"MTExMTExMTExMTExMTExMQ==","siblings":["7/J/T6UF30fI0mAR4irHU9zBj26Ltxk3SecRxq06iHA="],"marks":["yHAtcw=="]}\n'
for ends in lf, crlf:
    assert verify(b"the notice\n", FOURTH_RECEIPT, ends(MOVED_UP)) == moved(4)
    expect_entries(ends(lines(1, 4, 3)), "ydy")
    assert look_up(4, ends(lines(4, 2, 3))) == moved(4)
    assert look_up(5, ends(lines(1, 2, 5, 4))) == moved(5)
    assert look_up(5, ends(line(1) + b"#" * 100 + line(5) + b"#" * 37 + line(4))) == moved(5)

# The CRs of an old copy add up to more than a line, but aren't taken for one.
for count in 300, 200_000:
    expect_entries(crlf(lines(*range(1, count + 1))), "yynnn", first=count - 1)

# A moved entry is found anywhere in a long copy, even where it's read in two blocks of 512 lines.
long = lines(*range(1, 1101))
for at in 0, 137 * 511, 137 * 512 - 1, 137 * 512, 137 * 1024 - 70, 137 * 1098:
    for ends in lf, crlf:
        assert look_up(2000, ends(long[:at] + line(2000) + long[at + 137 :])) == moved(2000), at

# A lone CR isn't a line end.
expect_entries(lines(1, 2, 3).replace(b"\n", b"\r"), "ddd")
expect_entries(lines(1, 2, 3).replace(b"\n", b"\r\r\n"), "ddd")

# In a mixed copy, an LF line at its usual offset gets its yes, and nothing that has moved does.
mixes = failure("it mixes LF and CRLF line ends")
expect_entries(lines(1, 2) + crlf(lines(3, 4)), "yydd")
expect_entries(crlf(line(1)) + b" " * 135 + b"\n" + line(3), "y", first=3)
assert [look_up(number, crlf(line(1)) + lines(2, 3)) for number in (1, 2, 3, 4)] == [mixes] * 4
assert look_up(139, crlf(line(1)) + lines(1, *range(2, 139)) + crlf(line(139))) == mixes
assert look_up(138, lines(1, *range(1, 138)) + crlf(line(138))) == failure("entry 138 is damaged")

# For seal, a line that ends in CRLF still isn't intact, and what it adds ends in LF.
for ledger, last_entry, message in [
    (crlf(LEDGER), None, "CRLF"),
    (crlf(line(1)), line(1), "entry 1 is missing or changed"),
    (line(1), crlf(line(1)), "isn't exactly one intact line"),
]:
    if last_entry:
        write("out/.last-entry", last_entry)
    done, after = seal_into(ledger, "out")
    assert done.returncode == 2 and message in done.stderr and after == ledger, done

write("out/.last-entry", line(1))
done, after = seal_into(line(1), "out")
assert done.returncode == 0, done
assert b"\r" not in after + Path("out/.last-entry").read_bytes() + Path("out/batch/will.receipt").read_bytes()

# Seal refuses a CRLF copy, however short, damaged or torn. The first is the ticket's.
DEED_LEDGER = b"00000000000000000001 00000000000000000002 00000000001797267600 c6f2e9c71920d0b44f83d1ce26527f31662656e99b8bf2603300badee648eb64 7c932e37\r\n"
DEED_RECEIPT = b'{"entry":1,"batch_size":2,"position":0,"salt":"AQEBAQEBAQEBAQEBAQEBAQ==","siblings":["X2CIeWZPVFFm3PDTanBC/ZolfW851KYSJiBJ/Iq2aOY="],"marks":["TWe/Wg=="]}\n'
assert verify(b"the deed\n", DEED_RECEIPT, DEED_LEDGER) == yes("position 0 of 2 in entry 1, sealed at 2026-12-14T17:00:00.000Z")
spoiled = line(1).replace(b"e5", b"e#")
for ledger in [
    DEED_LEDGER,
    crlf(spoiled),
    crlf(spoiled + line(2)),
    crlf(line(1)[:70].ljust(136) + b"\n"),
    crlf(line(1))[:-1],
    crlf(line(1))[:70] + b"\n" + crlf(line(1))[71:],
    crlf(line(1)) + line(2)[:70],
    crlf(lines(1, 2))[:-1],
    crlf(line(1)) + b" " * 135 + b"\n",  # padded by an earlier version, which was then killed
]:
    done, after = seal_into(ledger)
    assert (done.returncode, done.stdout, after) == (2, "", ledger) and "CRLF" in done.stderr, (ledger, done)

# It takes an LF ledger that's empty, torn or has a stray CR, and a mixed one in which nothing has moved.
for ledger, number in [
    (b"", 1),
    (line(1)[:70], 2),
    (line(1)[:-1], 2),
    (line(1)[:70] + b"\r" + line(1)[71:], 2),
    (line(1)[:70] + b"\r\n" + line(1)[72:], 2),
    (line(1)[:-2] + b"\r\n" + line(2), 3),
    (line(1)[:-1] + b"\r" + line(2), 3),
    (line(1) + crlf(line(2)), 4),
    (crlf(line(1)) + b" " * 135 + b"\n" + line(3), 4),
]:
    done, after = seal_into(ledger)
    assert done.returncode == 0 and f"entry {number}," in done.stdout and after.startswith(ledger), (ledger, done)

done, after = seal_into(crlf(line(1)) + lines(2, 3))
assert done.returncode == 2 and "entry 2 is out of place" in done.stderr, done
