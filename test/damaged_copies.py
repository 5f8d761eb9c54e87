#!/usr/bin/env python3
"""Verifies with the built program, $PROGRAM, against LF and CRLF ledgers that are damaged or cut short."""
from copies import expect_entries, line, lines, look_up, moved
from ledger_lines import CRLF_LINE_BYTES, LINE_BYTES, crlf, lf

CR_AT, LF_AT = CRLF_LINE_BYTES - 2, CRLF_LINE_BYTES - 1  # in a CRLF line

# A line that was damaged before the copy was made, even by gaining or losing an LF, fails alone.
for harm in [
    lambda whole: whole[:70] + b"\n" + whole[71:],
    lambda whole: whole[:70].ljust(LINE_BYTES - 1) + b"\n",  # torn, and then padded by a seal
    lambda whole: whole[:-1] + b" ",
    lambda whole: whole[:-1] + b"\r",
    lambda whole: whole[:-2] + b"\r\n",
    lambda whole: bytes(LINE_BYTES),
    lambda whole: b"\n" * LINE_BYTES,
]:
    for ends in lf, crlf:
        expect_entries(ends(harm(line(1)) + lines(2, 3)), "dyyn")
        expect_entries(ends(line(1) + harm(line(2)) + line(3)), "ydyn")
        expect_entries(ends(line(1) + harm(line(2)) + harm(line(3))), "yddn")

for ends in lf, crlf:
    expect_entries(ends(line(1)), "yn")
    expect_entries(ends(line(1).replace(b"e5", b"e#")), "de")

# So does one that's damaged in the copy, at any byte. Each line takes its turn at the ends.
three = crlf(lines(1, 2, 3))
starts = range(0, len(three), CRLF_LINE_BYTES)
harms = [(at, bytes([three[at] ^ 1])) for at in range(CRLF_LINE_BYTES)]
for start in starts:
    harms += [(start + at, byte) for at in (0, CR_AT - 1, CR_AT, LF_AT) for byte in (b"#", b"a", b" ", b"\r", b"\0")]
    harms += [(start + 70, b"\n"), (start + 70, b"\r\n"), (start, bytes(CRLF_LINE_BYTES))]
harms += [(100, bytes(100)), (100, bytes(200))]
for at, junk in harms:
    harmed = three[:at] + junk + three[at + len(junk) :]
    outcomes = ["y" if harmed[start : start + CRLF_LINE_BYTES] == three[start : start + CRLF_LINE_BYTES] else "d" for start in starts]
    expect_entries(harmed, outcomes + ["n" if "y" in outcomes else "e"])

expect_entries(crlf(line(1))[:-1] + b"#", "de")
expect_entries(crlf(bytes(LINE_BYTES) + line(2)) + bytes(CRLF_LINE_BYTES) + crlf(line(4)), "dydyn")
assert look_up(3, crlf(line(1)) + line(3)[:-1] + b"#\n") == moved(3)

# An LF line that has gained a byte isn't taken for a CRLF line that's damaged.
expect_entries(line(1)[:-1] + b"#\n", "dde")
expect_entries(b"0\r" + line(1)[1:], "dde")
expect_entries(line(1)[:-1] + b"#\n" + lines(2, 3), "ddd")

# A copy may stop at any byte.
for size in 1, 70, CR_AT, LF_AT:
    expect_entries(crlf(line(1))[:size], "de")
    expect_entries(crlf(lines(1, 2)) + crlf(line(3))[:size], "yydn")
