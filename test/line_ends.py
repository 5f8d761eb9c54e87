#!/usr/bin/env python3
"""Verifies with the built program, $PROGRAM, from files whose line ends changed on the way."""
from copies import WILL, WILL_RECEIPT, damaged, expect_entries, failure, line, lines, look_up, moved, no, verify, yes
from ledger_lines import ALIGNED, LINE_BYTES, PADDING, crlf, lf

# A ledger with three entries, of which the first is the will's. The lease was sealed with its CRLFs.
LEDGER = b"""\
00000000000000000001 00000000000000000002 00000000001797526800 e5bbf8a3c7b9bc5979f293907967bef361f27c0415dff25aae55e7f422bbb14a b6711e79
00000000000000000002 00000000000000000001 00000000001797843600 0c0aaf547c1cea4c0b2235f54e4c5f468fbea99aaf9e9eb51d95640ef361f5be b694596e
00000000000000000003 00000000000000000003 00000000001797872400 45af85f6f34fa79c778561dc37f4fd42144a7538f100e2b633cf19101f3ee2cf 208e38be
"""
LEASE = b"the lease\r\nof the mill\r\n"
LEASE_RECEIPT = b"""\
{
 "entry": 3,
 "batch_size": 3,
 "position": 1,
 "salt": "xLTb2lgwIWUgJ/+ARdIPew==",
 "siblings": [
  "pXA94vT+yPOiDRsnorj4kReyo4la05VNCEfZYjxPQ4w=",
  "+gelwY9EptMjkEOuc/oXorR3oVhegeUXLRXMe8LQKBA="
 ],
 "marks": [
  "bWfSQg==",
  "WJl6Rg=="
 ],
 "day": "2026-12-21"
}
"""
NOTICE = b"a notice\n"
NOTICE_RECEIPT = b'{"entry":4,"batch_size":1,"position":0,"salt":"PUEfbg/ViE5j1R0XrBd0Xw==","siblings":[],"marks":[],"day":"2026-12-22"}\n'

# Each kind of answer is the same, whether the ledger's ends changed, the receipt's, or both.
will_yes = yes("position 1 of 2 in entry 1, sealed at 2026-12-17T17:00:00.000Z")
lease_yes = yes("position 1 of 3 in entry 3, day 2026-12-21, sealed at 2026-12-21T17:00:00.000Z")
spoiled = LEDGER.replace(b"e5bbf8a3", b"e5bbf8a#")
for document, receipt, ledger, options, answer in [
    (WILL, WILL_RECEIPT, LEDGER, [], will_yes),
    (LEASE, LEASE_RECEIPT, LEDGER, ["--day", "2026-12-21"], lease_yes),
    (LEASE, LEASE_RECEIPT, LEDGER, ["--day", "2026-12-18"], no("entry 3 is for 2026-12-21, not 2026-12-18")),
    (WILL, LEASE_RECEIPT, LEDGER, [], no("the path stops matching at level 0 (the document)")),
    (NOTICE, NOTICE_RECEIPT, LEDGER, [], no("this ledger has no entry 4")),
    (WILL, WILL_RECEIPT, spoiled, [], damaged(1)),
    (LEASE, LEASE_RECEIPT, spoiled, [], lease_yes),
    (LEASE, LEASE_RECEIPT, LEDGER[LINE_BYTES:], [], moved(3)),
    (WILL, WILL_RECEIPT, LEDGER, ["--day", "2026-12-17"], no("entry 1 was sealed without a day")),
    (WILL, WILL_RECEIPT.replace(b'"entry":1', b'"entry":2'), LEDGER, [], no("the receipt is for a batch of 2, but entry 2 has 1")),
    (LEASE, LEASE_RECEIPT.replace(b"12-21", b"12-18"), LEDGER, [], no("the path stops matching at level 2 (the root)")),
]:
    for receipt_ends in lf, crlf:
        for ledger_ends in lf, crlf:
            got = verify(document, receipt_ends(receipt), ledger_ends(ledger), *options)
            assert got == answer, (got, answer, receipt_ends, ledger_ends)

# A document's line ends are part of what's sealed, so with others it doesn't lead to the root.
for document, receipt in (crlf(WILL), WILL_RECEIPT), (LEASE.replace(b"\r", b""), LEASE_RECEIPT):
    for ends in lf, crlf:
        assert verify(document, ends(receipt), ends(LEDGER)) == no("the path stops matching at level 0 (the document)")

# Line ends change neither why a receipt is malformed, nor whether it's too large.
for ends in lf, crlf:
    assert verify(LEASE, ends(b'{\n "entry\n'), LEDGER) == no("that isn't a valid receipt: must be JSON, but ends too soon")
    assert verify(WILL, ends(WILL_RECEIPT.ljust(1 << 20, b"\n")), LEDGER) == will_yes
    for receipt in WILL_RECEIPT.ljust((1 << 20) + 1, b"\n"), b"\n" * ((1 << 20) + 1):
        assert verify(WILL, ends(receipt), LEDGER) == no("that isn't a valid receipt: it's too large")

# The CRs of an old copy add up to more than a line, but aren't taken for one.
for count in 300, 200_000:
    expect_entries(crlf(lines(*range(1, count + 1))), "yynnn", first=count - 1)

# A lone CR isn't a line end.
expect_entries(lines(1, 2, 3).replace(b"\n", b"\r"), "ddd")
expect_entries(lines(1, 2, 3).replace(b"\n", b"\r\r\n"), "ddd")

# In a mixed copy, an LF line at its usual offset gets its yes, and nothing that has moved does.
mixes = failure("it mixes LF and CRLF line ends")
expect_entries(lines(1, 2) + crlf(lines(3, 4)), "yydd")
expect_entries(crlf(line(1)) + PADDING + line(3), "y", first=3)
assert [look_up(number, crlf(line(1)) + lines(2, 3)) for number in (1, 2, 3, 4)] == [mixes] * 4
assert look_up(ALIGNED + 1, crlf(line(1)) + lines(*range(1, ALIGNED + 1)) + crlf(line(ALIGNED + 1))) == mixes
assert look_up(ALIGNED, lines(1, *range(1, ALIGNED)) + crlf(line(ALIGNED))) == damaged(ALIGNED)
