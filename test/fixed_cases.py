#!/usr/bin/env python3
"""Runs the built program, $PROGRAM, on a fixed ledger whose first entry is a batch of five."""
from copies import failure, no, verify, yes
from ledger_lines import crlf
from program import Office

FIRST = b"00000000000000000001 00000000000000000005 00000000001797267600 d8a13a8eb211349aa0be2f51c9e86b52b137f50b7129ca78398f5f6b445a4be3 da74873f\n"
SECOND = b"00000000000000000002 00000000000000000002 00000000001797354000 623ce97f18cd7d6ae1d2faef549bfd4c073eaef9c94f53537cd3f63dcfeb975b b20e1c32\n"
LEDGER = FIRST + SECOND

# The deed is the last of the five, so its first two siblings are padding.
DEED = b'{"entry":1,"batch_size":5,"position":4,"salt":"RUVFRUVFRUVFRUVFRUVFRQ==","siblings":["AAAAAAAAAAAAAAAAAAAAAAAAAAAAAAAAAAAAAAAAAAA=","AAAAAAAAAAAAAAAAAAAAAAAAAAAAAAAAAAAAAAAAAAA=","JFtoojF+7rJHAh+IZUatvMQiCFgUMQN4oOcHpl1AVjY="],"marks":["aadOww==","Gq6nqg==","YbXI3A=="],"day":"2026-12-14"}\n'
assert verify(b"the deed\n", DEED, LEDGER) == yes("position 4 of 5 in entry 1, day 2026-12-14, sealed at 2026-12-14T17:00:00.000Z")

beyond_the_batch = DEED.replace(b'"position":4', b'"position":5')
assert verify(b"the deed\n", beyond_the_batch, LEDGER) == no('that isn\'t a valid receipt: breaks a rule on "batch_size" and "position"')

WRONG_SIBLING = b'{"entry":1,"batch_size":5,"position":2,"salt":"Q0NDQ0NDQ0NDQ0NDQ0NDQw==","siblings":["jt7N78BXRcwBhPHE+gKj2XwUJVUGpDsT37crx+596w0=","BwcHBwcHBwcHBwcHBwcHBwcHBwcHBwcHBwcHBwcHBwc=","YbXI3Hd2duBbEJ/YSfQY8Dqpf6CsJbYsx1aSY2dTxac="],"marks":["QdXI9Q==","Ay6lQA==","JFtoog=="],"day":"2026-12-14"}\n'
assert verify(b"the lease\n", WRONG_SIBLING, LEDGER) == no("the path stops matching at level 2 (an inner node)")

WRONG_ENTRY = b'{"entry":2,"batch_size":5,"position":0,"salt":"QUFBQUFBQUFBQUFBQUFBQQ==","siblings":["CSPcGYPb5XR5HkYpOqXEmypGkphdXuGLtukag/HjFEI=","Ay6lQMzqL5GatWb0XLDm7F4JL2snJN5trBf9WoRl4c8=","YbXI3Hd2duBbEJ/YSfQY8Dqpf6CsJbYsx1aSY2dTxac="],"marks":["Z/YgXQ==","e5N/jQ==","JFtoog=="],"day":"2026-12-14"}\n'
assert verify(b"", WRONG_ENTRY, LEDGER) == no("the receipt is for a batch of 5, but entry 2 has 2")

WILL = b'{"entry":1,"batch_size":5,"position":3,"salt":"RERERERERERERERERERERA==","siblings":["QdXI9QTkc+wCy2//AqbYwWtBqOJDJRdyGQnWQFHid5M=","e5N/jeONTrk1kaJbvFTpT4hknL6lUvjoi2x1mUyvMMw=","YbXI3Hd2duBbEJ/YSfQY8Dqpf6CsJbYsx1aSY2dTxac="],"marks":["jt7N7w==","Ay6lQA==","JFtoog=="],"day":"2026-12-14"}\n'
assert verify(b"the will\n", WILL, crlf(FIRST) + SECOND) == failure("it mixes LF and CRLF line ends")

# Each of these seals is refused, and adds and changes no file.
permit = {"wednesday/permit": "the permit\n"}
clashing_names = {"wednesday/deed": "the deed\n", "wednesday/deed.receipt/scan": "a scan\n", "issued/.last-entry": SECOND}
for files, ledger, out, words in [
    (permit, LEDGER, "wednesday/issued", "separate"),
    (clashing_names, LEDGER, "issued", "rename"),
    (permit, SECOND, "fresh", "out of place"),
]:
    office = Office(words, files | {"ledger/anchors.ledger": ledger})
    before = office.files()
    done = office.seal("wednesday", out=out)
    assert (done.returncode, done.stdout) == (2, "") and words in done.stderr and office.files() == before, done
