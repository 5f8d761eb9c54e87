#!/usr/bin/env python3
"""Gives the built program, $PROGRAM, a ledger's folder for its output, and the other way round."""
import itertools, os
from program import Office


def expect_refused(office, ledger, out, found):
    before = office.files()
    done = office.seal("wednesday", ledger=ledger, out=out)
    assert (done.returncode, done.stdout) == (2, "") and office.files() == before, done
    assert all(words in done.stderr for words in [*found, "--ledger", "--out", "swapped"]), done


# The files of an office that had sealed two batches.
FIRST = "00000000000000000001 00000000000000000002 00000000001797267600 c6f2e9c71920d0b44f83d1ce26527f31662656e99b8bf2603300badee648eb64 7c932e37\n"
SECOND = "00000000000000000002 00000000000000000002 00000000001797354000 1e053523fa6d12cfba4c68d5aeba527b02aa885f4594e8d1bf4e14792d2b46ed 24c92e55\n"
LEASE_RECEIPT = '{"entry":2,"batch_size":2,"position":0,"salt":"EREREREREREREREREREREQ==","siblings":["eMIvuD1e4ZF9kWDrAu6jQ3HALj2Z4xTlgvUHZ3jUYeo="],"marks":["PcyASA=="]}\n'
FILES = {
    "tuesday/lease": "the lease\n",
    "wednesday/permit": "the permit\n",
    "ledger/anchors.ledger": FIRST + SECOND,
    "issued/.last-entry": SECOND,
    "issued/tuesday/lease.receipt": LEASE_RECEIPT,
}
for ledger, out, found in [
    ("issued", "ledger", ["issued/.last-entry", "ledger/anchors.ledger"]),
    ("issued", "fresh", ["issued/.last-entry"]),
    ("fresh", "ledger", ["ledger/anchors.ledger"]),
]:
    expect_refused(Office(f"{ledger}-{out}", FILES), ledger, out, found)

# Folders that an earlier version mixed up are refused either way round, but still serve a verifier.
office = Office("mixed-up", FILES | {"issued/anchors.ledger": FIRST, "ledger/.last-entry": FIRST})
expect_refused(office, "ledger", "issued", ["ledger/.last-entry", "issued/anchors.ledger"])
expect_refused(office, "issued", "ledger", ["issued/.last-entry", "ledger/anchors.ledger"])
done = office.verify("tuesday", "lease")
assert done.returncode == 0, done

# A link counts as a file, wherever it leads.
office = Office("linked", FILES)
(office.out / "anchors.ledger").symlink_to("../ledger/anchors.ledger")
expect_refused(office, "ledger", "issued", ["issued/anchors.ledger"])

# Only a file counts, and only directly in the folder.
office = Office("lookalikes", FILES | {"anchors.ledger/deed": "", "ledger/.last-entry/.last-entry": "", "issued/old/anchors.ledger": FIRST})
for batch in "anchors.ledger", "wednesday":
    done = office.seal(batch)
    assert done.returncode == 0, done

# Whichever folders a clerk names, run after run, no folder ever holds both a ledger and receipts.
pairs = list(itertools.permutations("abc", 2))
for history in itertools.product(pairs[:1], pairs, pairs):
    office = Office("-".join(ledger + out for ledger, out in history))
    ledger_of = {}  # each output folder that's in use, and the ledger that it serves
    for day, (ledger, out) in enumerate(history):
        office.file_batch(f"day-{day}")
        before = office.files()
        done = office.seal(f"day-{day}", ledger=ledger, out=out)
        for path in office.top.glob("*/anchors.ledger"):
            assert os.listdir(path.parent) == [path.name], f"{path.parent} would give verifiers more than a ledger"

        changes_a_role = ledger in ledger_of or out in ledger_of.values()
        assert ("swapped" in done.stderr) == changes_a_role, (history, done)
        if changes_a_role or ledger_of.setdefault(out, ledger) != ledger:
            assert done.returncode == 2 and office.files() == before, (history, done)
        else:
            assert done.returncode == 0, (history, done)
