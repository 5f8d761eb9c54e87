#!/usr/bin/env python3
"""Verifies with the built program, $PROGRAM, against ledgers whose entries are out of place."""
from copies import damaged, expect_entries, line, lines, look_up, moved, verify
from ledger_lines import ALIGNED, LINE_BYTES, crlf, lf

BLOCK_BYTES = 512 * LINE_BYTES  # how much src/ledger/lookup.rs reads at once

# Moved entries are failures, even where the extra CRs put one at its usual offset.
for ends in lf, crlf:
    for edited in lines(2, 3), lines(1, 1, 2, 3), b"\n" + lines(1, 2, 3), lines(1, 2, 3)[1:], b"0" + lines(1, 2, 3):
        expect_entries(ends(edited), "d", first=2)
        assert look_up(9, ends(edited)) == moved(3), edited

    expect_entries(ends(lines(2, 1, 3)), "ddy")
    assert look_up(4, ends(lines(2, 1, 3))) == moved(1)
    assert look_up(9, ends(lines(1, 2)[1:])) == moved(2)
    assert look_up(3, ends(lines(2, 3)[:-1])) == moved(3)
    assert look_up(ALIGNED + 1, ends(lines(*range(2, ALIGNED + 3)))) == damaged(ALIGNED + 1)
    assert look_up(ALIGNED, ends(lines(1, *range(1, ALIGNED + 3)))) == damaged(ALIGNED)

# So is one that has moved up, though the last line is in its place.
MOVED_UP = b"""\
00000000000000000001 00000000000000000002 00000000001797267600 c6f2e9c71920d0b44f83d1ce26527f31662656e99b8bf2603300badee648eb64 7c932e37
00000000000000000004 00000000000000000002 00000000001797526800 b6f9a2f5c57467206d03e1f272422aff12d2fc0ab27262a02fccd1b0c030f230 6340da12
00000000000000000003 00000000000000000002 00000000001797440400 927f06630240b49d14a3a384af324b6b0f51e329e58d5c04ef4165e41ec37433 6a46ab06
"""
FOURTH_RECEIPT = b'{"entry":4,"batch_size":2,"position":0,"salt":"MTExMTExMTExMTExMTExMQ==","siblings":["7/J/T6UF30fI0mAR4irHU9zBj26Ltxk3SecRxq06iHA="],"marks":["yHAtcw=="]}\n'
for ends in lf, crlf:
    assert verify(b"the notice\n", FOURTH_RECEIPT, ends(MOVED_UP)) == moved(4)
    expect_entries(ends(lines(1, 4, 3)), "ydy")
    assert look_up(4, ends(lines(4, 2, 3))) == moved(4)
    assert look_up(5, ends(lines(1, 2, 5, 4))) == moved(5)
    assert look_up(5, ends(line(1) + b"#" * 100 + line(5) + b"#" * (LINE_BYTES - 100) + line(4))) == moved(5)

# A moved entry is found anywhere in a long copy, even where it's read in two blocks.
long = lines(*range(1, 1101))
for at in 0, BLOCK_BYTES - LINE_BYTES, BLOCK_BYTES - 1, BLOCK_BYTES, 2 * BLOCK_BYTES - 70, len(long) - 2 * LINE_BYTES:
    for ends in lf, crlf:
        assert look_up(2000, ends(long[:at] + line(2000) + long[at + LINE_BYTES :])) == moved(2000), at
