#!/usr/bin/env python3
"""Runs the built program, $PROGRAM, on copies of a ledger that have met random mishaps."""
import itertools, random
from copies import line, look_up, seal_into
from ledger_lines import CRLF_LINE_BYTES, LINE_BYTES, crlf

NUMBERS = range(1, 7)


def harm(draw, ledger):
    """Overwrites, adds or removes some bytes, often at the end of a line, or cuts off the rest."""
    line_ends = [at for at, byte in enumerate(ledger) if byte in b"\r\n"]
    at = draw.choice(line_ends) if line_ends and draw.random() < 0.5 else draw.randint(0, len(ledger))
    junk = draw.choice([b"#", b" ", b"\r", b"\n", b"\r\n", bytes(LINE_BYTES), bytes(CRLF_LINE_BYTES)])
    return ledger[:at] + draw.choice([junk + ledger[at + len(junk) :], junk + ledger[at:], ledger[at + len(junk) :], b""])


def draw_any_copy(draw):
    """Any of its lines may end in CRLF, and it may be harmed before or after that."""
    crlf_share = draw.choice([0, 0.5, 1, 1])
    ledger = b""
    for number in range(1, draw.choice([1, 1, 2, 2, 3, 4]) + 1):
        text = harm(draw, line(number)) if draw.random() < 0.25 else line(number)
        ledger += crlf(text) if draw.random() < crlf_share else text
    return harm(draw, ledger) if draw.random() < 0.5 else ledger


# A receipt that gets a yes from a ledger still gets it after any seal into that ledger.
outcomes = set()
for seed in range(300):
    ledger = draw_any_copy(random.Random(seed))
    answers = {number: look_up(number, ledger) for number in NUMBERS[:4]}
    yeses = {number: (code, text) for number, (code, text) in answers.items() if code == 0}
    sealing, after = seal_into(ledger)
    for number, answer in yeses.items():
        assert look_up(number, after) == answer, f"seed {seed}: entry {number} lost its yes"
    outcomes.add((sealing.returncode, bool(yeses)))

assert outcomes == set(itertools.product([0, 2], [False, True])), outcomes


def draw_lines(draw):
    """Returns a ledger, and for each line the number of the intact entry that's on it, if any."""
    ledger, entries = b"", []
    for number in range(1, draw.randrange(5) + 1):
        other = draw.choice(NUMBERS)
        text, entry = draw.choice([
            (line(other), other),
            (line(number), number),
            (line(number), number),
            (line(number), number),
            (line(number)[:100] + b"#" + line(number)[101:], None),
            (line(number)[: draw.randrange(LINE_BYTES - 1)].ljust(LINE_BYTES - 1) + b"\n", None),
            (bytes(LINE_BYTES), None),
        ])
        ledger += text
        entries.append(entry)

    if tail := draw.choice([b"", b"", line(len(entries) + 1)[:70], b"<html>404 Not Found</html>\n"]):
        return ledger + tail, [*entries, None]
    return ledger, entries


def expected(entries, number):
    """The exit code, and words that the answer has."""
    if number <= len(entries):
        return (0, "yes: ") if entries[number - 1] == number else (2, f"entry {number} is damaged")
    if any(entry not in (None, place) for place, entry in enumerate(entries, 1)):
        return 2, "out of place"
    if not any(entries):
        return 2, "no intact entry"
    return 1, f"no: this ledger has no entry {number}\n"


# I'm only told that a ledger has no such entry if it has intact entries, all in place, and ends
# before mine.
for seed in range(150):
    ledger, entries = draw_lines(random.Random(seed))
    for copy in ledger, crlf(ledger):
        for number in NUMBERS:
            (code, text), (expected_code, words) = look_up(number, copy), expected(entries, number)
            assert code == expected_code and words in text, (seed, entries, text)
