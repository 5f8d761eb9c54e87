#!/usr/bin/env python3
"""Runs the built program, $PROGRAM, on copies of a ledger that have met random mishaps."""
import itertools, json, os, random, subprocess, zlib
from pathlib import Path

PROGRAM = os.environ["PROGRAM"]
COPY = Path("copy/anchors.ledger")
NUMBERS = range(1, 7)


def run(*arguments):
    return subprocess.run([PROGRAM, *arguments], capture_output=True, text=True, timeout=50)


Path("batch").mkdir()
Path("batch/deed").write_text("the deed\n")
assert run("seal", "batch", "--ledger", "copy", "--out", "out").returncode == 0
FIRST_LINE = COPY.read_bytes()
receipt = json.loads(Path("out/batch/deed.receipt").read_text())
for number in NUMBERS:
    Path(f"receipt-{number}").write_text(json.dumps(receipt | {"entry": number}))


def line(number):
    """An entry with the deed's root, so that the deed gets a yes from any that's believed."""
    fields = b"%020d" % number + FIRST_LINE[20:127]
    return fields + b" %08x\n" % zlib.crc32(fields)


def crlf(text):
    return text.replace(b"\n", b"\r\n")


def verify(number):
    return run("verify", "batch/deed", f"receipt-{number}", "--against", "copy")


def harm(draw, ledger):
    """Overwrites, adds or removes some bytes, often at the end of a line, or cuts off the rest."""
    line_ends = [at for at, byte in enumerate(ledger) if byte in b"\r\n"]
    at = draw.choice(line_ends) if line_ends and draw.random() < 0.5 else draw.randint(0, len(ledger))
    junk = draw.choice([b"#", b" ", b"\r", b"\n", b"\r\n", bytes(137), bytes(138)])
    return ledger[:at] + draw.choice([junk + ledger[at + len(junk) :], junk + ledger[at:], ledger[at + len(junk) :], b""])


def draw_any_copy(draw):
    """Any of its lines may end in CRLF, and it may be harmed before or after that."""
    crlf_share = draw.choice([0, 0.5, 1, 1])
    ledger = b""
    for number in range(1, draw.choice([1, 1, 2, 2, 3, 4]) + 1):
        text = harm(draw, line(number)) if draw.random() < 0.25 else line(number)
        ledger += crlf(text) if draw.random() < crlf_share else text
    return harm(draw, ledger) if draw.random() < 0.5 else ledger


# A receipt that gets a yes from a ledger still gets it after any seal into that ledger.
outcomes = set()
for seed in range(300):
    ledger = draw_any_copy(random.Random(seed))
    COPY.write_bytes(ledger)
    yeses = {number: done.stdout for number in NUMBERS[:4] if (done := verify(number)).returncode == 0}
    sealing = run("seal", "batch", "--ledger", "copy", "--out", f"out-{seed}")
    for number, answer in yeses.items():
        assert verify(number).stdout == answer, f"seed {seed}: entry {number} lost its yes"
    outcomes.add((sealing.returncode, bool(yeses)))

assert outcomes == set(itertools.product([0, 2], [False, True])), outcomes


def draw_lines(draw):
    """Returns a ledger, and for each line the number of the intact entry that's on it, if any."""
    ledger, entries = b"", []
    for number in range(1, draw.randrange(5) + 1):
        other = draw.choice(NUMBERS)
        text, entry = draw.choice([
            (line(other), other),
            (line(number), number),
            (line(number), number),
            (line(number), number),
            (line(number)[:100] + b"#" + line(number)[101:], None),
            (line(number)[: draw.randrange(136)].ljust(136) + b"\n", None),
            (bytes(137), None),
        ])
        ledger += text
        entries.append(entry)

    if tail := draw.choice([b"", b"", line(len(entries) + 1)[:70], b"<html>404 Not Found</html>\n"]):
        return ledger + tail, [*entries, None]
    return ledger, entries


def expected(entries, number):
    """The exit code, and words that the answer has."""
    if number <= len(entries):
        return (0, "yes: ") if entries[number - 1] == number else (2, f"entry {number} is damaged")
    if any(entry not in (None, place) for place, entry in enumerate(entries, 1)):
        return 2, "out of place"
    if not any(entries):
        return 2, "no intact entry"
    return 1, f"no: this ledger has no entry {number}\n"


# I'm only told that a ledger has no such entry if it has intact entries, all in place, and ends
# before mine.
for seed in range(150):
    ledger, entries = draw_lines(random.Random(seed))
    for copy in ledger, crlf(ledger):
        COPY.write_bytes(copy)
        for number in NUMBERS:
            done, (code, words) = verify(number), expected(entries, number)
            assert done.returncode == code and words in done.stdout + done.stderr, (seed, entries, done.stdout, done.stderr)
