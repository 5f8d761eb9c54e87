#!/usr/bin/env python3
"""Runs the built program, $PROGRAM, on copies of a ledger that have met random mishaps."""
import itertools, json, os, random, subprocess, zlib
from pathlib import Path

PROGRAM = os.environ["PROGRAM"]
COPY = Path("copy/anchors.ledger")
NUMBERS = range(1, 7)


def run(*arguments):
    return subprocess.run([PROGRAM, *arguments], capture_output=True, text=True, timeout=50)


Path("batch").mkdir()
Path("batch/deed").write_text("the deed\n")
assert run("seal", "batch", "--ledger", "copy", "--out", "out").returncode == 0
FIRST_LINE = COPY.read_bytes()
receipt = json.loads(Path("out/batch/deed.receipt").read_text())
for number in NUMBERS:
    Path(f"receipt-{number}").write_text(json.dumps(receipt | {"entry": number}))


def line(number):
    """An entry with the deed's root, so that the deed gets a yes from any that's believed."""
    fields = b"%020d" % number + FIRST_LINE[20:127]
    return fields + b" %08x\n" % zlib.crc32(fields)


def crlf(text):
    return text.replace(b"\n", b"\r\n")


def verify(number):
    return run("verify", "batch/deed", f"receipt-{number}", "--against", "copy")


def harm(draw, ledger):
    """Overwrites, adds or removes some bytes, often at the end of a line, or cuts off the rest."""
    line_ends = [at for at, byte in enumerate(ledger) if byte in b"\r\n"]
    at = draw.choice(line_ends) if line_ends and draw.random() < 0.5 else draw.randint(0, len(ledger))
    junk = draw.choice([b"#", b" ", b"\r", b"\n", b"\r\n", bytes(137), bytes(138)])
    return ledger[:at] + draw.choice([junk + ledger[at + len(junk) :], junk + ledger[at:], ledger[at + len(junk) :], b""])


def draw_any_copy(draw):
    """Any of its lines may end in CRLF, and it may be harmed before or after that."""
    crlf_share = draw.choice([0, 0.5, 1, 1])
    ledger = b""
    for number in range(1, draw.choice([1, 1, 2, 2, 3, 4]) + 1):
        text = harm(draw, line(number)) if draw.random() < 0.25 else line(number)
        ledger += crlf(text) if draw.random() < crlf_share else text
    return harm(draw, ledger) if draw.random() < 0.5 else ledger


# A receipt that gets a yes from a ledger still gets it after any seal into that ledger.
outcomes = set()
for seed in range(300):
    ledger = draw_any_copy(random.Random(seed))
    COPY.write_bytes(ledger)
    yeses = {number: done.stdout for number in NUMBERS[:4] if (done := verify(number)).returncode == 0}
    sealing = run("seal", "batch", "--ledger", "copy", "--out", f"out-{seed}")
    for number, answer in yeses.items():
        assert verify(number).stdout == answer, f"seed {seed}: entry {number} lost its yes"
    outcomes.add((sealing.returncode, bool(yeses)))

assert outcomes == set(itertools.product([0, 2], [False, True])), outcomes
