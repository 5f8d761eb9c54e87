#!/usr/bin/env python3
"""Runs README.md's examples in order, with the built program, $PROGRAM, as out/receipts."""
import os, re, subprocess
from pathlib import Path
from program import PROGRAM

README = Path(__file__).resolve().parent.parent / "README.md"


def comparable(output):
    """Leaves out what differs on each run, and how ls lays out its names."""
    return re.sub(r"(root|sealed at) [0-9a-f]\S+", r"\1", output).split()


os.mkdir("out")
os.symlink(PROGRAM, "out/receipts")
examples = re.findall(r"^    \$ (.*)\n((?:    [^$].*\n)*)", README.read_text(encoding="utf-8"), re.MULTILINE)
assert examples
for command, shown in examples:
    done = subprocess.run(command, shell=True, capture_output=True, text=True, timeout=50)
    assert comparable(done.stdout + done.stderr) == comparable(shown), done
