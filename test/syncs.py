#!/usr/bin/env python3
"""Watches and breaks a seal's syncs, by running the built program, $PROGRAM, under strace."""
import itertools, json, os, re, shutil, subprocess
from pathlib import Path
import program

BATCHES = ["mon", "tue"]

# The sync is swapped for a harmless call, since the library's sandbox allows no unknown ones.
FAIL = "error=EIO:syscall=getpid"
KILL = "signal=KILL"

if not shutil.which("strace") or subprocess.run(["strace", "-o", os.devnull, "true"]).returncode:
    program.skip("it needs strace, and the right to use it")


class TracedSeal:
    """A whole seal. If there's a fault, it strikes every sync of the path `at`."""

    def __init__(self, name, fault=None, at="ledger/anchors.ledger"):
        self.top = Path(name).resolve()
        self.top.mkdir()
        strace = ["strace", "-f", "-y", "-o", self.top / "trace"]
        strace += ["-e", "trace=write,fsync,fdatasync,mkdirat,/^rename"]
        if fault:
            strace += ["-P", self.top / at, "-e", f"inject=fsync,fdatasync:{fault}"]
        folders = ["--ledger", self.top / "ledger", "--out", self.top / "out"]
        self.process = program.run("seal", *BATCHES, *folders, under=strace)

    def steps(self):
        """What was done to the ledger and the output folder, in order."""
        patterns = {
            "sync folder": r"sync\(\d+<.*/ledger>",
            "write entry": r"write\(\d+<.*/anchors\.ledger>",
            "sync entry": r"sync\(\d+<.*/anchors\.ledger>",
            "sync record": r"sync\(\d+<.*/out/.*last-entry",
            "name record": r'rename.*"\.last-entry"',
            "sync out": r"sync\(\d+<.*/out>",
            "begin receipts": r"mkdirat\(\d+<.*/out>",
        }
        lines = (self.top / "trace").read_text().splitlines()
        return [step for line in lines for step, pattern in patterns.items() if re.search(pattern, line)]

    def expect_failure(self, message, output=()):
        assert self.process.returncode == 2 and message in self.process.stderr, self.process
        assert self.process.stdout == "" and os.listdir(self.top / "out") == list(output)


for batch in BATCHES:
    program.write(f"{batch}/deed", batch)

# The ledger's name, an entry and then .last-entry are on disk before that entry's receipts are begun.
run = TracedSeal("healthy")
assert run.process.returncode == 0, run.process
batch_steps = ["write entry", "sync entry", "sync record", "name record", "sync out", "begin receipts", "sync out"]
assert run.steps() == ["sync folder"] + batch_steps * 2, run.steps()

# A failed sync isn't tried again, since a second one can succeed after the data has been lost.
run = TracedSeal("entry-sync-fails", FAIL)
run.expect_failure("mon: the ledger failed: Input/output error")
assert run.steps() == ["write entry", "sync entry"], run.steps()

run = TracedSeal("folder-sync-fails", FAIL, at="ledger")
run.expect_failure("can't open the ledger")
assert run.steps() == ["sync folder"], run.steps()

run = TracedSeal("record-sync-fails", FAIL, at="out")
run.expect_failure("mon: it's anchored in entry 1, but has no receipts", output=[".last-entry"])

# A restarted library finds the entry that was never synced, and has to sync it before confirming.
run = TracedSeal("dies-before-each-sync", KILL)
run.expect_failure("library stopped 3 times")
assert run.steps() == ["write entry"] + ["sync entry"] * 3, run.steps()


def seal_and_kill(top, call, count):
    """Kills the program, or its library, at its nth such call. Returns false if it made fewer."""
    options = ["--ledger", top / "ledger", "--out", top / "out"]
    strace = ["strace", "-f", "-o", top / "trace", "-e", f"trace={call}", "-e", f"inject={call}:{KILL}:when={count}"]
    top.mkdir()
    program.run("seal", *BATCHES, *options, under=strace)

    record = top / "out/.last-entry"
    recorded = int(record.read_text()[:20]) if record.exists() else 0
    assert all(json.loads(path.read_text())["entry"] <= recorded for path in top.glob("out/*/deed.receipt"))
    later = program.run("seal", "wed", *options)
    assert later.returncode == 0, (call, count, later)
    return "killed by SIGKILL" in (top / "trace").read_text()


# Wherever a run is killed, its receipts are remembered, and the next seal goes ahead.
program.write("wed/deed", "wed")
for case, call in enumerate(["flock", "write", "pwrite64", "fsync", "/^rename", "mkdirat"]):
    kills = next(n for n in itertools.count() if not seal_and_kill(Path(f"killed-{case}-{n}"), call, n + 1))
    assert kills > 0, f"no run made the call {call}"
