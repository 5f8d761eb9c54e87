#!/usr/bin/env python3
"""Keeps the real ledger library silent for its whole 60 seconds, in each of its three calls.

Run it in an empty folder, with the built program's path in $PROGRAM.
"""
import fcntl, os, signal, subprocess, time
from concurrent.futures import ThreadPoolExecutor
from pathlib import Path

PROGRAM = os.environ["PROGRAM"]


def expect_timeout(arguments, message, meanwhile=None):
    started = time.monotonic()
    process = subprocess.Popen([PROGRAM, *arguments], stdout=subprocess.PIPE, stderr=subprocess.PIPE, text=True)
    try:
        if meanwhile:
            meanwhile()
        output, errors = process.communicate(timeout=80)  # The library gets ten more seconds to end.
    finally:
        process.kill()
    assert (process.returncode, output) == (2, "") and f"receipts: {message}\n" in errors, errors
    assert time.monotonic() - started >= 60


def expect_seal_timeout(name, message, meanwhile=None):
    expect_timeout(["seal", "mon", "--ledger", name, "--out", f"{name}-out"], message, meanwhile)
    assert os.listdir(f"{name}-out") == []


def while_opening():
    with open("opening/anchors.ledger", "x") as ledger:
        fcntl.fcntl(ledger, fcntl.F_SETLEASE, fcntl.F_WRLCK)

        def stop_library():
            """The system breaks a lease after 45 seconds, so whoever waits for it is stopped."""
            inode = os.fstat(ledger.fileno()).st_ino
            for _ in range(3000):
                rows = [line.split() for line in Path("/proc/locks").read_text().splitlines()]
                for lease, waiter in zip(rows, rows[1:]):
                    if lease[5].endswith(f":{inode}") and waiter[1] == "->":
                        return os.kill(int(waiter[5]), signal.SIGSTOP)
                time.sleep(0.01)
            assert False, "the library didn't open the ledger"

        expect_seal_timeout("opening", "opening: can't open the ledger: the library didn't answer", stop_library)


def while_appending():
    with open("appending/anchors.ledger", "x") as ledger:
        fcntl.flock(ledger, fcntl.LOCK_EX)
        expect_seal_timeout("appending", "mon: the ledger didn't confirm the root")


def while_finding():
    os.mkfifo("finding/anchors.ledger")
    arguments = ["verify", "mon/deed", "out/mon/deed.receipt", "--against", "finding"]
    expect_timeout(arguments, "can't read the ledger: the library didn't answer")


for folder in ["mon", "opening", "appending", "finding"]:
    Path(folder).mkdir()
Path("mon/deed").write_text("deed")
subprocess.run([PROGRAM, "seal", "mon", "--ledger", "ledger", "--out", "out"], check=True)

signal.signal(signal.SIGIO, signal.SIG_IGN)  # The system would ask for the lease back.
with ThreadPoolExecutor(3) as pool:
    for case in [pool.submit(case) for case in [while_opening, while_appending, while_finding]]:
        case.result()
