#!/usr/bin/env python3
"""Stops one clerk's run of the built program, $PROGRAM, and has a clerk with another login go on.

Both are really root. The first one's files are given another owner, and the runs have none of
root's privileges, so that only their group lets the second clerk in.
"""
import itertools, os, shutil, subprocess
from concurrent.futures import ThreadPoolExecutor
from pathlib import Path
from program import Office, skip

UNPRIVILEGED = ["setpriv", "--bounding-set=-all", "--inh-caps=-all"]
RECEIPTS = ["box/will.receipt", "deed.receipt"]

Path("probe").touch()
needs = [["strace", "-o", os.devnull, "true"], [*UNPRIVILEGED, "true"], ["chown", "1000", "probe"]]
if os.getuid() != 0 or not all(shutil.which(command[0]) and subprocess.run(command).returncode == 0 for command in needs):
    skip("it needs root, strace and setpriv")

os.umask(0o002)


class SharedOffice(Office):
    """An office whose clerks share its ledger and its output folder, and have the batch mon to seal."""

    def __init__(self, name):
        super().__init__(name, {"mon/box/will": "the will\n", "mon/deed": "the deed\n"})
        for folder in self.ledger_folder, self.out:
            folder.mkdir()
            folder.chmod(0o2775)

    def seal_mon(self, *wrapper):
        return self.seal("mon", under=[*wrapper, *UNPRIVILEGED])

    def stop_a_seal(self, call, count):
        """Presses Ctrl-C at a run's nth such call. Returns false if it made fewer."""
        self.seal_mon("strace", "-o", "trace", "-e", f"trace={call}", "-e", f"inject={call}:signal=INT:when={count}")
        return "killed by SIGINT" in (self.top / "trace").read_text()

    def change_clerks(self):
        subprocess.run(["chown", "-R", "1000", self.ledger_folder, self.out], check=True)

    def entry_count(self):
        return len(self.ledger.read_text().splitlines())

    def expect_receipts(self):
        folder = self.out / "mon"
        assert sorted(str(path.relative_to(folder)) for path in folder.rglob("*") if path.is_file()) == RECEIPTS
        for receipt in RECEIPTS:
            done = self.verify("mon", receipt.removesuffix(".receipt"), under=UNPRIVILEGED)
            assert done.returncode == 0, done


# The first clerk is stopped at the first receipt, and the second's first try seals the batch.
office = SharedOffice("one-retry")
assert office.stop_a_seal("pwrite64", 2)
office.change_clerks()
left = sorted(os.listdir(office.out))
assert left == [".last-entry", ".partial-tree-of-mon"], left
retry = office.seal_mon()
assert (retry.returncode, retry.stderr) == (0, "") and "entry 2," in retry.stdout, retry
assert sorted(os.listdir(office.out)) == [*left, "mon"]
office.expect_receipts()

# Of several clerks who retry at once, one seals it, and the others leave nothing behind.
for n in range(5):
    office = SharedOffice(f"at-once-{n}")
    assert office.stop_a_seal("pwrite64", 2)
    office.change_clerks()
    with ThreadPoolExecutor(4) as pool:
        retries = list(pool.map(lambda _: office.seal_mon(), range(4)))
    assert sorted(retry.returncode for retry in retries) == [0, 2, 2, 2], retries
    assert sorted(os.listdir(office.out)) == [*left, "mon"]
    office.expect_receipts()


def stop_and_retry(office, call, count, is_second_stop, changes_clerks):
    """Returns false if the run made too few calls to be stopped."""
    if is_second_stop:
        assert office.stop_a_seal("pwrite64", 2)
        office.change_clerks()
    was_stopped = office.stop_a_seal(call, count)
    if changes_clerks:
        office.change_clerks()

    if not (office.out / "mon").exists():
        retry = office.seal_mon()
        assert retry.returncode == 0 and f"entry {office.entry_count()}," in retry.stdout, (office.top, retry.stderr)
    office.expect_receipts()
    return was_stopped


# Wherever a run or its retry is stopped, the batch has all of its receipts, or gets them from the
# next try, whoever makes it.
calls = ["flock", "pwrite64", "fsync", "/^rename", "mkdirat", "unlinkat"]
for call, *how in itertools.product(calls, [False, True], [False, True]):
    name = "-".join(map(str, [call.strip("/^"), *how]))
    stops = next(n for n in itertools.count() if not stop_and_retry(SharedOffice(f"{name}-{n + 1}"), call, n + 1, *how))
    assert stops > 0, f"no run made the call {call}"
