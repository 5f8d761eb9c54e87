#!/usr/bin/env python3
"""Kills the ledger library, or cuts or replaces its file, during runs of the built program, $PROGRAM."""
import fcntl, itertools, os, signal, subprocess, time
from contextlib import contextmanager
from pathlib import Path
import program

BATCHES = ["mon", "tue"]

if not Path("/proc/locks").exists():
    program.skip("it finds the library's process in Linux's /proc")


def wait_for(find):
    deadline = time.monotonic() + 30
    while not (found := find()):
        assert time.monotonic() < deadline, "it didn't happen within 30 seconds"
        time.sleep(0.01)
    return found


def is_below(pid, ancestor):
    while pid not in (0, ancestor):
        pid = int(Path(f"/proc/{pid}/stat").read_text().rpartition(")")[2].split()[1])
    return pid == ancestor


def take_lease(file):
    """Makes whoever else opens the file wait until it's closed."""
    signal.signal(signal.SIGIO, signal.SIG_IGN)  # The system would ask for the lease back.
    fcntl.fcntl(file, fcntl.F_SETLEASE, fcntl.F_WRLCK)


def waiters(file):
    """The processes that are waiting for a lock or a lease on the file."""
    inode, is_on_file = os.fstat(file.fileno()).st_ino, False
    for fields in map(str.split, Path("/proc/locks").read_text().splitlines()):
        if fields[1] != "->":
            is_on_file = fields[5].endswith(f":{inode}")
        elif is_on_file:
            yield int(fields[5])


class BlockedSeal:
    """A seal whose first append waits, because this script holds the ledger's lock.

    With `lease`, it waits to open the ledger instead, until this script closes that.
    """

    def __init__(self, name, lease=False, stdout=subprocess.DEVNULL):
        self.folder, self.out, self.killed = Path(name, "ledger"), Path(name, "out"), set()
        self.folder.mkdir(parents=True)
        self.ledger = open(self.folder / "anchors.ledger", "x")
        if lease:
            take_lease(self.ledger)
        else:
            fcntl.flock(self.ledger, fcntl.LOCK_EX)
        self.process = program.start("seal", *BATCHES, "--ledger", self.folder, "--out", self.out, stdout=stdout)

    def waiting_library(self):
        for pid in waiters(self.ledger):
            if pid not in self.killed and is_below(pid, self.process.pid):
                return pid

    def kill(self, library):
        self.killed.add(library)
        os.kill(library, signal.SIGKILL)

    def kill_idle_library(self):
        self.kill(self.library)
        wait_for(lambda: not Path(f"/proc/{self.library}").exists())

    def entry_count(self):
        return len((self.folder / "anchors.ledger").read_text().splitlines())

    def output(self):
        return sorted(os.listdir(self.out))

    def pause_after_first_append(self):
        """Stops the program, lets its library finish that append, and takes the lock back."""
        wait_for(self.waiting_library)
        count = self.entry_count()
        self.process.send_signal(signal.SIGSTOP)
        os.waitid(os.P_PID, self.process.pid, os.WSTOPPED)
        fcntl.flock(self.ledger, fcntl.LOCK_UN)
        wait_for(lambda: self.entry_count() > count)
        fcntl.flock(self.ledger, fcntl.LOCK_EX)

    def expect_sealed_once(self, other_entries=0):
        errors = self.process.communicate(timeout=30)[1]
        assert self.process.returncode == 0, errors
        assert self.entry_count() == len(BATCHES) + other_entries
        for batch in BATCHES:
            files = [f"{batch}/deed", self.out / batch / "deed.receipt"]
            program.run("verify", *files, "--against", self.folder).check_returncode()


@contextmanager
def blocked_run(name, **options):
    run = BlockedSeal(name, **options)
    try:
        yield run
    finally:
        run.ledger.close()
        run.process.kill()


@contextmanager
def run_between_batches(name, earlier_lines=""):
    """A seal that waits until `resume`, because it reports its first batch to a pipe that's full."""
    reading, writing = os.pipe()
    filled = os.write(writing, bytes(fcntl.fcntl(writing, fcntl.F_GETPIPE_SZ)))
    with blocked_run(name, stdout=writing) as run:
        run.library = wait_for(run.waiting_library)
        run.resume = lambda: os.read(reading, filled)
        run.ledger.write(earlier_lines)
        run.ledger.close()
        wait_for((run.out / "mon").exists)
        yield run


for batch in BATCHES:
    program.write(f"{batch}/deed", batch)

with blocked_run("dies-twice-during-an-append") as run:
    run.kill(wait_for(run.waiting_library))
    run.kill(wait_for(run.waiting_library))
    wait_for(run.waiting_library)
    assert not any(run.out.iterdir()), "a receipt came before the ledger's confirmation"
    run.ledger.close()
    run.expect_sealed_once()

with blocked_run("dies-after-writing-an-entry") as run:
    library = wait_for(run.waiting_library)
    run.process.send_signal(signal.SIGSTOP)
    run.ledger.close()
    wait_for(run.entry_count)
    run.kill(library)
    run.process.send_signal(signal.SIGCONT)
    run.expect_sealed_once()

with blocked_run("keeps-dying") as run:
    for _ in range(3):
        run.kill(wait_for(run.waiting_library))
    errors = run.process.communicate(timeout=30)[1]
    assert run.process.returncode == 2 and "library stopped 3 times" in errors, errors
    assert run.entry_count() == 0 and not any(run.out.iterdir())

with blocked_run("dies-twice-while-first-opening", lease=True) as run:
    run.kill(wait_for(run.waiting_library))
    run.kill(wait_for(run.waiting_library))
    wait_for(run.waiting_library)
    run.ledger.close()
    run.expect_sealed_once()

with blocked_run("keeps-dying-while-first-opening", lease=True) as run:
    for _ in range(3):
        run.kill(wait_for(run.waiting_library))
    errors = run.process.communicate(timeout=30)[1]
    assert run.process.returncode == 2, errors
    assert "can't open the ledger: the library stopped 3 times" in errors, errors
    run.ledger.close()
    assert run.entry_count() == 0 and not any(run.out.iterdir())

with run_between_batches("dies-between-batches") as run:
    run.kill_idle_library()
    assert run.entry_count() == 1
    run.resume()
    run.expect_sealed_once()

with open("dies-between-batches/ledger/anchors.ledger") as ledger:
    take_lease(ledger)
    files = ["mon/deed", "dies-between-batches/out/mon/deed.receipt"]
    verifier = program.start("verify", *files, "--against", "dies-between-batches/ledger")
    library = wait_for(lambda: next((pid for pid in waiters(ledger) if is_below(pid, verifier.pid)), None))
    os.kill(library, signal.SIGKILL)
    answer, errors = verifier.communicate(timeout=30)
    assert (verifier.returncode, answer) == (2, ""), errors
    assert errors.endswith("receipts: can't read the ledger: the library stopped\n"), errors

with blocked_run("file-is-replaced") as run:
    wait_for(run.waiting_library)
    Path(run.ledger.name).unlink()
    Path(run.ledger.name).touch()
    run.ledger.close()
    errors = run.process.communicate(timeout=30)[1]
    assert run.process.returncode == 2 and "replaced while it was open" in errors, errors
    assert not any(run.out.iterdir())

# Entry 1 is an earlier run's, and entry 2 is the one that this run has just had confirmed.
earlier_line = Path("dies-after-writing-an-entry/ledger/anchors.ledger").read_text().splitlines(True)[0]
for bytes_cut in [1, len(earlier_line), 2 * len(earlier_line)]:
    with blocked_run(f"loses-{bytes_cut}-bytes-between-batches") as run:
        path = Path(run.ledger.name)
        path.write_text(earlier_line)
        run.pause_after_first_append()
        kept = path.read_bytes()[:-bytes_cut]
        path.write_bytes(kept)
        run.ledger.close()
        run.process.send_signal(signal.SIGCONT)
        errors = run.process.communicate(timeout=30)[1]
        assert run.process.returncode == 2 and "lost entries while it was open" in errors, errors
        assert path.read_bytes() == kept and run.output() == [".last-entry", "mon"]

with run_between_batches("loses-its-entry-during-a-restart", earlier_line) as run:
    run.kill_idle_library()
    Path(run.ledger.name).write_text(earlier_line)
    run.resume()
    errors = run.process.communicate(timeout=30)[1]
    assert run.entry_count() == 1, "entry 2 was given to a second root"
    assert run.process.returncode == 2 and "lost entries while it was open" in errors, errors
    assert run.output() == [".last-entry", "mon"]


def replace(path, text):
    path.with_suffix(".new").write_text(text)
    path.with_suffix(".new").rename(path)


def seal_as_another_clerk(path, count):
    for n in range(count):
        out = path.parent.parent / f"other-{n}"
        program.run("seal", "mon", "--ledger", path.parent, "--out", out).check_returncode()


def refill(path, count):
    path.write_text(earlier_line)
    seal_as_another_clerk(path, count)


# However the ledger loses this run's entry, the run fails and adds nothing. That holds even if the
# library restarts, or the output folder forgets the entry too.
losses = {
    "torn": lambda path: path.write_text(path.read_text()[:-1]),
    "cut": lambda path: path.write_text(earlier_line),
    "emptied": lambda path: path.write_text(""),
    "zeroed": lambda path: path.write_text(earlier_line + "\0" * len(earlier_line)),
    "removed": lambda path: path.unlink(),
    "restored": lambda path: replace(path, earlier_line),
    "refilled": lambda path: refill(path, 1),
    "overtaken": lambda path: refill(path, 2),
}
for restarts in [False, True]:
    for (name, lose), forgets in itertools.product(losses.items(), [False, True]):
        with run_between_batches(f"{name}-{restarts}-{forgets}", earlier_line) as run:
            if forgets:
                (run.out / ".last-entry").unlink()
            output = ["mon"] if forgets else [".last-entry", "mon"]
            if restarts:
                run.kill_idle_library()
            path = Path(run.ledger.name)
            lose(path)
            kept = path.read_text() if path.exists() else ""
            run.resume()
            errors = run.process.communicate(timeout=30)[1]
            assert run.process.returncode == 2, f"{name}, {restarts=}: the run went on"
            assert "tue: the ledger failed: " in errors and run.output() == output, errors
            assert "entry 2 is missing or changed, so check --ledger or restore the ledger" in errors, errors
            assert (path.read_text() if path.exists() else "") == kept, (name, restarts)

    # Another clerk's entry is no loss.
    with run_between_batches(f"shared-{restarts}", earlier_line) as run:
        if restarts:
            run.kill_idle_library()
        seal_as_another_clerk(Path(run.ledger.name), 1)
        run.resume()
        run.expect_sealed_once(other_entries=2)


def start_colleague(run):
    """Another clerk's seal, into the same ledger and the same output folder."""
    return program.start("seal", "wed", "--ledger", run.folder, "--out", run.out)


program.write("wed/deed", "wed")

# The ledger keeps this run's entry, but loses one that a colleague has sealed into the folder since.
with run_between_batches("loses-a-colleagues-entry") as run:
    path = Path(run.ledger.name)
    kept = path.read_text()
    assert start_colleague(run).wait(timeout=30) == 0
    path.write_text(kept)
    run.resume()
    errors = run.process.communicate(timeout=30)[1]
    assert run.process.returncode == 2 and "entry 2 is missing or changed" in errors, errors
    assert path.read_text() == kept and run.output() == [".last-entry", "mon", "wed"]

# A colleague waits for a run that has an entry and has yet to record it, until it goes on or dies.
for ending, entry_count in [(signal.SIGCONT, 3), (signal.SIGKILL, 2)]:
    with blocked_run(f"overtaken-until-{ending.name}") as run:
        run.pause_after_first_append()
        run.ledger.close()
        colleague = start_colleague(run)
        time.sleep(1)
        assert colleague.poll() is None and run.entry_count() == 1
        run.process.send_signal(ending)
        assert colleague.wait(timeout=30) == 0
        run.process.wait(timeout=30)
        lines = Path(run.ledger.name).read_text().splitlines(True)
        assert len(lines) == entry_count and (run.out / ".last-entry").read_text() == lines[-1]
