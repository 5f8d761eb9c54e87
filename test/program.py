"""What the scripts in this folder share for running the built program, $PROGRAM.

A file here that doesn't begin with #! is a helper, and isn't run as a test.
"""
import os, subprocess, sys
from pathlib import Path

PROGRAM = os.environ["PROGRAM"]


def run(*arguments, cwd=None, under=()):
    """Runs the program to its end. `under` is a command to run it under, such as strace."""
    return subprocess.run([*under, PROGRAM, *arguments], cwd=cwd, capture_output=True, text=True, timeout=50)


def start(*arguments, stdout=subprocess.PIPE):
    return subprocess.Popen([PROGRAM, *arguments], stdout=stdout, stderr=subprocess.PIPE, text=True)


def write(path, contents):
    """Writes text or bytes, and makes any missing folders."""
    Path(path).parent.mkdir(parents=True, exist_ok=True)
    Path(path).write_bytes(contents.encode() if isinstance(contents, str) else contents)


def skip(reason):
    """Ends a script that can't run on this machine."""
    Path(os.environ["SKIP_FILE"]).write_text(reason)
    sys.exit()


class Office:
    """A folder to run the program in, with its batches, a ledger's folder and an output folder."""

    def __init__(self, name, files={}):
        self.top = Path(name)
        self.ledger_folder, self.out = self.top / "ledger", self.top / "issued"
        self.ledger, self.last_entry = self.ledger_folder / "anchors.ledger", self.out / ".last-entry"
        for path, contents in files.items():
            self.write(path, contents)

    def write(self, path, contents):
        write(self.top / path, contents)

    def file_batch(self, batch):
        """Makes a batch whose one document is called deed."""
        self.write(f"{batch}/deed", batch)

    def seal(self, *arguments, ledger="ledger", out="issued", under=()):
        return run("seal", *arguments, "--ledger", ledger, "--out", out, cwd=self.top, under=under)

    def file_and_seal(self, batch, **folders):
        self.file_batch(batch)
        return self.seal(batch, **folders)

    def verify(self, batch, document="deed", under=()):
        files = [f"{batch}/{document}", f"issued/{batch}/{document}.receipt"]
        return run("verify", *files, "--against", "ledger", cwd=self.top, under=under)

    def verifies(self, batch):
        return self.verify(batch).returncode == 0

    def ledger_bytes(self):
        return self.ledger.read_bytes() if self.ledger.exists() else b""

    def output(self):
        """Each file and folder in the output folder, with a file's contents."""
        return {path: path.is_file() and path.read_bytes() for path in self.out.rglob("*")}

    def files(self):
        """Each file in the whole office, with its contents."""
        return {path: path.read_bytes() for path in self.top.rglob("*") if path.is_file()}
