"""What the scripts share for trying the program on a ledger whose bytes they choose."""
import itertools, os
from pathlib import Path
from ledger_lines import make_line
from program import run, write

COPY = Path("copy/anchors.ledger")

# A document, its receipt, and the root that they lead to.
WILL = b"the will\n"
WILL_RECEIPT = b'{"entry":1,"batch_size":2,"position":1,"salt":"tEUvcu48vDZcTBLUWF8WRQ==","siblings":["HFNth1lmPbWVrKCX6QJOVNRhoQoH5c+kpW2oYEw3TG0="],"marks":["5HoEeQ=="]}\n'
WILL_ROOT = b"e5bbf8a3c7b9bc5979f293907967bef361f27c0415dff25aae55e7f422bbb14a"


def verify(document, receipt, ledger, *options):
    """Returns the exit code and all that's printed.

    No file may change. A failure may only print to standard error, and an answer to standard output.
    """
    files = {Path("document"): document, Path("receipt"): receipt, COPY: ledger}
    for path, contents in files.items():
        write(path, contents)

    done = run("verify", "document", "receipt", "--against", "copy", *options)
    assert all(path.read_bytes() == contents for path, contents in files.items())
    assert os.listdir("copy") == [COPY.name]
    assert (done.stdout if done.returncode == 2 else done.stderr) == "", done
    return done.returncode, done.stdout + done.stderr


def yes(text):
    return 0, f"yes: {text}\n"


def no(text):
    return 1, f"no: {text}\n"


def failure(text):
    return 2, f"receipts: can't read the ledger: {text}\n"


def damaged(number):
    return failure(f"entry {number} is damaged")


def moved(number):
    return failure(f"entry {number} is out of place: the file has been edited")


NO_INTACT_ENTRY = failure("it has no intact entry, so get a fresh copy")


def line(number):
    """An entry with the will's root, so that the will gets a yes from any that's believed."""
    return make_line(number, batch_size=2, seconds=1_797_526_800, root=WILL_ROOT)


def lines(*numbers):
    return b"".join(map(line, numbers))


def look_up(number, ledger):
    return verify(WILL, WILL_RECEIPT.replace(b'"entry":1', b'"entry":%d' % number), ledger)


def expect_entries(ledger, outcomes, first=1):
    """Each letter is for one entry: y for a yes, d for damaged, n for no such entry and e for none at all."""
    for number, outcome in enumerate(outcomes, first):
        assert look_up(number, ledger) == {
            "y": yes(f"position 1 of 2 in entry {number}, sealed at 2026-12-17T17:00:00.000Z"),
            "d": damaged(number),
            "n": no(f"this ledger has no entry {number}"),
            "e": NO_INTACT_ENTRY,
        }[outcome], (number, outcomes, ledger)


new_output_folders = (f"out-{n}" for n in itertools.count())


def seal_into(ledger, out=None):
    """Seals a batch, by default with a new output folder. Returns the run, and the ledger as it left it."""
    write(COPY, ledger)
    write("batch/will", WILL)
    done = run("seal", "batch", "--ledger", "copy", "--out", out or next(new_output_folders))
    return done, COPY.read_bytes()
