#!/usr/bin/env python3
"""Runs the built program, $PROGRAM, on batches that have a day."""
import fcntl, json, os, time
from base64 import b64decode
from hashlib import sha256
from pathlib import Path
from copies import no, verify, yes
from program import run, start, write

# A ledger, and a receipt for each of its entries. Entry 1 has no day, and was sealed on 2026-12-17.
LEDGER = """\
00000000000000000001 00000000000000000002 00000000001797526800 47c3231aa515d4e8de9f905d4a4b0cec124969cf846afb04e5bddd353fd7ba2d 3bc39afd
00000000000000000002 00000000000000000003 00000000001797843600 2488c321c858c280f4bf1210e419045da0d93e5a50215e54f1d8ad94d702aa2f 00350e63
00000000000000000003 00000000000000000001 00000000001797933600 80aa9db3e5dcd39ec4b06dd93646e3e091c39381e61183fc2f5f20b5f8e2fcbe 065aed02
"""
DEED = '{"entry":1,"batch_size":2,"position":0,"salt":"ThGV3wIN5Z4NZaM6QnnxGA==","siblings":["8s9wXdUBhfPmyY+nkNw3wo82XQLBUDalUTZZs+3RINw="],"marks":["wAl6Gw=="]}\n'
WILL = '{"entry":2,"batch_size":3,"position":2,"salt":"SBTZIJOsig9KIWOrh97lCQ==","siblings":["AAAAAAAAAAAAAAAAAAAAAAAAAAAAAAAAAAAAAAAAAAA=","Lwl+BnL/8Vlen1JdxyVLp793ttcNWFoD+NY9AxPgnpE="],"marks":["xWPhRw==","WRJyHw=="],"day":"2026-12-18"}\n'
EMPTY = '{"entry":3,"batch_size":1,"position":0,"salt":"EixZcIO9Q4t/bXKvddAllA==","siblings":[],"marks":[],"day":"1968-02-29"}\n'
write("ledger/anchors.ledger", LEDGER)


def ask(document, receipt, day=None):
    """Verifies against the ledger as it is now, with --day if there's a day."""
    options = [] if day is None else ["--day", day]
    return verify(document.encode(), receipt.encode(), Path("ledger/anchors.ledger").read_bytes(), *options)


friday = yes("position 2 of 3 in entry 2, day 2026-12-18, sealed at 2026-12-21T09:00:00.000Z")
assert ask("the will\n", WILL) == friday
assert ask("the will\n", WILL, "2026-12-18") == friday
assert ask("", EMPTY, "1968-02-29") == yes("position 0 of 1 in entry 3, day 1968-02-29, sealed at 2026-12-22T10:00:00.000Z")
assert ask("an old deed\n", DEED) == yes("position 0 of 2 in entry 1, sealed at 2026-12-17T17:00:00.000Z")

# The sealing time never stands in for a day.
assert ask("the will\n", WILL, "2026-12-21") == no("entry 2 is for 2026-12-18, not 2026-12-21")
assert ask("an old deed\n", DEED, "2026-12-17") == no("entry 1 was sealed without a day")

# Every other no stands, whichever day is asked about.
for day in None, "2026-12-17", "2026-12-18":
    changed = WILL.replace("2026-12-18", "2026-12-17")
    removed = WILL.replace(',"day":"2026-12-18"', "")
    added = DEED.replace("}", ',"day":"2026-12-17"}')
    assert ask("the will\n", changed, day) == no("the path stops matching at level 2 (the root)")
    assert ask("the will\n", removed, day) == no("the path stops matching at level 2 (the root)")
    assert ask("an old deed\n", added, day) == no("the path stops matching at level 1 (the root)")
    assert ask("a forgery\n", WILL, day) == no("the path stops matching at level 0 (the document)")
    assert ask("the will\n", WILL.replace('"entry":2', '"entry":4'), day) == no("this ledger has no entry 4")
    assert ask("the will\n", WILL.replace('"entry":2', '"entry":1'), day) == no("the receipt is for a batch of 3, but entry 1 has 2")

    code, answer = ask("the will\n", WILL.replace("2026-12-18", "2026-02-29"), day)
    assert code == 1 and answer.startswith("no: that isn't a valid receipt: "), answer

NOT_DAYS = ["", "2026-02-29", "2026-12-8", "2026/12/18", "20261218", " 2026-12-18", "2026-12-18\n", "2026-12-18T00:00:00Z", "20805", "Folder"]
for day in NOT_DAYS + ["folder"]:
    assert ask("the will\n", WILL, day)[0] == 2, day


def seal(*args):
    return run("seal", *args, "--ledger", "ledger", "--out", "issued")


def expect_refused(args, *parts):
    before = Path("ledger/anchors.ledger").read_text(), sorted(Path("issued").rglob("*"))
    done = seal(*args)
    assert (done.returncode, done.stdout) == (2, "") and all(part in done.stderr for part in parts), done
    assert (Path("ledger/anchors.ledger").read_text(), sorted(Path("issued").rglob("*"))) == before


for folder in "north", "filed/2026-12-18", "filed/2026/12/18", "filed/9999/12/31", "x" * 245:
    write(f"{folder}/deed", "the deed\n")

write("issued/2026-12-18/will.receipt", WILL)
write("issued/.last-entry", LEDGER.splitlines(keepends=True)[1])
expect_refused(["filed/2026-12-18", "filed/9999/12/31", "--day", "folder"], "9999-12-31")
expect_refused(["north", "filed/2026/12/18", "--day", "2026-12-21"], "2026-12-18", "2026-12-21")
expect_refused(["filed/2026/12/18", "--day", "folder"], "already exists")
expect_refused(["x" * 245, "--day", "2020-01-01"], "too long")
for day in NOT_DAYS:
    expect_refused(["north", "--day", day], "--day")

# It's the real path that names a day, and not a link's name.
os.symlink("north", "2020-01-01")
os.symlink("filed/2026/12/18", "latest")
expect_refused(["2020-01-01", "--day", "folder"], "names no day")
expect_refused(["latest", "--day", "2020-01-01"], "2026-12-18", "2020-01-01")


def expect_sealed(folder, size, option, day, issued):
    """Seals a new batch, and replays its receipts by README.md's "Formats"."""
    for n in range(size):
        write(f"{folder}/{n}", "page" * (n % 3))

    done = seal(folder, "--day", option)
    line = Path("ledger/anchors.ledger").read_text().splitlines(keepends=True)[-1]
    number, _, _, root, _ = line.split()
    count = "1 document" if size == 1 else f"{size} documents"
    assert (done.returncode, done.stdout) == (0, f"{folder}: {count}, day {day}, entry {int(number)}, root {root}\n"), done
    assert Path("issued/.last-entry").read_text() == line

    for n in range(size):
        text = Path(f"issued/{issued}/{n}.receipt").read_text()
        receipt = json.loads(text)
        assert list(receipt) == ["entry", "batch_size", "position", "salt", "siblings", "marks", "day"]
        assert receipt["day"] == day

        document = Path(f"{folder}/{n}").read_text()
        node = sha256(b"\x00" + b64decode(receipt["salt"]) + sha256(document.encode()).digest()).digest()
        for level, sibling in enumerate(map(b64decode, receipt["siblings"])):
            assert node[:4] == b64decode(receipt["marks"][level])
            node = sha256(b"\x01" + (sibling + node if receipt["position"] >> level & 1 else node + sibling)).digest()
        assert sha256(b"\x02" + day.encode() + node).hexdigest() == root
        assert ask(document, text, day)[0] == 0


Path("filed/2020/02/29").mkdir(parents=True)
os.symlink("filed/2020/02/29", "leap")
expect_sealed("leap", 5, "folder", "2020-02-29", "2020-02-29")
expect_sealed("filed/0987-06-05", 1, "folder", "0987-06-05", "0987-06-05")
expect_sealed("late", 2, "2020-02-29", "2020-02-29", "2020-02-29_late")
expect_sealed("y" * 244, 3, "1968-02-29", "1968-02-29", "1968-02-29_" + "y" * 244)

# A link may be pointed at another day's folder during a run. Its documents don't get the old day.
for day in "2020-03-01", "2020-03-02":
    write(f"filed/{day}/deed", f"filed on {day}")
os.symlink("filed/2020-03-01", "current")
os.mkdir("held")
held = os.open("held", os.O_RDONLY)
fcntl.flock(held, fcntl.LOCK_EX)  # The run waits for this at its first batch.
clerk = start("seal", "leap", "current", "--day", "folder", "--ledger", "new", "--out", "held")
while not Path("new/anchors.ledger").exists():  # That's begun once every day has been accepted.
    assert clerk.poll() is None
    time.sleep(0.01)
os.unlink("current")
os.symlink("filed/2020-03-02", "current")
os.close(held)
assert "current: 1 document, day 2020-03-02, entry 2," in clerk.communicate(timeout=30)[0]
done = run("verify", "current/deed", "held/2020-03-02/deed.receipt", "--against", "new", "--day", "2020-03-02")
assert done.returncode == 0, done
