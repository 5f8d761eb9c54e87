#!/usr/bin/env python3
"""Seals a busy day with the built program, $PROGRAM, and replays every receipt in Python.

The replay follows README.md's "Formats" and shares no code with the program.
"""
import json, os, time, zlib
from base64 import b64decode
from hashlib import sha256
from pathlib import Path
from program import run, write

odd_names = ["two\nlines", "café", os.fsdecode(b"not-utf8-\xff"), "-n", "a\\b", ".git/HEAD", "x" * 247]
contents = {name: b"odd" for name in odd_names}
contents["scan"] = os.urandom(1 << 20) * 64
for n in range(10_001 - len(contents)):
    contents[f"box-{n % 7}/{n}"] = b"page" * (n % 1000)  # Some are empty, and all are duplicates.

for name, data in contents.items():
    write(Path("day", name), data)

started = int(time.time())
done = run("seal", "day", "--ledger", "ledger", "--out", "out")
assert done.returncode == 0, done

[line] = Path("ledger/anchors.ledger").read_bytes().splitlines()
number, batch_size, seconds, root, crc = line.split()
assert (int(number), int(batch_size)) == (1, len(contents))
assert started <= int(seconds) <= time.time()
assert int(crc, 16) == zlib.crc32(line.rpartition(b" ")[0])

positions, salts = set(), set()
for name, data in contents.items():
    text = Path("out/day", name + ".receipt").read_bytes()
    receipt = json.loads(text)
    assert len(text) < 1000
    assert (receipt["entry"], receipt["batch_size"]) == (1, len(contents))
    assert len(receipt["siblings"]) == len(receipt["marks"]) == 14
    positions.add(receipt["position"])
    salts.add(receipt["salt"])

    node = sha256(b"\x00" + b64decode(receipt["salt"]) + sha256(data).digest()).digest()
    for level, sibling in enumerate(map(b64decode, receipt["siblings"])):
        assert node[:4] == b64decode(receipt["marks"][level])
        is_right = receipt["position"] >> level & 1
        node = sha256(b"\x01" + (sibling + node if is_right else node + sibling)).digest()
    assert node.hex() == root.decode(), name

assert positions == set(range(len(contents))) and len(salts) == len(contents)

# Each of a salt's 128 bits is set about half of the time. The margin is ten standard deviations.
salt_numbers = [int.from_bytes(b64decode(salt), "big") for salt in salts]
for bit in range(128):
    assert 4500 < sum(salt >> bit & 1 for salt in salt_numbers) < 5500, bit

sealed_at = time.strftime("%Y-%m-%dT%H:%M:%S.000Z", time.gmtime(int(seconds)))
for name in odd_names + ["scan"]:
    files = [f"day/{name}", f"out/day/{name}.receipt"]
    done = run("verify", *files, "--against", "ledger")
    position = json.loads(Path(files[1]).read_bytes())["position"]
    assert (done.returncode, done.stdout) == (0, f"yes: position {position} of 10001 in entry 1, sealed at {sealed_at}\n")

# A large document that's given in place of its receipt isn't read whole.
done = run("verify", "out/day/scan.receipt", "day/scan", "--against", "ledger")
assert (done.returncode, done.stdout) == (1, "no: that isn't a valid receipt: it's too large\n")
