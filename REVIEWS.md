# Reviews

## 2027-01-07, second review, of 4c6e920
This looked where the review below didn't. The code is the same, so that one's two bugs are still open. One more was found. It loses no data and gives no wrong answer.

### Bug
**After one clerk's run is stopped while it saves receipts, no other clerk can seal that batch into the shared output folder, and each try adds an entry with no receipts.** Run this as root. strace presses Ctrl-C at the first receipt, and chown stands in for the first clerk's login:

    umask 002; mkdir -m 2775 L O; mkdir mon; echo deed > mon/deed
    strace -o /dev/null -e inject=pwrite64:signal=INT:when=2 receipts seal mon --ledger L --out O
    chown -R 1000 L O
    receipts seal mon --ledger L --out O
    receipts seal mon --ledger L --out O

- Right: the first retry seals the batch. NOTES.md says of a killed run, "If the batch has no receipt folder, seal it again for a new entry", and these folders meet its conditions for clerks with different logins. At the least, the batch should be refused before it's anchored, with a message that says what to do.
- Got: exit code 2 and `mon: it's anchored in entry 2, but saving its receipts failed: mon: it's busy`, then the same with entry 3, though nothing else is running. The run's later batches aren't sealed either.
- It lasts until the first clerk seals the batch again, or the hidden O/.partial-tree-of-mon is removed. No message names that folder, and a second clerk who isn't root can't remove it. A plain SIGINT during a batch of 20,000 documents does the same, and so does a kill at any of the steps of saving that were tried.

### Gaps, for the owner to decide
Each was tried, and could hurt a user. README.md or NOTES.md names the first four, or the rule that allows them.
- **Swapping `--ledger` and `--out` succeeds.** With both folders in use, `seal d3 --ledger O --out L` exits with 0 and begins a second ledger at entry 1. The receipts get a no from the real ledger, and lie, with the documents' names, in the folder that's copied to verifiers.
- **A wrong clock is sealed for good, with no warning.** After an entry from 2033, the next was sealed at 1970-01-01, and a yes gives those times. The fast clock also let `--day 2033-01-01` through.
- **A sticky output folder costs the second clerk an entry.** The batch is anchored, and then .last-entry can't be replaced.
- **A failed download of the ledger can give a no.** An empty file, or a one-line error page for entry 2, gets `no: this ledger has no entry …` and exit code 1.
- **Whoever can read the ledger can stop all sealing,** by `flock -s` on anchors.ledger. Seal fails after 60 seconds with `the ledger didn't confirm the root`. When the lock was released 5 seconds later, the entry was still added, with no receipts. NOTES.md names such a lock only for the output folder.
- **Clerks with different logins also need to write each other's ledger file.** NOTES.md asks only for a umask that lets the others read. With 022, the second clerk gets `can't open the ledger: Permission denied`.
- **Some folders can't hold a ledger, and neither page says so.** Both commands exit with 2 for one in /dev/shm. Verify does for / and for a folder above HOME, and seal for HOME and the program's own folder. The messages give the reason.
- **A refused seal still creates its `--ledger` folder,** even inside a batch. After `seal d1 --ledger O/d1 --out O` is refused, the corrected command is too, since O/d1 "already exists".

### Tried, with nothing else wrong
- A full or failing disk, as ENOSPC or EIO from strace, and SIGINT or SIGTERM, at each file call of a seal in turn: about 1,100 runs. Every receipt folder was whole, all of its receipts got a yes, and the same clerk could always seal again. In 174 runs of verify, a read error never became a no.
- The order of syncs, for new folders three deep and for a large batch. All that a receipt depends on is synced before it appears.
- Clocks from 1969 to 2106, the limit on `--day` at midnight before a leap day in three time zones, and documents with the earliest and latest file times.
- Unreadable files and folders, a read-only ledger, a deleted working folder, few or closed file descriptors, a pipe or a folder as anchors.ledger, a receipt from a pipe or with a byte order mark, and 35 odd names for the ledger's folder.
- The release, moved and run through a link. It took turns with four earlier versions on one ledger and output folder, and gave a yes to all of their receipts, with LF and CRLF ends.
- A batch that holds a ledger and its receipts, 486 verifies during a run of 1,500 batches, a kill while waiting for the ledger, and sealing onto five million entries (23 s).

Not tried: a real power cut, a really full disk, and real second logins. For those, the files were given another owner, and permissions were tried with root's privileges dropped.

## 2027-01-07, of c935be4
Two small bugs were found. Neither loses data or gives a yes to a document that wasn't sealed.

### Bugs
**1. An entry that has moved up gets a no, if the copy's last line is in its place.** Here line 4 has been cut and pasted over line 2:

    for n in 1 2 3 4; do mkdir d$n; echo $n > d$n/doc; done
    receipts seal d1 d2 d3 d4 --ledger L --out O
    mkdir copy
    for n in 1 4 3; do sed -n ${n}p L/anchors.ledger; done > copy/anchors.ledger
    receipts verify d4/doc O/d4/doc.receipt --against copy

- Right: a failure, with exit code 2. NOTES.md says "Verifying an entry that has moved is a failure, and not a no", and so does the ticket. Entry 4 is in the file, intact, and seal says of the same file `entry 4 is out of place: the file has been edited`.
- Got: `no: this ledger has no entry 4` and exit code 1, with LF or CRLF ends. The orders 4, 2, 3 and, for entry 5, 1, 2, 5, 4 do the same.

**2. A ledger can't be used if the path that's given for it isn't UTF-8.** Here it's Büro in Latin-1, after the commands above:

    cp -r L $'B\xfcro'
    receipts verify d1/doc O/d1/doc.receipt --against $'B\xfcro'
    receipts seal d1 --ledger $'B\xfcro/new' --out O2

- Right: a yes, and a sealed batch. No rule forbids the name. Such names work for documents, batches and `--out`, and the same copy gives a yes from inside its folder, by `--against .`.
- Got: exit code 2 from both, with `No such file or directory (os error 2)`, though the folder is there. A `--ledger` with a line break in its name fails too, with `Permission denied`.

### Known gaps, for the owner to decide
README.md or NOTES.md names each of these. Each was tried, and could hurt a user.
- **A lost entry's number is used again through a new output folder.** With entry 4 cut off the ledger, the old `--out` refuses to seal, but a new one seals another batch as entry 4. The first one's good receipt then gets `no: the path stops matching at level 0 (the document)`, which blames its holder. A mistyped `--out` is enough.
- **A document whose LFs became CRLFs gets that same no,** though the ticket asks for a yes. This is the open question in NOTES.md.
- **Whoever can write the ledger can backdate an entry.** With its time and CRC rewritten, a batch from today got `yes: … sealed at 2001-09-09`. That time is the verifier's only check on the clerk's `--day`.
- **A document that's being written through a memory mapping is sealed without warning.** Seal exited with 0, and the file then got a no.
- **A CRLF copy can differ from its original.** With the first LF replaced by two spaces, entry 2 has moved by a byte and is a failure, but gets a yes from the CRLF copy, against rule 12. With 137 lines wiped in a copy, the intact entries after them fail.
- **One lost CR can fail every entry of a CRLF copy.** Overwriting line 2's CR with an LF makes the copy "mixed". Seal also makes a mixed ledger, with no warning, from a CRLF copy of one entry and a new `--out`: entry 1 got a yes before that run, and a failure after it.
- **Whoever can read the output folder can hold up sealing,** with no time limit, by `flock -s`. The notice after 10 seconds talks of WASI and of removing a `.saving~` file, which won't help a clerk.

### Tried, with nothing else wrong
- About 40 sets of odd names, for documents and for batches: not UTF-8, with control characters, `.git`, differing only in case, and at the length limit. Each was sealed and verified, or refused before it was anchored.
- Folders reached through links, dangling links, `.` and `..`, folders inside each other, repeated options, the first and last allowed days, and a full or closed standard output. An anchors.ledger that's a link out of its folder is a failure for both commands.
- 200,000 documents with duplicates (11 s), whose salts all differed and whose receipts a separate replay took to the root. Also 30,000 folders (4 s), folders 2,030 deep, a file of 5 GB (6 s), and 3,650 dated batches in one run (7 s).
- 240 batches sealed six at a time into two output folders, with 46 runs killed, and four clerks sealing one name at once. Every receipt folder was whole, and the receipt tried from each got a yes.
- About 30 edited, hostile or re-encoded receipts. None got a wrong yes, a panic or its own text into the answer.
- 4,000 ledgers damaged at random, before or after their ends became CRLF. The 74 unexpected answers came from mixed ends, or from inserted or deleted bytes that can be read two ways.

Not tried: clerks with different logins, a wrong clock, a full disk and a power cut.
