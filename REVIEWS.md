# Reviews

## 2027-01-07, of c935be4
Two small bugs were found. Neither loses data or gives a yes to a document that wasn't sealed.

### Bugs
**1. An entry that has moved up gets a no, if the copy's last line is in its place.** Here line 4 has been cut and pasted over line 2:

    for n in 1 2 3 4; do mkdir d$n; echo $n > d$n/doc; done
    receipts seal d1 d2 d3 d4 --ledger L --out O
    mkdir copy
    for n in 1 4 3; do sed -n ${n}p L/anchors.ledger; done > copy/anchors.ledger
    receipts verify d4/doc O/d4/doc.receipt --against copy

- Right: a failure, with exit code 2. NOTES.md says "Verifying an entry that has moved is a failure, and not a no", and so does the ticket. Entry 4 is in the file, intact, and seal says of the same file `entry 4 is out of place: the file has been edited`.
- Got: `no: this ledger has no entry 4` and exit code 1, with LF or CRLF ends. The orders 4, 2, 3 and, for entry 5, 1, 2, 5, 4 do the same.

**2. A ledger can't be used if the path that's given for it isn't UTF-8.** Here it's Büro in Latin-1, after the commands above:

    cp -r L $'B\xfcro'
    receipts verify d1/doc O/d1/doc.receipt --against $'B\xfcro'
    receipts seal d1 --ledger $'B\xfcro/new' --out O2

- Right: a yes, and a sealed batch. No rule forbids the name. Such names work for documents, batches and `--out`, and the same copy gives a yes from inside its folder, by `--against .`.
- Got: exit code 2 from both, with `No such file or directory (os error 2)`, though the folder is there. A `--ledger` with a line break in its name fails too, with `Permission denied`.

### Known gaps, for the owner to decide
README.md or NOTES.md names each of these. Each was tried, and could hurt a user.
- **A lost entry's number is used again through a new output folder.** With entry 4 cut off the ledger, the old `--out` refuses to seal, but a new one seals another batch as entry 4. The first one's good receipt then gets `no: the path stops matching at level 0 (the document)`, which blames its holder. A mistyped `--out` is enough.
- **A document whose LFs became CRLFs gets that same no,** though the ticket asks for a yes. This is the open question in NOTES.md.
- **Whoever can write the ledger can backdate an entry.** With its time and CRC rewritten, a batch from today got `yes: … sealed at 2001-09-09`. That time is the verifier's only check on the clerk's `--day`.
- **A document that's being written through a memory mapping is sealed without warning.** Seal exited with 0, and the file then got a no.
- **A CRLF copy can differ from its original.** With the first LF replaced by two spaces, entry 2 has moved by a byte and is a failure, but gets a yes from the CRLF copy, against rule 12. With 137 lines wiped in a copy, the intact entries after them fail.
- **One lost CR can fail every entry of a CRLF copy.** Overwriting line 2's CR with an LF makes the copy "mixed". Seal also makes a mixed ledger, with no warning, from a CRLF copy of one entry and a new `--out`: entry 1 got a yes before that run, and a failure after it.
- **Whoever can read the output folder can hold up sealing,** with no time limit, by `flock -s`. The notice after 10 seconds talks of WASI and of removing a `.saving~` file, which won't help a clerk.

### Tried, with nothing else wrong
- About 40 sets of odd names, for documents and for batches: not UTF-8, with control characters, `.git`, differing only in case, and at the length limit. Each was sealed and verified, or refused before it was anchored.
- Folders reached through links, dangling links, `.` and `..`, folders inside each other, repeated options, the first and last allowed days, and a full or closed standard output. An anchors.ledger that's a link out of its folder is a failure for both commands.
- 200,000 documents with duplicates (11 s), whose salts all differed and whose receipts a separate replay took to the root. Also 30,000 folders (4 s), folders 2,030 deep, a file of 5 GB (6 s), and 3,650 dated batches in one run (7 s).
- 240 batches sealed six at a time into two output folders, with 46 runs killed, and four clerks sealing one name at once. Every receipt folder was whole, and the receipt tried from each got a yes.
- About 30 edited, hostile or re-encoded receipts. None got a wrong yes, a panic or its own text into the answer.
- 4,000 ledgers damaged at random, before or after their ends became CRLF. The 74 unexpected answers came from mixed ends, or from inserted or deleted bytes that can be read two ways.

Not tried: clerks with different logins, a wrong clock, a full disk and a power cut.
