# Notes

## Open questions about the spec
None.

## Rules that must always hold
1. My receipt, dated or not, replayed with my document, gives exactly the root that the ledger holds.
2. I only get a yes if my document and my receipt lead to the root in the ledger entry that the receipt names.
3. A receipt's position is below the batch size, and its path is as long as the tree is high.
4. A leaf can never pass as an inner node.
5. No receipt is written before the ledger confirms its root's entry.
6. A ledger entry is never changed or removed, and its number is never given to another root.
7. My receipt tells nobody anything about the other documents, except how many there are and how many come before mine.
8. While my output folder has its .last-entry, no seal into it reuses the number of an entry that was sealed into it.
9. A run that's killed at any moment never makes a later seal refuse an intact ledger.
10. The ledger library can write only to the ledger's folder.
11. A yes that gives a day, or answers `verify --day`, is for the very day that the batch was sealed with. No edit to a receipt gets a yes for another.
12. A damaged or moved ledger line is never believed, whatever its line end.
13. Verify changes none of the files that it's given.
14. A document, receipt and ledger that get a yes still get it from every later version, and after any seal into that ledger.
15. I'm only told that a ledger has no such entry if it has intact entries, all in place, and ends before mine.

## Other rules
These add to SPEC.md and README.md.

### Batches
- A batch is every file in and below its folder, hidden ones included, in order of name. Only contents are sealed, so a document can be renamed, and duplicates can use each other's receipts.
- Batches are sealed in the order given. The run stops at the first that fails, and the earlier ones stay sealed.
- A batch is refused whole, before it's anchored, if it has no files, or has a link, a special file or a file that can't be read. So is one in which any file is added, removed, moved or changed, even in its permissions, between the listing of its folder and the reading of its last document. A change can be missed if it keeps the size and comes within one tick of the disk's clock, or is written through a memory mapping.
- A batch is also refused, before it's anchored, if a name would stop its receipts from being saved:
  - Its folder of receipts exists, so receipts are never replaced. Without `--day`, 2027/02/07 is refused after 2027/01/07, and with it, south/2027-01-07 is refused after north/2027-01-07.
  - That folder would be called .last-entry, or DAY_NAME would be longer than 255 bytes.
  - Adding .receipt to a document's name would make it longer than 255 bytes, or the name of one of the batch's folders.
  - A receipt or a folder would have a name that marks an unfinished save, such as .partial-tree-of-scans.

### Days and times
- A day is a real date from 0000-01-01 on, written exactly YYYY-MM-DD. A batch folder names a day if its real path, with links resolved, ends in YYYY-MM-DD or YYYY/MM/DD, as whole names. No other form does, such as 2026-12/18 or 2026/12/8, and nor does a folder inside a day's, such as 2026-12-18/north.
- Either command exits with 2 if `--day` has a value that it doesn't take, and the last one counts if it's given twice. If any batch's day is refused, the whole run exits with 2 before anything is anchored. Tomorrow goes by the clerk's clock at the start of the run. Days may come in any order.
- `verify --day` only ever turns a yes into a no, and the sealing time never stands in for a day.
- An entry's time is when it was sealed, by the clerk's clock, in UTC and whole seconds. A clock that's before 1970 or after 9999 fails the run. It isn't checked against earlier entries, so it can be before that of the entry above. The batch folder's name isn't in the ledger, and its day is there only as part of the root.

### Folders
- The ledger and output folders are created if they're missing. Each new one is private to its owner, as are any new folders above it. Receipts follow the umask, so it's the output folder that hides them. Neither folder may hold or be inside the other, or a batch.
- Seal takes the two folders for swapped only if the .last-entry or anchors.ledger is directly in the wrong one. Anything but a folder counts, even a link. It then adds and changes no file.
- An output folder's .last-entry is on disk after the ledger confirms the entry, and before the batch's receipts appear. If it can't be saved, the run fails without them.
  - If it exists, the ledger has to have that very line in its place. Later entries are fine. Otherwise the run fails, leaves the file alone and begins no new ledger. One that can't be read, isn't a regular file or isn't exactly one intact LF line stops the run too, with an error that names it. A folder without the file is sealed into unchecked, and gains it.
  - Clerks take turns, from reading it to replacing it, so it never goes back to an earlier entry. The turn is a lock on the folder, which anyone who can read the folder can hold. A run waits for it with no time limit, and says so after 10 seconds.
  - Each seal replaces it with a new file, whose mode follows the umask. So clerks with different logins need a umask that lets the others read it.
- A run that fails or is stopped after anchoring may leave an entry with no receipts, as each try with a full or read-only output folder does. The next try gets a new entry.
  - A folder of receipts appears only whole, even from a run that then fails, and may be another clerk's or another batch's. Of clerks who seal one batch at once, the first to finish saving gets it. Lost receipts can't be made again, since the salts are kept nowhere else.
  - A stopped run may leave a hidden file that ends in .saving~, or a hidden folder that begins with .partial-tree-of- or .receipts-for-. Those block nobody, and another clerk's folder is left alone. Its owner can remove it when no seal is running.

### The ledger
- If the ledger library dies while the ledger is being opened, that's tried again, up to three times in all. If it dies later, the session is reopened and the anchor is sent again, also up to three times in all, and gets one entry. A library that doesn't answer a call within 60 seconds fails the run, and so does one that dies during a verify.
- A failed sync of the ledger fails only that run. Its line stays, and the next run appends as usual, though a disk that has lost one write may lose later ones to the same block.
- A line that's torn or damaged stays, and keeps its number. Verifying against it is a failure, with exit code 2, and other entries still work. Seal takes a ledger that has no intact entry, unless it's a CRLF copy.
- If an intact entry isn't on its own line, as when earlier lines or bytes have been deleted or added, nothing is sealed until the file is restored. Verifying an entry that has moved is a failure, and entries that are in place still work.
- An append fails if the ledger no longer has the entry of the run's previous batch, even if the library has restarted since. It also fails if the file has been replaced or has shrunk since the library opened it. Restore the file before sealing again.
- For both commands, a CRLF copy is a ledger with no intact LF line and at least one whole CRLF line. If no line is whole, the end of the first line decides: CR or CRLF makes it a CRLF copy, and a plain LF doesn't. If that end is gone too, any CRLF in the file does. Otherwise a lone CR isn't a line end.
  - Verify gives the original's answers and failures. Damage to the copy itself, even to a CR or an LF, fails only the lines that it touches, if it adds and removes no bytes. Damage is taken to have come before the ends changed, unless only the other reading gives whole lines. So an original that has both lost an LF and gained a byte beside it can read as damaged but unmoved, and a run of exactly 137 lines that's wiped in the copy fails the later entries too.
  - Seal leaves it byte for byte as it was. The error says CRLF, unless .last-entry objects first.
  - In a ledger that mixes the two ends, only LF lines are intact. Verify may fail for any entry, except one that ends in LF and is at its original offset. Seal takes it unless an entry is out of place.

### Verifying
- A document has to be a regular file, and not a pipe.
- A receipt gets a no if it's malformed, or is over 1 MiB once each CRLF is read as LF. One whose `day` is anything but a day's text, even null, is malformed.
- A receipt's marks only locate a mismatch, and a yes always needs the whole root. But a damaged mark gets a no, even if the siblings lead to the root.
