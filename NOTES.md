# Notes

## Open questions about the spec
None.

## Rules that must always hold
1. My receipt, dated or not, replayed with my document, gives exactly the root that the ledger holds.
2. I only get a yes if my document and my receipt lead to the root in the ledger entry that the receipt names.
3. A receipt's position is below the batch size, and its path is as long as the tree is high.
4. A leaf can never pass as an inner node.
5. No receipt is written before the ledger confirms its root's entry.
6. A ledger entry is never changed or removed, and its number is never given to another root.
7. My receipt tells nobody anything about the other documents, except how many there are and how many come before mine.
8. While my output folder has its .last-entry, no seal into it reuses the number of an entry that was sealed into it.
9. A run that's killed at any moment never makes a later seal refuse an intact ledger.
10. The ledger library can write only to the ledger's folder.
11. A yes that gives a day, or answers `verify --day`, is for the very day that the batch was sealed with. No edit to a receipt gets a yes for another.
12. A damaged or moved ledger line is never believed, whatever its line end.
13. Verify changes none of the files that it's given.
14. A document, receipt and ledger that got a yes from an earlier version still get it.
15. A receipt that gets a yes from a ledger still gets it after any seal into that ledger.
16. I'm only told that a ledger has no such entry if it has intact entries, all in place, and ends before mine.

## Other rules
- A batch is every file in and below its folder, hidden ones included, in order of name. Only contents are sealed, so a document can be renamed, and duplicates can use each other's receipts.
- A batch is refused whole, before it's anchored, if it has no files, has a link or a special file, or has a file that can't be read. So is one where adding .receipt to a name would make it longer than 255 bytes, or the name of one of the batch's folders, and one where a receipt or a folder would have a name that marks an unfinished save, such as .partial-tree-of-scans.
- A batch is also refused if any file is added, removed, moved or changed, even in its permissions, between the listing of its folder and the reading of its last document. Seal it again once the folder is quiet.
- An output folder keeps the ledger's line for the newest entry that was sealed into it, in the file .last-entry. That's on disk after the ledger confirms the entry, and before the batch's receipts appear. If it can't be saved, the run fails without them. An undated batch with that name is refused before it's anchored.
- If .last-entry exists, nothing is anchored unless the ledger has that very line in its place. Later entries are fine. Otherwise the run exits with 2, leaves the file alone and begins no new ledger, though a missing `--ledger` folder is still created. The error names the entry and says to check `--ledger` or restore the ledger. A .last-entry that can't be read, isn't a regular file or isn't exactly one intact line stops the run too, with an error that names it. A folder without the file is sealed into unchecked, and gains it.
- Clerks who share an output folder take turns, from reading .last-entry to replacing it, so it never goes back to an earlier entry. The turn is a lock on the folder, which anyone who can read the folder can hold. A run waits for it with no time limit, and says so after 10 seconds.
- Each seal replaces .last-entry with a new file, whose mode follows the umask. So clerks with different logins need a umask that lets the others read it, and a folder that isn't sticky. A run that's killed while saving it may leave a hidden file beside it, ending in .saving~, which does no harm.
- A day is a real date from 0000-01-01 on, written exactly YYYY-MM-DD. A batch folder names a day if its real path, with links resolved, ends in YYYY-MM-DD or YYYY/MM/DD, as whole names. No other form does, such as 2026-12/18 or 2026/12/8, and nor does a folder inside a day's, such as 2026-12-18/north.
- `seal --day DAY` gives every batch that day, and `seal --day folder` gives each the day that it names. The whole run exits with 2, before anything is anchored, if the value is neither, if it's `folder` and a batch names no day, if a batch names another day than the one given, or if a day is later than tomorrow in UTC, by the clerk's clock at the start of the run. Days may come in any order, and entries may share one. Without `--day`, no batch has a day, whatever its folder is called. If `--day` is given twice, to either command, the last one counts.
- A batch's receipts go in a new folder in the output folder. For an undated batch, that has the batch's name. For a dated one it's DAY if the batch folder names the day, and otherwise DAY_NAME. If it exists, or DAY_NAME is longer than 255 bytes, the batch is refused before it's anchored, so receipts are never replaced. The run's earlier batches stay sealed.
- So without `--day`, 2027/02/07 is refused after 2027/01/07, and with it, south/2027-01-07 is refused after north/2027-01-07. The second needs another name or another `--out`.
- The ledger and output folders are created if they're missing. Each new one is private to its owner, as are any new folders above it, and one that exists keeps its permissions. Receipts follow the umask, so it's the output folder that hides them. Neither folder may hold or be inside the other, or a batch.
- If the ledger's folder directly holds a .last-entry, or the output folder an anchors.ledger, seal exits with 2, adds and changes no file, names what it found and asks whether the two are swapped. Anything but a folder counts, even a link. A missing `--ledger` folder is still created. Verify doesn't check this.
- Batches are sealed in the order given, and the run stops at the first that fails.
- A run that fails or is killed after anchoring may leave an entry with no receipts, as each try with a full or read-only output folder does. If the batch has no receipt folder, seal it again for a new entry. If it has one, keep it: a folder appears only whole, even from a run that then fails, and may be another clerk's or another batch's. Lost receipts can't be made again, since the salts are kept nowhere else.
- A run that's stopped while it saves receipts may leave a hidden folder in the output folder, whose name begins with .partial-tree-of- or .receipts-for-. It blocks nobody: the next try seals the batch, under any login, and leaves another clerk's hidden folder alone. Its owner can remove it when no seal is running. Of clerks who seal one batch at once, the first to finish saving gets the receipt folder.
- If the ledger library dies while the ledger is being opened, that's tried again, up to three times in all. If it dies later, the session is reopened and the anchor is sent again, also up to three times in all, and gets one entry. A library that doesn't answer a call within 60 seconds fails the run, and so does one that dies during a verify.
- A failed sync of the ledger fails only that run. Its line stays, and the next run appends as usual, though a disk that has lost one write may lose later ones to the same block.
- A ledger line that's torn or damaged stays, and keeps its number. Verifying against it is a failure (exit code 2), and other entries still work. A ledger that ends before the receipt's entry, as an old copy may, gives a no. But if it has no intact entry at all, as when it's empty or an error page, that's a failure. Seal takes such a ledger, unless it's a CRLF copy.
- If an intact entry isn't on its own line, as when earlier lines or bytes have been deleted or added, nothing is sealed until the file is restored. Verifying an entry that has moved is a failure, and not a no. So is verifying one beyond the file's end, if any intact entry is out of place. Entries that are in place keep their answers.
- Verify answers from a copy of the ledger with CRLF ends just as from the original, with the same failures. Damage to the copy itself, even to a line's CR or LF, fails only the lines that it touches, if it adds and removes no bytes.
- Where damage could have come before or after the ends changed, it's taken to have come before, unless only the other reading gives whole lines. So an original that has both lost an LF and gained a byte beside it can read as damaged but unmoved, and a run of exactly 137 lines that's wiped in the copy fails the later entries too.
- A lone CR isn't a line end. A copy that mixes LF and CRLF may be a failure for any entry, except one that ends in LF and is at the same offset as in the original.
- Seal refuses a CRLF copy with exit code 2, and leaves it byte for byte as it was. The error says CRLF, unless the output folder's .last-entry objects first. For both commands, a CRLF copy is a file with no intact LF line and at least one whole CRLF line. If no line is whole, the end of the first line decides: CR or CRLF makes it a CRLF copy, and a plain LF doesn't. If that end is gone too, any CRLF in the file does.
- Otherwise, for seal, a line of the ledger or of .last-entry that ends in CRLF isn't intact. So a mixed ledger is sealed into unless an entry is out of place.
- An append fails if the ledger no longer has the entry of the run's previous batch, even if the library has restarted since. It also fails if the file has been replaced or has shrunk since the library opened it. Restore the file before sealing again.
- Otherwise, lines that someone cuts from the ledger aren't noticed if no intact entry follows them and the output folder doesn't remember one of them. Their numbers would be used again, and published copies are the defense against that.
- The ledger isn't signed or chained, so whoever can write the file can change an entry's time or root, and verify believes it. A verifier takes the root from a copy of the ledger that they trust, and never from the receipt.
- Each leaf has a random salt, which is only in its own receipt. So the same documents get a new root each time they're sealed.
- A receipt's marks only locate a mismatch. A yes always needs the whole root.
- A receipt whose day was changed, added or removed stops matching at the top level, as with a wrong root. In a batch of one, that's level 0. One whose `day` is anything but a day's text, even null, is malformed.
- `verify --day DAY` exits with 2 if DAY isn't a day. It turns a yes into a no unless the batch was sealed with that day, and changes no other answer or failure. The sealing time never stands in for a day.
- A document that's verified has to be a regular file, and not a pipe.
- Each CRLF in a receipt is read as LF, so it makes no difference even to the reason for a no, or to whether the receipt is too large, which is over 1 MiB.
- A receipt that's malformed gets a no, and so does one with a damaged mark, even if its siblings lead to the root.
- An entry's time is when it was sealed, by the clerk's clock, in UTC and whole seconds. A clock that's before 1970 or after 9999 fails the run. It isn't checked against earlier entries, so it can be before that of the entry above. The batch folder's name isn't in the ledger, and its day is there only as part of the root.
