// The append-only ledger, which ledger.rs keeps in a process of its own.
import glue
import grants
import ./receipts { Anchor, EntryNumber }

// The ledger's file in its folder, as ledger.rs names it.
pub const file_name = "anchors.ledger"

// `sealed_at` is in whole seconds.
pub data Entry { number: EntryNumber, anchor: Anchor, sealed_at: Moment }

// The entries that a ledger must still have for anything to be added to it. An earlier session may
// have confirmed either.
pub data KnownEntries {
  recorded: Entry? = none,  // the output folder's newest, from its .last-entry
  previous: Entry? = none,  // that of the run's last batch
}

// Holds the ledger's file open across appends. Several sessions can share a ledger.
pub foreign type Session

pub port Ledger {
  // Creates the ledger if the folder has none. It fails, and creates nothing, if the ledger doesn't
  // have `recorded`.
  Session.open(folder: grants.Writable, recorded: Entry?) within 60s
    -> ok(Session) | failed(glue.LibraryError)

  // Returns the anchor's entry once that's safely on disk. An anchor that's there already keeps the
  // entry that it has, so a call whose answer was lost can be made again. It fails, and adds
  // nothing, if the ledger has lost one of `known`, or is a copy whose lines end in CRLF.
  Session.append(self, anchor: Anchor, now: Moment, known: KnownEntries) within 60s
    -> ok(Entry) | failed(glue.LibraryError)

  // Returns none if the ledger has intact entries, all in place, and ends before that entry.
  // Otherwise it fails unless that entry is intact and in place. Unlike a session, it also takes a
  // copy whose lines end in CRLF.
  find(folder: grants.Readable, number: EntryNumber) readonly within 60s
    -> ok(Entry?) | failed(glue.LibraryError)
    guarded claim if result is :ok(some(entry)) { entry.number == number }
}
