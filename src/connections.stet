// Keeps one run's session with the ledger library, and reopens it if the library's process dies.
import grants
import system
import tasks
import ./ledger { Entry, KnownEntries, Ledger, Session }
import ./receipts { Anchor }

// How often a library that keeps dying is asked to open the ledger, or is sent one batch's anchor.
const max_tries = 3

pub type ConnectionError =
  | cant_open_ledger(reason: Text)
  | ledger_failed(message: Text)
  | unconfirmed
  | keeps_stopping
  | wrong_confirmation

pub ConnectionError is Shown {
  fn text(self) -> LogLine {
    match self {
      :cant_open_ledger(reason) => "can't open the ledger: {system.unquoted_line(reason)}"
      :ledger_failed(message) => "the ledger failed: {system.unquoted_line(message)}"
      :unconfirmed => "the ledger didn't confirm the root"
      :keeps_stopping => "the ledger library stopped {max_tries} times without confirming the root"
      :wrong_confirmation => "the ledger confirmed another batch's root"
    }
  }
}

pub type Connection {
  ledger_folder: Path,  // A grant can't be kept in a record, so it's made anew for each session.
  session: Session,
  pub readonly previous: Entry?,  // the run's last entry, which a restarted library wouldn't know
}

// Fails, and begins no new ledger, if the ledger doesn't have `recorded`.
pub fn Connection.open(ledger_folder: Path, recorded: Entry?) -> Connection {
  claim if succeeds { result.previous is none }

  Connection { ledger_folder, session: open_session(ledger_folder, recorded), previous: none }
}

// Returns the anchor's entry, once the ledger has it on disk. The ledger must still have both
// `recorded` and the run's previous entry.
//
// If the library's process dies, the call panics and the session is lost, so it's reopened. Asking
// again is safe, because an anchor that reached the ledger keeps its entry. A failure that the
// library reports isn't retried, since a second sync can succeed after the first has lost the data.
pub fn Connection.confirm(edit self, anchor: Anchor, recorded: Entry?) -> Entry {
  known = KnownEntries { recorded, previous: @previous }
  for attempt in 0..max_tries {
    if attempt > 0 { @session = open_session(@ledger_folder, none) }  // The append checks.
    answer = tasks.isolated(() => @session.append(anchor, Clock.now(), known)) catch _ { continue }
    match answer {
      :ok(entry) => {
        if entry.anchor != anchor { fail ConnectionError.wrong_confirmation }
        @previous = entry
        return entry
      }
      :failed(error) => fail ConnectionError.ledger_failed(error.message)
      :timed_out | :canceled | :malformed => fail ConnectionError.unconfirmed
    }
  }

  fail ConnectionError.keeps_stopping
}

// Carries a session out of the isolated task that opened it, whose result has to be copyable.
shared type Slot { session: Session? = none }
shared port Handover = Slot { put, remove }

fn Slot.put(edit self, take session: Session) { @session = session }
fn Slot.remove(edit self) -> Session? { @session.take() }

// If the library's process dies, the call panics, and the next one starts a new process. This
// doesn't use `reopen.after_crash`, under which a death during the first call ends the program.
fn open_session(ledger_folder: Path, recorded: Entry?) -> Session {
  with Handover = Slot {} {
    for _ in 0..max_tries {
      tasks.isolated(
        () => Handover.put(open_once(ledger_folder, recorded))
      ) catch tasks.StopReport(_) {
        continue
      }

      return Handover.remove() else panic("the task put it there")
    }
  }

  fail ConnectionError.cant_open_ledger("the library stopped {max_tries} times")
}

fn open_once(ledger_folder: Path, recorded: Entry?) -> Session {
  match take Session.open(grants.writable(ledger_folder), recorded) {
    :ok(session) => session
    :failed(error) => fail ConnectionError.cant_open_ledger(error.message)
    :timed_out | :canceled | :malformed =>
      fail ConnectionError.cant_open_ledger("the library didn't answer")
  }
}
