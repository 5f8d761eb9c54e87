// These tests call the real Rust library, in its sandbox.
import tasks

const noon = Moment.from_seconds(1_799_323_200)

fn anchor(n: u8) -> Anchor { Anchor { root: [n; 32], batch_size: Int(n) + 1 } }

fn new_session() -> Session {
  :ok(session) = Session.open(grants.writable("ledger"), none) else panic("it didn't open")
  session
}

fn look_up(number: EntryNumber) -> Entry? {
  :ok(found) = Ledger.find(grants.readable("ledger"), number) else panic("the lookup failed")
  found
}

fn Session.add(self, n: u8, now: Moment = noon) -> Entry {
  :ok(entry) = @append(anchor(n), now, KnownEntries {}) else panic("the append failed")
  entry
}

test "one session numbers its entries in order, and they can be found" {
  session = new_session()
  for n in 1..=20 { expect session.add(u8(n)).number == n }
  for n in 1..=20 {
    expect look_up(n) == Entry { number: n, anchor: anchor(u8(n)), sealed_at: noon }
  }

  expect look_up(21) is none
  expect look_up(Int.max_value()) is none
}

test "a reopened session goes on, and an anchor that's sent again keeps its entry" {
  first = new_session().add(1)
  reopened = new_session()
  expect reopened.add(1, noon + 1h) == first
  expect reopened.add(2).number == 2
}

test "a session appends only if the ledger still has the entries that the caller knows" {
  first = new_session().add(1)
  lost = each(
    Entry { ..first, number: 2 },
    Entry { ..first, number: Int.max_value() },
    Entry { ..first, anchor: anchor(9) },
    Entry { ..first, sealed_at: noon + 1s },
  )
  (recorded, previous): (Entry?, Entry?) =
    each((lost, none), (none, lost), (lost, first), (first, lost))
  session = new_session()
  expect session.append(anchor(2), noon, KnownEntries { recorded, previous }) is :failed(error)
    and error.message.contains("entry {lost.number} is missing or changed")
  expect look_up(2) is none
  kept = KnownEntries { recorded: first, previous: first }
  expect session.append(anchor(2), noon, kept) is :ok(Entry { number: 2, .. })
}

test "a root can't be anchored with two batch sizes" {
  session = new_session()
  _ = session.add(1)
  expect session.append(Anchor { ..anchor(1), batch_size: 9 }, noon, KnownEntries {}) is :failed(_)
}

test "sessions that append at the same time get different numbers" {
  sessions = [new_session(), new_session()]
  numbers = List.filled_by(20, i => i + 1)
  entries = tasks.map(numbers, n => sessions[n % 2].add(u8(n)))
  expect entries.map(entry => entry.number).sorted() == numbers
  for entry in entries { expect look_up(entry.number) == entry }
}

test "an entry that couldn't be read back isn't confirmed" {
  last_second = Moment.from_seconds(253_402_300_799)  // of the year 9999
  session = new_session()
  entry = session.add(1, last_second)
  expect look_up(1) == entry and entry.sealed_at == last_second
  expect session.append(anchor(2), each(last_second + 1s, Moment.epoch() - 1s), KnownEntries {})
    is :failed(_)
}

test "a folder with no ledger isn't taken for an empty one" {
  expect Ledger.find(grants.readable("ledger"), 1) is :failed(_)
}

test "no ledger is begun for a caller who knows of an entry" {
  recorded = Entry { number: 1, anchor: anchor(1), sealed_at: noon }
  expect Session.open(grants.writable("ledger"), recorded) is :failed(_)
  expect Ledger.find(grants.readable("ledger"), 1) is :failed(_)

  expect new_session().add(1) == recorded
  expect Session.open(grants.writable("ledger"), recorded) is :ok(_)
}
