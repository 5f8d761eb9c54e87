import file_details
import sha256 { sha256 }
import system { FakeDisk }
import tasks

fn disk_with_batch() -> FakeDisk {
  var disk = FakeDisk.new()
  disk.files["day/will"] = copy "same".bytes
  disk.files["day/box/deed"] = copy "same".bytes
  disk.files["day/.blank"] = []
  disk
}

with Fs, Disk, FileInfo, FileControl = disk_with_batch()

test "hidden, empty, nested and duplicate files are all documents" {
  documents = read_batch("day")
  expect documents.map(document => copy document.name) == [".blank", "box/deed", "will"]
  expect documents.map(document => document.hash) == [sha256(""), sha256("same"), sha256("same")]
}

test "no salt is used twice, in a batch or across them" {
  salts = (read_batch("day") + read_batch("day")).map(document => document.salt)
  expect Set.of(salts).size == 6
}

test "each document's salt is one whole draw of 16 random bytes" {
  salts = read_batch("day").map(document => copy document.salt[..])
  expect salts.size == 3 and salts.all(salt => salt.size == 16)
  expect Random.bytes.calls.filter_map(call => copy call.result).sorted() == salts.sorted()
}

test "a file that takes many reads is hashed whole" {
  contents = List.filled_by(3_000_001, i => u8(i % 251))
  Fs.files["scan"] = contents
  expect hash_file("scan") == sha256(contents)
}

test "a batch needs a document" {
  io.make_folders("holiday/box")
  expect read_batch("holiday") fails BatchError.empty
}

test "a link fails the batch" {
  file_details.make_symlink("will", "day/alias")
  expect read_batch("day") fails BatchError.not_a_file("alias")
}

test "a file or a folder that can't be read fails the batch" {
  Fs.denied = [each("day/will", "day/box")]
  expect read_batch("day") fails io.Error { reason: :denied, .. }
}

type Change =
  | replaced
  | rewritten
  | rewritten_with_old_time
  | grown
  | added
  | removed
  | moved_up
  | moved_down
  | folder_renamed

fn Change.make(self) {
  match self {
    :replaced => io.save("day/will", "sane")
    :rewritten => io.open_to_write("day/box/deed").write_at(0, "sane")
    :rewritten_with_old_time => {
      before = io.stat("day/will") else panic("it's in the batch")
      io.open_to_write("day/will").write_at(0, "sane")
      file_details.set_times("day/will", before.modified, before.modified)
    }
    :grown => io.append_lines("day/.blank", "more\n")
    :added => io.save("day/zoning", "late")
    :removed => io.remove("day/will")
    :moved_up => io.rename("day/box/deed", "day/deed")
    :moved_down => io.rename("day/will", "day/box/will")
    :folder_renamed => io.rename("day/box", "day/crate")
  }
}

shared type TurnCount { taken: Int = 0 }
shared port Turns = TurnCount { next }

fn TurnCount.next(edit self) -> Int {
  @taken += 1
  @taken
}

with Turns = TurnCount {}

port OtherProgram {
  take_turn() within forever -> done
}

// Makes its change on its nth turn.
type Meddler { change: Change, turn: Int }

Meddler is OtherProgram {
  fn take_turn(self) -> OtherProgram.take_turn {
    if Turns.next() == @turn {
      @change.make() catch e { panic("the change failed: {e}") }
    }

    :done
  }
}

// Gives the other program a turn after each listing and each read.
type SharedDisk {}

SharedDisk is Fs {
  forward begin, read, write, list, stat_path, prefetch, mkdir, mkdir_above, rename, remove

  fn list_with_stat(self, at: system.At) -> Fs.list_with_stat {
    answer = Fs.list_with_stat(at)
    _ = OtherProgram.take_turn()
    answer
  }
}

SharedDisk is Disk {
  forward open, open_like, open_to_change, open_above, save_target, draft, draft_in_turn, draft_like
  forward create_to_replace, publish, copy_range, read_at, write_at, sync, sync_yielding, resize
  forward reserve, truncate_and_reopen, size, stat_file, lock, is_locked, sync_parent, unlink
  forward keep_open, free_space, close, real_path

  fn read_at_yielding(
    self,
    file: system.OpenFile,
    at: Int,
    edit into: [u8],
  ) -> Disk.read_at_yielding {
    answer = Disk.read_at_yielding(file, at, edit into)
    _ = OtherProgram.take_turn()
    answer
  }
}

// Saves day/will on every turn.
type Editor { contents: Text }

Editor is OtherProgram {
  fn take_turn(self) -> OtherProgram.take_turn {
    Fs.write_file("day/will", @contents)
    :done
  }
}

test "a file that shrinks, is rewritten or grows while it's read gets no hash" {
  _ = tasks.sleep(1s)  // So that the edit has a later time than the file.
  with OtherProgram = Editor { contents: each("", "sane", "same and more") }, Disk = SharedDisk {} {
    expect hash_file("day/will") fails io.Error { reason: :changed, .. }
  }
}

// The turn of the last read of a document. The first two turns list day and day/box.
const last_read = 7

// What read_batch makes of the folder while the other program meddles.
fn read_beside(meddler: Meddler) -> List<(Text, Hash)> {
  _ = tasks.sleep(1s)  // So that a change has a later time than the files.
  with OtherProgram = meddler, Fs, Disk = SharedDisk {} {
    read_batch("day").map(document => (copy document.name, document.hash))
  }
}

test "a batch is refused if a file is moved while it's listed, or swapped while it's read" {
  (change, turn) =
    each((Change.moved_up, 1), (:replaced, last_read), (:rewritten_with_old_time, last_read))
  expect read_beside(Meddler { change, turn }) fails io.Error { reason: :changed, .. }
}

fn files_now() -> List<(Text, Hash)> {
  Fs.files.keys().sorted().map(path => (copy path.trim_prefix("day/"), sha256(Fs.files[path])))
}

test "whatever changes while the documents are read, a batch is the folder as it then stands" {
  meddler = Meddler { change: each(Change.all), turn: each(1..=last_read) }
  documents = read_beside(meddler) catch io.Error { reason: :changed | :missing, .. } { return }
  expect documents == files_now()
}

test "a folder that nobody changes is read, and the turns above reach its last read" {
  expect read_beside(Meddler { change: :removed, turn: 0 }) == files_now()
  expect 2 + Disk.read_at_yielding.calls.size == last_read
}
