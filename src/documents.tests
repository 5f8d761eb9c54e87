import file_details
import sha256 { sha256 }
import system { FakeDisk }

fn disk_with_batch() -> FakeDisk {
  var disk = FakeDisk.new()
  disk.files["day/will"] = copy "same".bytes
  disk.files["day/box/deed"] = copy "same".bytes
  disk.files["day/.blank"] = []
  disk
}

with Fs, Disk, FileInfo, FileControl = disk_with_batch()

test "hidden, empty, nested and duplicate files are all documents" {
  documents = read_batch("day")
  expect documents.map(document => copy document.name) == [".blank", "box/deed", "will"]
  expect documents.map(document => document.hash) == [sha256(""), sha256("same"), sha256("same")]
}

test "no salt is used twice, in a batch or across them" {
  salts = (read_batch("day") + read_batch("day")).map(document => document.salt)
  expect Set.of(salts).size == 6
}

test "each document's salt is one whole draw of 16 random bytes" {
  salts = read_batch("day").map(document => copy document.salt[..])
  expect salts.size == 3 and salts.all(salt => salt.size == 16)
  expect Random.bytes.calls.filter_map(call => copy call.result).sorted() == salts.sorted()
}

test "a file that takes many reads is hashed whole" {
  contents = List.filled_by(3_000_001, i => u8(i % 251))
  Fs.files["scan"] = contents
  expect hash_file("scan") == sha256(contents)
}

test "a batch needs a document" {
  io.make_folders("holiday/box")
  expect read_batch("holiday") fails BatchError.empty
}

test "a link fails the batch" {
  file_details.make_symlink("will", "day/alias")
  expect read_batch("day") fails BatchError.not_a_file("alias")
}

test "a file or a folder that can't be read fails the batch" {
  Fs.denied = [each("day/will", "day/box")]
  expect read_batch("day") fails io.Error { reason: :denied, .. }
}
