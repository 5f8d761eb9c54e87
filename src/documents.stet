// Reads documents from disk.
import cores
import file_details
import io
import sha256 { Sha256, sha256_of }
import system
import ./hashes { Hash, Salt }
import ./receipts { Document }

pub type BatchError = empty | not_a_file(name: Text)

pub BatchError is Shown {
  fn text(self) -> LogLine {
    match self {
      :empty => "the batch has no documents"
      :not_a_file(name) => "{name} is a link or a special file, and not a document"
    }
  }
}

// Fails if the file changes meanwhile, since the hash might then be of no version of it.
pub fn hash_file(path: Path) -> Hash {
  claim never uses files except [files.read]
  claim every contents: List<u8> {
    if succeeds and io.holds(path.display(), contents) { result[..] == sha256_of(contents) }
  }

  file = io.open(path)
  file.fail_if_changed(() => hash_contents(file))
}

fn hash_contents(file: io.File) -> Hash {
  claim every contents: List<u8> {
    if succeeds and io.holds(file.name, contents) { result[..] == sha256_of(contents) }
  }

  var input = file.reader(), hash = Sha256.new()
  spec var hashed: [u8] = []
  while input.fill(1) > 0 {
    invariant hash.has_input(hashed) and hashed.size == input.position()
    invariant every contents: List<u8> {
      if io.holds(file.name, contents) {
        input.position() <= contents.size and hashed == contents[..input.position()]
      }
    }

    hash.add(input.buffered())
    spec hashed = hashed + input.buffered()
    input.skip(input.buffered().size)
  }

  hash.digest()
}

fn new_salt() -> Salt {
  // Every byte is random, since a salt that can be guessed hides nothing.
  claim any Random.bytes(_) returned drawn { result[..] == drawn }

  var salt: Salt = [0; 16]
  for i, byte in Random.bytes(salt.size) { salt[i] = byte }
  salt
}

spec fn are_hashes_of(documents: [Document], files: [io.WalkEntry]) -> Bool {
  documents.size == files.size and every i, document in documents {
    document.name == files[i].name and hash_file(files[i].path) returned document.hash
  }
}

fn list_files(folder: Path) -> List<io.WalkEntry> {
  var files = io.walk(folder, enter: _ => true)
  files.retain(entry => entry.stat.kind != :folder)
  files
}

// Tells one version of a file from another. A program can put back the time in `stat`, but not
// `changed`, which is none if the file has gone.
type Version { name: Text, stat: io.Stat, changed: system.FileTime? }

fn versions_of(files: [io.WalkEntry]) -> List<Version> {
  files.map(file => Version {
    name: file.name,
    stat: file.stat,
    changed: file_details.metadata(file.path, follow: false)?.changed,
  })
}

// Returns every file in and below the folder, sorted by name. Nothing is skipped: whatever can't be
// sealed fails the whole batch, and so does a change to its files while they're read.
pub fn read_batch(folder: Path) -> List<Document> {
  claim if succeeds { result.size > 0 }
  claim if succeeds {
    every document in result { new_salt returned document.salt }
  }

  // No file is left out, and each document has its own file's name and hash.
  claim if succeeds {
    any io.walk(walked, _, _) returned entries {
      walked == folder
        and are_hashes_of(result, entries.filter(entry => entry.stat.kind != :folder))
    }
  }

  files = list_files(folder)
  if files.is_empty() { fail BatchError.empty }
  if files.first_where(entry => entry.stat.kind != :file) is some(other) {
    fail BatchError.not_a_file(other.name)
  }

  versions = versions_of(files)
  documents = cores.map(files, file => Document {
    name: file.name,
    hash: hash_file(file.path),
    salt: new_salt(),
  })

  // A listing can miss a file that's being moved, and an open file doesn't show that it's replaced.
  if versions_of(list_files(folder)) != versions { fail io.error(folder, :changed) }

  prove are_hashes_of(documents, files)
  documents
}
