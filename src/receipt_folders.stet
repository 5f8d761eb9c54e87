// Saves a batch's receipts, as a new folder in the output folder.
import codec
import error
import file_trees
import io
import system
import ./ledger { Entry }
import ./receipts { Batch }

// A receipt's file has its document's name, with this after it.
pub const receipt_suffix = ".receipt"

pub fn path_of(out: Path, name: Str) -> Path { "{out}/{name}" }

// A folder is built in a private one that's named for it. Another clerk's stopped run may have left
// that behind, and it can't be opened, removed or told from one that's in use. So the receipts are
// then saved under a name that no other run has, and renamed.
pub fn save(batch: Batch, entry: Entry, out: Path, name: Str) {
  claim if succeeds {
    save_folder(_, entry, path_of(out, name)) returned _
      or io.rename_new(_, path_of(out, name), _) returned _
  }

  // Only a whole folder gets the name, and nothing is replaced or removed but this call's own.
  claim before io.rename_new(from, _, _) { save_folder(_, entry, from) returned _ }
  claim before io.remove_tree(path, _) { save_folder(_, entry, path) returned _ }
  claim never uses files except [save_folder, io.rename_new, io.remove_tree]

  to = path_of(out, name)
  save_folder(batch, entry, to) catch error.Error { code: "busy" | "denied", .. } {
    spare = path_of(out, ".receipts-for-{codec.hex(entry.anchor.root)}")
    save_folder(batch, entry, spare)
    io.rename_new(spare, to) catch e {
      io.remove_tree(spare)
      fail e
    }
  }
}

// The folder appears whole or not at all. It mirrors the batch, so the limits that guard against a
// hostile archive are lifted.
fn save_folder(batch: Batch, entry: Entry, to: Path) {
  options = system.TreeOptions {
    max_total_bytes: Size.largest(),
    max_entries: Size.largest(),
    max_name_bytes: Size.largest(),
    max_depth: Size.largest(),
    allow_control_chars: true,
    mode: 0o666,
  }

  file_trees.save_tree_with(to, options, (edit folder) => add_receipts(edit folder, batch, entry))
}

fn add_receipts(edit folder: file_trees.TreeWriter, batch: Batch, entry: Entry) {
  // Each file is named for the document whose receipt has just been made, and none is left out.
  claim before file_trees.TreeWriter.add_file(_, name, _, _) {
    last Batch.receipt returned receipt
      and receipt.position < batch.documents.size
      and name == batch.documents[receipt.position].name + ".receipt"
  }

  claim if succeeds {
    every document in batch.documents {
      file_trees.TreeWriter.add_file(_, document.name + ".receipt", _, _) returned _
    }
  }

  for position, document in batch.documents {
    text = batch.receipt(position, entry.number).encode()
    folder.add_file(document.name + receipt_suffix, fill: add => add("{text}\n"))
  }
}
