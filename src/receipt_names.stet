// Refuses the names that would stop a batch's receipts from being saved.
import file_trees
import io
import system
import ./last_entry
import ./receipt_folders { receipt_suffix }

// The longest name that the usual file systems allow.
const max_file_name_bytes = 255

pub type NameError =
  | has_receipts(folder: Text)
  | long_folder_name
  | no_receipt_name(document: Text)
  | reserved_name(name: Text)
  | named_like_last_entry

pub NameError is Shown {
  fn text(self) -> LogLine {
    match self {
      :has_receipts(folder) => "{folder} already exists, and receipts are never replaced"
      :long_folder_name => "rename the batch: with its day in front, its name is too long"
      :no_receipt_name(document) => "rename {document}: its receipt's name is too long or is taken"
      :reserved_name(name) => "rename the part of {name} that looks like an unfinished save"
      :named_like_last_entry => "rename the batch: the output folder needs the name .last-entry"
    }
  }
}

// Checks the name for a batch's new folder of receipts. Only adding a day can make it too long.
pub fn check_folder(out: Path, name: Str, is_dated: Bool) {
  path = receipt_folders.path_of(out, name)
  if name == last_entry.file_name { fail NameError.named_like_last_entry }
  if is_dated and is_too_long(name) { fail NameError.long_folder_name }
  if io.stat_no_follow(path) is not none { fail NameError.has_receipts("{path}") }
  if is_reserved(name) { fail NameError.reserved_name(name) }
}

// The receipt of a document named deed can't be saved if the batch also has a folder deed.receipt.
pub fn check_documents(names: [Str]) {
  var folders = Set<Text>()
  for name in names {
    var below = name
    while below.cut_last('/') is (above, some(_)) {
      folders.add(above)
      below = above
    }
  }

  for name in names {
    receipt = name + receipt_suffix
    if receipt.split('/').any(is_reserved) { fail NameError.reserved_name(name) }
    if is_too_long(last_name(receipt)) or folders.has(receipt) {
      fail NameError.no_receipt_name(name)
    }
  }
}

fn last_name(path: Str) -> Str { path.cut_last('/').1 else path }

fn is_too_long(name: Str) -> Bool { system.raw_name_bytes(name).size > max_file_name_bytes }

// A tree that's being saved can't have such a name, or hold one.
fn is_reserved(name: Str) -> Bool { file_trees.is_unfinished(system.raw_name_bytes(name)) }
