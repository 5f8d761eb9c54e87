// Reads a receipt from the file that a verifier was given, which may hold anything.
import io
import json
import ./receipts { Receipt }

// No receipt that's issued is larger than this, as receipts.tests shows. The claims of `verify` use
// it in place of the limit below, so that they would notice if that were ever set too low.
pub const max_issued_bytes = 4096

// A larger file isn't read whole, since a document that's given in its place may be huge.
const max_accepted_bytes = 1 << 20

pub data NotAReceipt { reason: Text }

pub fn read(file: Path) -> Receipt {
  text = read_with_lf_ends(file) else fail NotAReceipt { reason: "it's too large" }
  json.decode_strict<Receipt>(text) catch e { fail NotAReceipt { reason: "{e}" } }
}

// Returns none if the text is too large. Line ends mustn't change an answer, and a CR could change
// both the size and what's said to be wrong with the JSON.
fn read_with_lf_ends(file: Path) -> List<u8>? {
  max_file_bytes = 2 * max_accepted_bytes  // if it's all CRLFs
  contents = io.read(file, max_file_bytes) catch io.Error { reason: :too_large, .. } { return none }
  text = contents.replace("\r\n", "\n")
  if text.size <= max_accepted_bytes { text } else { none }
}
