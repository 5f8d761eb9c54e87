import system { FakeDisk }
import ./receipts { Anchor }

with Fs, Disk, FileInfo, FileControl = FakeDisk.new()

// This is from a real ledger.
const tuesday_line = "00000000000000000002 00000000000000000002 00000000001799139600 3ace5a7c54ccaeb018d593e1068863db37b9e316faddd5e09929bc5fa6db2c2f c5713055\n"

fn tuesday() -> Entry {
  var root = [u8(0); 32]
  for i, byte in codec.from_hex(tuesday_line[63..127]) else panic("it's hex") { root[i] = byte }
  Entry {
    number: 2,
    anchor: Anchor { root, batch_size: 2 },
    sealed_at: Moment.from_seconds(1_799_139_600),
  }
}

fn issued() -> io.Folder { io.Folder.open_or_create("issued") }

test "the file holds the entry's line, as the ledger has it" {
  save(issued(), tuesday())
  expect Fs.files["issued/.last-entry"] == tuesday_line.bytes
  expect io.list_names("issued") == [".last-entry"]
}

test "a clerk replaces the file even if they may only read it, as they may another clerk's" {
  issued().save(file_name, line_of(Entry { ..tuesday(), number: 1 }), mode: 0o444)
  save(issued(), tuesday())
  expect Fs.files["issued/.last-entry"] == tuesday_line.bytes
}
