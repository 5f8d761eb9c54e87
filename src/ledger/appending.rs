//! Appends entries to a ledger's file.
//!
//! Bytes are only ever added. A line that a crash cut short can't be told from a confirmed one that
//! was damaged later, so it's padded and left in place, and its number isn't used again. An
//! intact entry on the wrong line means that someone has edited the file. The next line's number
//! may then be taken already, so nothing more is appended. Nor is anything appended to a CRLF
//! copy, since one LF line would make it a mixed one.

use crate::crlf::{self, LineEnds};
use crate::line::{LINE_BYTES, format_line, number_at, start_of};
use crate::reading::{check_no_moved_entry, read_entry};
use crate::stet::{Anchor, Entry, KnownEntries};
use crate::{FILE_NAME, Result};
use std::collections::HashMap;
use std::fs::{self, File, OpenOptions};
use std::io::{ErrorKind, Write};
use std::os::unix::fs::MetadataExt;
use std::path::{Path, PathBuf};
use std::time::{Duration, SystemTime, UNIX_EPOCH};

const LOST_ENTRIES: &str = "the ledger lost entries while it was open";

pub struct Log {
    path: PathBuf,
    file: File,
    bytes_read: u64,
    by_root: HashMap<[u8; 32], Entry>,
}

impl Log {
    pub fn open(folder: &str, recorded: Option<&Entry>) -> Result<Log> {
        let path = Path::new(folder).join(FILE_NAME);
        if let Some(entry) = recorded {
            check_has(&path, entry)?;
        }

        let file = OpenOptions::new().read(true).append(true).create(true).open(&path)?;
        File::open(folder)?.sync_all()?; // The file's name has to survive a power cut too.
        Ok(Log { path, file, bytes_read: 0, by_root: HashMap::new() })
    }

    pub fn append(&mut self, anchor: &Anchor, now: SystemTime, known: &KnownEntries) -> Result<Entry> {
        // Other sessions wait here. The system releases the lock if this process dies.
        self.file.lock()?;
        let entry = self.append_while_locked(anchor, now, known);
        self.file.unlock()?;
        entry
    }

    fn append_while_locked(&mut self, anchor: &Anchor, now: SystemTime, known: &KnownEntries) -> Result<Entry> {
        for entry in [&known.recorded, &known.previous].into_iter().flatten() {
            check_has(&self.path, entry).map_err(|error| format!("{LOST_ENTRIES}: {error}"))?;
        }

        if crlf::classify(&self.file, self.file.metadata()?.len())? == LineEnds::Crlf {
            return Err("it's a copy with CRLF line ends, which is only for verifying: seal into the original".into());
        }

        self.catch_up()?;
        if !self.by_root.contains_key(&anchor.root) {
            let seconds = now.duration_since(UNIX_EPOCH)?.as_secs();
            let entry = Entry {
                number: number_at(self.bytes_read),
                anchor: anchor.clone(),
                sealed_at: UNIX_EPOCH + Duration::from_secs(seconds),
            };
            self.file.write_all(format_line(&entry).as_bytes())?;

            // Only what a verifier could read is confirmed, and losing it later will be noticed.
            self.catch_up()?;
        }

        let entry = self.by_root.get(&anchor.root).ok_or("the new entry can't be read back")?;
        if entry.anchor != *anchor {
            return Err("that root is already anchored with another batch size".into());
        }

        // An entry that was found needs this too, since its writer may have died before syncing.
        self.file.sync_all()?;
        self.check_still_in_place()?;
        Ok(entry.clone())
    }

    /// Reads the lines that have been added since the last call, by this session or another, and
    /// pads the last one if it's torn.
    fn catch_up(&mut self) -> Result<()> {
        let size = self.file.metadata()?.len();
        if size < self.bytes_read {
            return Err(LOST_ENTRIES.into());
        }

        while self.bytes_read < size {
            self.pad_if_torn(size - self.bytes_read)?;
            if let Some(entry) = read_entry(&self.file, self.bytes_read)? {
                self.by_root.insert(entry.anchor.root, entry);
            } else {
                check_no_moved_entry(&self.file, self.bytes_read, size)?;
            }
            self.bytes_read += LINE_BYTES as u64;
        }
        Ok(())
    }

    fn pad_if_torn(&mut self, bytes_left: u64) -> Result<()> {
        if bytes_left < LINE_BYTES as u64 {
            let padding = " ".repeat(LINE_BYTES - bytes_left as usize - 1) + "\n";
            self.file.write_all(padding.as_bytes())?;
        }
        Ok(())
    }

    /// An entry in a file that has been removed or replaced is one that no verifier will see.
    fn check_still_in_place(&self) -> Result<()> {
        let (open, named) = (self.file.metadata()?, fs::metadata(&self.path)?);
        if (open.dev(), open.ino()) != (named.dev(), named.ino()) {
            return Err("the ledger was replaced while it was open".into());
        }
        Ok(())
    }
}

/// If the entry has gone, its receipts are void, and the next append might take its number. This
/// opens the file by its name, as a verifier would, since a restore may have replaced it.
fn check_has(path: &Path, entry: &Entry) -> Result<()> {
    let number = entry.number;
    let start = start_of(number)?;
    let found = match File::open(path) {
        Ok(file) if start < file.metadata()?.len().into() => read_entry(&file, start.try_into()?)?,
        Err(error) if error.kind() != ErrorKind::NotFound => return Err(error.into()),
        _ => None,
    };
    if found.as_ref() != Some(entry) {
        return Err(format!("entry {number} is missing or changed, so check --ledger or restore the ledger").into());
    }
    Ok(())
}
