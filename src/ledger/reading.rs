//! Reads the line at one offset of a ledger. Both looking up and appending are built on this.

use crate::Result;
use crate::line::{LINE_BYTES, NUMBER_DIGITS, number_at, parse_line};
use crate::stet::Entry;
use std::fs::File;
use std::io::{self, ErrorKind, Read};
use std::os::unix::fs::FileExt;

/// A ledger's bytes, in its file or in memory.
pub trait Source {
    fn read_into(&self, bytes: &mut [u8], start: u64) -> io::Result<()>;
}

impl Source for File {
    fn read_into(&self, bytes: &mut [u8], start: u64) -> io::Result<()> {
        self.read_exact_at(bytes, start)
    }
}

impl Source for Vec<u8> {
    fn read_into(&self, bytes: &mut [u8], start: u64) -> io::Result<()> {
        (&self[start as usize..]).read_exact(bytes)
    }
}

/// Returns none if the line at this offset is torn, damaged or out of place.
pub fn read_entry(ledger: &impl Source, start: u64) -> Result<Option<Entry>> {
    let mut line = [0; LINE_BYTES];
    match ledger.read_into(&mut line, start) {
        Ok(()) => Ok(parse_line(&line).filter(|entry| entry.number == number_at(start))),
        Err(error) if error.kind() == ErrorKind::UnexpectedEof => Ok(None),
        Err(error) => Err(error.into()),
    }
}

/// Fails if an entry that belongs elsewhere begins in the line at this offset. It may begin at any
/// byte, since an edit needn't add or remove whole lines, and its line ending may have been changed.
pub fn check_no_moved_entry(ledger: &impl Source, start: u64, size: u64) -> Result<()> {
    let mut bytes = vec![0; (size - start).min(2 * (LINE_BYTES as u64 - 1)) as usize];
    ledger.read_into(&mut bytes, start)?;
    for (shift, text) in bytes.windows(LINE_BYTES - 1).enumerate() {
        if text[NUMBER_DIGITS] == b' ' // This only saves time.
            && let Some(Entry { number, .. }) = parse_line(&[text, b"\n"].concat())
            && (shift > 0 || number != number_at(start))
        {
            return Err(format!("entry {number} is out of place: the file has been edited").into());
        }
    }
    Ok(())
}
