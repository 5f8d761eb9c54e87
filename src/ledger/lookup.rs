//! Looks up one entry for a verifier, in a ledger or in a CRLF copy of it.

use crate::crlf;
use crate::line::{LINE_BYTES, NUMBER_DIGITS, number_at, parse_line, start_of};
use crate::reading::{Source, check_no_moved_entry, read_entry};
use crate::stet::Entry;
use crate::{FILE_NAME, Result};
use std::fs::File;
use std::io;
use std::path::Path;

const BLOCK_BYTES: u64 = 512 * LINE_BYTES as u64;

pub fn find(folder: &str, number: i64) -> Result<Option<Entry>> {
    let file = File::open(Path::new(folder).join(FILE_NAME))?;
    let size = file.metadata()?.len();
    let found = find_in(&file, size, number);

    // An intact LF line in its place counts, whatever the other lines end in.
    if matches!(found, Ok(Some(_))) {
        return found;
    }

    match crlf::original_of(&file, size)? {
        Some(original) => find_in(&original, original.len() as u64, number),
        None => found,
    }
}

fn find_in(ledger: &impl Source, size: u64, number: i64) -> Result<Option<Entry>> {
    let start = start_of(number)?;
    if start >= size.into() {
        // A ledger's size only says which entries it lacks if none has moved, and it has some.
        check_nothing_has_moved(ledger, size)?;
        if !has_intact_entry(ledger, size)? {
            return Err("it has no intact entry, so get a fresh copy".into());
        }
        return Ok(None);
    }

    let entry = read_entry(ledger, start.try_into()?)?;
    entry.map(Some).ok_or_else(|| format!("entry {number} is damaged").into())
}

/// Deleting or adding bytes moves every later entry, so starting at the end finds that at once. It
/// also makes the error name the last entry that has moved, which shows how far the ledger went.
fn check_nothing_has_moved(ledger: &impl Source, size: u64) -> Result<()> {
    for block in blocks_from_end(ledger, size) {
        for (start, line) in block?.lines().rev() {
            if !has_own_number_and_end(line, start) {
                check_no_moved_entry(ledger, start, size)?;
            }
        }
    }
    Ok(())
}

fn has_intact_entry(ledger: &impl Source, size: u64) -> Result<bool> {
    for block in blocks_from_end(ledger, size) {
        if block?.lines().any(|(start, line)| has_own_number_and_end(line, start) && parse_line(line).is_some()) {
            return Ok(true);
        }
    }
    Ok(false)
}

/// No other entry can begin in such a line, and this is far quicker than parsing it.
fn has_own_number_and_end(line: &[u8], start: u64) -> bool {
    line.get(LINE_BYTES - 1) == Some(&b'\n')
        && str::from_utf8(&line[..NUMBER_DIGITS]).is_ok_and(|digits| digits.parse() == Ok(number_at(start)))
}

/// Some lines that were read at once, and the offset of the first.
struct Block {
    start: u64,
    bytes: Vec<u8>,
}

impl Block {
    /// Each line, with its offset.
    fn lines(&self) -> impl DoubleEndedIterator<Item = (u64, &[u8])> {
        self.bytes.chunks(LINE_BYTES).enumerate().map(|(index, line)| (self.start + (index * LINE_BYTES) as u64, line))
    }
}

fn blocks_from_end(ledger: &impl Source, size: u64) -> impl Iterator<Item = io::Result<Block>> {
    (0..size.div_ceil(BLOCK_BYTES)).rev().map(move |index| {
        let start = index * BLOCK_BYTES;
        let mut bytes = vec![0; (size - start).min(BLOCK_BYTES) as usize];
        ledger.read_into(&mut bytes, start)?;
        Ok(Block { start, bytes })
    })
}
