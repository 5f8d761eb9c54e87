//! Looks up one entry for a verifier, in a ledger or in a CRLF copy of it.

use crate::crlf;
use crate::line::{LINE_BYTES, NUMBER_DIGITS, number_at, parse_line, start_of};
use crate::reading::{Source, check_no_moved_entry, read_entry};
use crate::stet::Entry;
use crate::{FILE_NAME, Result};
use std::fs::File;
use std::path::Path;

const BLOCK_BYTES: u64 = 512 * LINE_BYTES as u64;

pub fn find(folder: &str, number: i64) -> Result<Option<Entry>> {
    let file = File::open(Path::new(folder).join(FILE_NAME))?;
    let size = file.metadata()?.len();
    let found = find_in(&file, size, number);

    // An intact LF line in its place counts, whatever the other lines end in.
    if matches!(found, Ok(Some(_))) {
        return found;
    }

    match crlf::original_of(&file, size)? {
        Some(original) => find_in(&original, original.len() as u64, number),
        None => found,
    }
}

fn find_in(ledger: &impl Source, size: u64, number: i64) -> Result<Option<Entry>> {
    let start = start_of(number)?;
    if start >= size.into() {
        check_entries_are_in_place(ledger, size)?;
        return Ok(None);
    }

    let entry = read_entry(ledger, start.try_into()?)?;
    entry.map(Some).ok_or_else(|| format!("entry {number} is damaged").into())
}

/// A ledger's size only says which entries it lacks if it has some, and none of them has moved.
fn check_entries_are_in_place(ledger: &impl Source, size: u64) -> Result<()> {
    let mut has_intact_entry = false;
    for block_start in (0..size.div_ceil(BLOCK_BYTES)).rev().map(|index| index * BLOCK_BYTES) {
        let mut block = vec![0; (size - block_start).min(BLOCK_BYTES) as usize];
        ledger.read_into(&mut block, block_start)?;
        for (index, line) in block.chunks(LINE_BYTES).enumerate().rev() {
            let start = block_start + (index * LINE_BYTES) as u64;
            if has_own_number_and_end(line, start) {
                has_intact_entry = has_intact_entry || parse_line(line).is_some();
            } else {
                check_no_moved_entry(ledger, start, size)?;
            }
        }
    }
    if has_intact_entry { Ok(()) } else { Err("it has no intact entry, so get a fresh copy".into()) }
}

/// No other entry can begin in such a line, and this is far quicker than parsing it.
fn has_own_number_and_end(line: &[u8], start: u64) -> bool {
    line.get(LINE_BYTES - 1) == Some(&b'\n')
        && str::from_utf8(&line[..NUMBER_DIGITS]).is_ok_and(|digits| digits.parse() == Ok(number_at(start)))
}
