//! The format of a ledger's line. All lines have the same size, and line n holds entry n:
//!
//!     NUMBER BATCH_SIZE UNIX_SECONDS ROOT CRC32
//!
//! ../ledger_line.stet has the same format and limits, for .last-entry, and says why both are
//! needed. test/line_format.py keeps the two in step.

use crate::Result;
use crate::stet::{Anchor, Entry};
use std::ops::RangeInclusive;
use std::time::{Duration, UNIX_EPOCH};

pub const NUMBER_DIGITS: usize = 20; // in each of the three numbers
const ROOT_DIGITS: usize = 64;
const CRC_DIGITS: usize = 8;

/// Each field has a space after it, or the LF.
pub const LINE_BYTES: usize = 3 * (NUMBER_DIGITS + 1) + (ROOT_DIGITS + 1) + (CRC_DIGITS + 1);

// Stet panics at an entry that doesn't fit its types, so a line outside these counts as damaged.
const BATCH_SIZES: RangeInclusive<usize> = 1..=1 << 56; // as in receipts.BatchSize
const MAX_SECONDS: u64 = 253_402_300_799; // the end of the year 9999

/// The offset of an entry's line. For a huge number, that's beyond any file.
pub fn start_of(number: i64) -> Result<u128> {
    Ok((u128::try_from(number)? - 1) * LINE_BYTES as u128)
}

/// The number of the entry whose line begins at this offset.
pub fn number_at(start: u64) -> i64 {
    (start / LINE_BYTES as u64) as i64 + 1
}

pub fn format_line(entry: &Entry) -> String {
    let Entry { number, anchor: Anchor { root, batch_size }, sealed_at } = entry;
    let seconds = sealed_at.duration_since(UNIX_EPOCH).expect("no entry is before 1970").as_secs();
    let root: String = root.iter().map(|byte| format!("{byte:02x}")).collect();
    let fields = format!("{number:0NUMBER_DIGITS$} {batch_size:0NUMBER_DIGITS$} {seconds:0NUMBER_DIGITS$} {root}");
    format!("{fields} {:0CRC_DIGITS$x}\n", crc32(fields.as_bytes()))
}

pub fn parse_line(line: &[u8]) -> Option<Entry> {
    let mut fields = str::from_utf8(line).ok()?.split(' ');
    let number = fields.next()?.parse().ok()?;
    let batch_size = fields.next()?.parse().ok().filter(|size| BATCH_SIZES.contains(size))?;
    let seconds = fields.next()?.parse().ok().filter(|&seconds| seconds <= MAX_SECONDS)?;
    let sealed_at = UNIX_EPOCH + Duration::from_secs(seconds);
    let digits = fields.next()?;
    let mut root = [0; ROOT_DIGITS / 2];
    for (index, byte) in root.iter_mut().enumerate() {
        *byte = u8::from_str_radix(digits.get(2 * index..2 * index + 2)?, 16).ok()?;
    }

    // Writing it again checks the CRC and the layout at once.
    let entry = Entry { number, anchor: Anchor { root, batch_size }, sealed_at };
    (format_line(&entry).as_bytes() == line).then_some(entry)
}

/// The CRC of zlib and PNG. It catches accidents, and is no defense against a forger.
fn crc32(bytes: &[u8]) -> u32 {
    let mut crc = u32::MAX;
    for &byte in bytes {
        crc ^= u32::from(byte);
        for _ in 0..8 {
            crc = if crc & 1 == 1 { (crc >> 1) ^ 0xedb8_8320 } else { crc >> 1 };
        }
    }
    !crc
}
