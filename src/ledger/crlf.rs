//! Reads a copy of the ledger whose line ends have become CRLF, by turning them back in memory.
//!
//! It can't just count longer lines, since damage may have added or removed an LF before the copy
//! was made.

use crate::Result;
use crate::line::{LINE_BYTES, parse_line};
use std::fs::File;
use std::io::{BufRead, BufReader, Read, Seek};

const CRLF_LINE_BYTES: usize = LINE_BYTES + 1;

/// How a file's lines end, up to its first intact LF line.
pub enum LineEnds {
    Lf,
    /// `original` is the ledger that the copy was made from.
    Crlf { original: Vec<u8> },
    Mixed,
}

/// This reads no further than the first intact LF line.
pub fn line_ends(mut file: &File, size: u64) -> Result<LineEnds> {
    file.rewind()?;
    let mut copy = BufReader::new(file.take(size));
    let mut original = Vec::new();
    let mut pending = Vec::new(); // What has been read since the last whole CRLF line.
    while copy.read_until(b'\n', &mut pending)? > 0 {
        if let Some((damage, [text @ .., b'\r', b'\n'])) = pending.split_last_chunk::<CRLF_LINE_BYTES>()
            && text.iter().all(|&byte| byte.is_ascii_hexdigit() || byte == b' ')
        {
            original.extend(undo_crlf_in_damage(damage));
            original.extend_from_slice(text);
            original.push(b'\n');
            pending.clear();
        } else if pending.last_chunk::<LINE_BYTES>().is_some_and(|line| parse_line(line).is_some()) {
            return Ok(if original.is_empty() { LineEnds::Lf } else { LineEnds::Mixed });
        }
    }

    if original.is_empty() && !has_sign_of_crlf(&pending) {
        return Ok(LineEnds::Lf);
    }
    original.extend(undo_crlf_in_damage(&pending));
    Ok(LineEnds::Crlf { original })
}

/// Where no line is whole, the first line's end decides. If that's damaged too, any CRLF does.
fn has_sign_of_crlf(damage: &[u8]) -> bool {
    match damage.get(LINE_BYTES - 2..LINE_BYTES) {
        Some([_, b'\r'] | b"\r\n") => true,
        Some([_, b'\n']) => false,
        _ => damage.windows(2).any(|pair| pair == b"\r\n"),
    }
}

/// Damage that came before the copy was made fills whole lines again once each CRLF is an LF.
/// Damage to the copy itself may have hit the ends, and fills whole CRLF lines as it stands.
fn undo_crlf_in_damage(damage: &[u8]) -> Vec<u8> {
    let kept = (0..damage.len()).filter(|&at| !damage[at..].starts_with(b"\r\n"));
    let undone: Vec<u8> = kept.map(|at| damage[at]).collect();
    if undone.len() % LINE_BYTES != 0 && damage.len() % CRLF_LINE_BYTES == 0 {
        return damage.chunks(CRLF_LINE_BYTES).flat_map(|line| &line[..LINE_BYTES]).copied().collect();
    }
    undone
}
