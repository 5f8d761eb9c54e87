//! Tells whether a ledger's file is a copy whose LFs have become CRLFs, and turns one back.
//!
//! It isn't enough to count longer lines, since damage may have added or removed an LF. So the file
//! is read from its start, as *whole CRLF lines* with *damage* between them. A whole CRLF line has
//! a line's size and characters, and ends in CRLF. Its CRC may be wrong. Two rules then apply.
//!
//! **Which kind of file is it?** The first of these that fits decides:
//! 1. It has an intact LF line. It's mixed if a whole CRLF line comes before the first of those,
//!    and is otherwise an LF file, whatever follows.
//! 2. It has a whole CRLF line, so it's a CRLF copy.
//! 3. It's all damage, but its first line still has an end. It's a CRLF copy if that's CR or CRLF,
//!    and an LF file if that's a plain LF.
//! 4. It's a CRLF copy if it has a CRLF anywhere, and otherwise an LF file.
//!
//! **What did a CRLF copy's damage look like in the original?** Its size matters, since that puts
//! the later entries in place or out of it.
//! - Damage is taken to have come before the ends changed, so each CRLF in it was an LF.
//! - The exception is where that doesn't give whole lines, and the damage as it stands is the size
//!   of whole CRLF lines. Then it came afterward and may have hit the ends, so each of those lines
//!   was one byte shorter.

use crate::Result;
use crate::line::{LINE_BYTES, parse_line};
use std::fs::File;
use std::io::{BufRead, BufReader, Read, Seek};

const CRLF_LINE_BYTES: usize = LINE_BYTES + 1;

#[derive(PartialEq)]
pub enum LineEnds {
    Lf,
    Crlf,
    Mixed,
}

/// Says which kind of file this is. It reads no further than the first intact LF line.
pub fn classify(file: &File, size: u64) -> Result<LineEnds> {
    scan(file, size, |_| {})
}

/// Returns the ledger that a CRLF copy was made from, or none for an LF file. It fails for a mixed one.
pub fn original_of(file: &File, size: u64) -> Result<Option<Vec<u8>>> {
    let mut original = Vec::new();
    let line_ends = scan(file, size, |piece| match piece {
        Piece::Damage(damage) => original.extend(original_of_damage(damage)),
        Piece::WholeLine { text } => {
            original.extend_from_slice(text);
            original.push(b'\n');
        }
    })?;

    match line_ends {
        LineEnds::Lf => Ok(None),
        LineEnds::Crlf => Ok(Some(original)),
        LineEnds::Mixed => Err("it mixes LF and CRLF line ends".into()),
    }
}

enum Piece<'a> {
    Damage(&'a [u8]),
    /// `text` doesn't include the CRLF.
    WholeLine { text: &'a [u8] },
}

/// Applies the first rule. If the file is a CRLF copy, `visit` has been given all of it, in order.
fn scan(mut file: &File, size: u64, mut visit: impl FnMut(Piece)) -> Result<LineEnds> {
    file.rewind()?;
    let mut reader = BufReader::new(file.take(size));
    let mut has_whole_line = false;
    let mut pending = Vec::new(); // What has been read since the last whole CRLF line.
    while reader.read_until(b'\n', &mut pending)? > 0 {
        if let Some((damage, [text @ .., b'\r', b'\n'])) = pending.split_last_chunk::<CRLF_LINE_BYTES>()
            && text.iter().all(|&byte| byte.is_ascii_hexdigit() || byte == b' ')
        {
            visit(Piece::Damage(damage));
            visit(Piece::WholeLine { text });
            has_whole_line = true;
            pending.clear();
        } else if pending.last_chunk::<LINE_BYTES>().is_some_and(|line| parse_line(line).is_some()) {
            return Ok(if has_whole_line { LineEnds::Mixed } else { LineEnds::Lf });
        }
    }

    if !has_whole_line && !is_ruined_crlf_copy(&pending) {
        return Ok(LineEnds::Lf);
    }
    visit(Piece::Damage(&pending));
    Ok(LineEnds::Crlf)
}

/// Steps 3 and 4 of the first rule, for a file that's all damage.
fn is_ruined_crlf_copy(contents: &[u8]) -> bool {
    let first_line_end = contents.get(LINE_BYTES - 2..LINE_BYTES);
    match first_line_end {
        Some([_, b'\r'] | b"\r\n") => true,
        Some([_, b'\n']) => false,
        _ => contents.windows(2).any(|pair| pair == b"\r\n"),
    }
}

/// Applies the second rule.
fn original_of_damage(damage: &[u8]) -> Vec<u8> {
    let kept = (0..damage.len()).filter(|&at| !damage[at..].starts_with(b"\r\n"));
    let with_lf_ends: Vec<u8> = kept.map(|at| damage[at]).collect();
    let came_afterward = with_lf_ends.len() % LINE_BYTES != 0 && damage.len() % CRLF_LINE_BYTES == 0;
    if came_afterward {
        damage.chunks(CRLF_LINE_BYTES).flat_map(|line| &line[..LINE_BYTES]).copied().collect()
    } else {
        with_lf_ends
    }
}
