//! The Rust side of ledger.stet.
//!
//! The ledger is one text file whose lines all have the same size, and line n holds entry n:
//!
//!     NUMBER BATCH_SIZE UNIX_SECONDS ROOT CRC32
//!
//! Bytes are only ever added. A line that a crash cut short can't be told from a confirmed one that
//! was damaged later, so it's padded and left in place, and its number isn't used again. An
//! intact entry on the wrong line means that someone has edited the file. The next line's number
//! may then be taken already, so nothing more is appended.
//!
//! Lines end in LF. Only `find` also takes a copy whose ends have become CRLF, by turning them back
//! in memory. It can't just count longer lines, since damage may have added or removed an LF before
//! the copy was made. Nothing is appended to such a copy, since one LF line would make it a mixed one.

// stet writes this module, which has the types of ledger.stet.
mod stet;

use std::collections::HashMap;
use std::error::Error;
use std::fs::{self, File, OpenOptions};
use std::io::{self, BufRead, BufReader, ErrorKind, Read, Seek, Write};
use std::ops::RangeInclusive;
use std::os::unix::fs::{FileExt, MetadataExt};
use std::path::{Path, PathBuf};
use std::sync::Mutex;
use std::time::{Duration, SystemTime, UNIX_EPOCH};
use stet::{Anchor, Entry};

type Result<T> = std::result::Result<T, Box<dyn Error>>;

const FILE_NAME: &str = "anchors.ledger";
const NUMBER_DIGITS: usize = 20;
const LINE_BYTES: usize = NUMBER_DIGITS + 1 + 20 + 1 + 20 + 1 + 64 + 1 + 8 + 1;
const CRLF_LINE_BYTES: usize = LINE_BYTES + 1;
const BLOCK_BYTES: u64 = 512 * LINE_BYTES as u64;
const LOST_ENTRIES: &str = "the ledger lost entries while it was open";

// Stet panics at an entry that doesn't fit its types, so a line outside these counts as damaged.
const BATCH_SIZES: RangeInclusive<usize> = 1..=1 << 56;
const MAX_SECONDS: u64 = 253_402_300_799; // the end of the year 9999

pub struct Session {
    log: Mutex<Log>,
}

impl Session {
    pub fn open(folder: &str, recorded: Option<&Entry>) -> Result<Session> {
        let path = Path::new(folder).join(FILE_NAME);
        if let Some(entry) = recorded {
            check_has(&path, entry)?;
        }

        let file = OpenOptions::new().read(true).append(true).create(true).open(&path)?;
        File::open(folder)?.sync_all()?; // The file's name has to survive a power cut too.
        let log = Log { path, file, bytes_read: 0, by_root: HashMap::new() };
        Ok(Session { log: Mutex::new(log) })
    }

    pub fn append(
        &self,
        anchor: &Anchor,
        now: SystemTime,
        previous: Option<&Entry>,
        recorded: Option<&Entry>,
    ) -> Result<Entry> {
        let mut log = self.log.lock().expect("an earlier append panicked");

        // Other sessions wait here. The system releases the lock if this process dies.
        log.file.lock()?;
        let entry = log.append(anchor, now, [recorded, previous]);
        log.file.unlock()?;
        entry
    }
}

pub fn find(folder: &str, number: i64) -> Result<Option<Entry>> {
    let file = File::open(Path::new(folder).join(FILE_NAME))?;
    let size = file.metadata()?.len();
    let found = find_in(&file, size, number);

    // An intact LF line in its place counts, whatever the other lines end in.
    if matches!(found, Ok(Some(_))) {
        return found;
    }

    match line_ends(&file, size)? {
        LineEnds::Lf => found,
        LineEnds::Crlf { original } => find_in(&original, original.len() as u64, number),
        LineEnds::Mixed => Err("it mixes LF and CRLF line ends".into()),
    }
}

fn find_in(ledger: &impl Source, size: u64, number: i64) -> Result<Option<Entry>> {
    let start = start_of(number)?;
    if start >= size.into() {
        check_entries_are_in_place(ledger, size)?;
        return Ok(None);
    }

    let entry = read_entry(ledger, start.try_into()?)?;
    entry.map(Some).ok_or_else(|| format!("entry {number} is damaged").into())
}

/// How a file's lines end, up to its first intact LF line.
enum LineEnds {
    Lf,
    /// `original` is the ledger that the copy was made from.
    Crlf { original: Vec<u8> },
    Mixed,
}

/// This reads no further than the first intact LF line.
fn line_ends(mut file: &File, size: u64) -> Result<LineEnds> {
    file.rewind()?;
    let mut copy = BufReader::new(file.take(size));
    let mut original = Vec::new();
    let mut pending = Vec::new(); // What has been read since the last whole CRLF line.
    while copy.read_until(b'\n', &mut pending)? > 0 {
        if let Some((damage, [text @ .., b'\r', b'\n'])) = pending.split_last_chunk::<CRLF_LINE_BYTES>()
            && text.iter().all(|&byte| byte.is_ascii_hexdigit() || byte == b' ')
        {
            original.extend(undo_crlf_in_damage(damage));
            original.extend_from_slice(text);
            original.push(b'\n');
            pending.clear();
        } else if pending.last_chunk::<LINE_BYTES>().is_some_and(|line| parse_line(line).is_some()) {
            return Ok(if original.is_empty() { LineEnds::Lf } else { LineEnds::Mixed });
        }
    }

    if original.is_empty() && !has_sign_of_crlf(&pending) {
        return Ok(LineEnds::Lf);
    }
    original.extend(undo_crlf_in_damage(&pending));
    Ok(LineEnds::Crlf { original })
}

/// Where no line is whole, the first line's end decides. If that's damaged too, any CRLF does.
fn has_sign_of_crlf(damage: &[u8]) -> bool {
    match damage.get(LINE_BYTES - 2..LINE_BYTES) {
        Some([_, b'\r'] | b"\r\n") => true,
        Some([_, b'\n']) => false,
        _ => damage.windows(2).any(|pair| pair == b"\r\n"),
    }
}

/// Damage that came before the copy was made fills whole lines again once each CRLF is an LF.
/// Damage to the copy itself may have hit the ends, and fills whole CRLF lines as it stands.
fn undo_crlf_in_damage(damage: &[u8]) -> Vec<u8> {
    let kept = (0..damage.len()).filter(|&at| !damage[at..].starts_with(b"\r\n"));
    let undone: Vec<u8> = kept.map(|at| damage[at]).collect();
    if undone.len() % LINE_BYTES != 0 && damage.len() % CRLF_LINE_BYTES == 0 {
        return damage.chunks(CRLF_LINE_BYTES).flat_map(|line| &line[..LINE_BYTES]).copied().collect();
    }
    undone
}

/// A ledger's bytes, in its file or in memory.
trait Source {
    fn read_into(&self, bytes: &mut [u8], start: u64) -> io::Result<()>;
}

impl Source for File {
    fn read_into(&self, bytes: &mut [u8], start: u64) -> io::Result<()> {
        self.read_exact_at(bytes, start)
    }
}

impl Source for Vec<u8> {
    fn read_into(&self, bytes: &mut [u8], start: u64) -> io::Result<()> {
        (&self[start as usize..]).read_exact(bytes)
    }
}

struct Log {
    path: PathBuf,
    file: File,
    bytes_read: u64,
    by_root: HashMap<[u8; 32], Entry>,
}

impl Log {
    /// The caller holds the file's lock.
    fn append(&mut self, anchor: &Anchor, now: SystemTime, known: [Option<&Entry>; 2]) -> Result<Entry> {
        for entry in known.into_iter().flatten() {
            check_has(&self.path, entry).map_err(|error| format!("{LOST_ENTRIES}: {error}"))?;
        }

        if let LineEnds::Crlf { .. } = line_ends(&self.file, self.file.metadata()?.len())? {
            return Err("it's a copy with CRLF line ends, which is only for verifying: seal into the original".into());
        }

        self.catch_up()?;
        if !self.by_root.contains_key(&anchor.root) {
            let seconds = now.duration_since(UNIX_EPOCH)?.as_secs();
            let entry = Entry {
                number: number_at(self.bytes_read),
                anchor: anchor.clone(),
                sealed_at: UNIX_EPOCH + Duration::from_secs(seconds),
            };
            self.file.write_all(format_line(&entry).as_bytes())?;

            // Only what a verifier could read is confirmed, and losing it later will be noticed.
            self.catch_up()?;
        }

        let entry = self.by_root.get(&anchor.root).ok_or("the new entry can't be read back")?;
        if entry.anchor != *anchor {
            return Err("that root is already anchored with another batch size".into());
        }

        // An entry that was found needs this too, since its writer may have died before syncing.
        self.file.sync_all()?;
        self.check_still_in_place()?;
        Ok(entry.clone())
    }

    /// Reads the lines that have been added since the last call, by this session or another, and
    /// pads the last one if it's torn.
    fn catch_up(&mut self) -> Result<()> {
        let size = self.file.metadata()?.len();
        if size < self.bytes_read {
            return Err(LOST_ENTRIES.into());
        }

        while self.bytes_read < size {
            self.pad_if_torn(size - self.bytes_read)?;
            if let Some(entry) = read_entry(&self.file, self.bytes_read)? {
                self.by_root.insert(entry.anchor.root, entry);
            } else {
                check_no_moved_entry(&self.file, self.bytes_read, size)?;
            }
            self.bytes_read += LINE_BYTES as u64;
        }
        Ok(())
    }

    fn pad_if_torn(&mut self, bytes_left: u64) -> Result<()> {
        if bytes_left < LINE_BYTES as u64 {
            let padding = " ".repeat(LINE_BYTES - bytes_left as usize - 1) + "\n";
            self.file.write_all(padding.as_bytes())?;
        }
        Ok(())
    }

    /// An entry in a file that has been removed or replaced is one that no verifier will see.
    fn check_still_in_place(&self) -> Result<()> {
        let (open, named) = (self.file.metadata()?, fs::metadata(&self.path)?);
        if (open.dev(), open.ino()) != (named.dev(), named.ino()) {
            return Err("the ledger was replaced while it was open".into());
        }
        Ok(())
    }
}

/// If the entry has gone, its receipts are void, and the next append might take its number. This
/// opens the file by its name, as a verifier would, since a restore may have replaced it.
fn check_has(path: &Path, entry: &Entry) -> Result<()> {
    let number = entry.number;
    let start = start_of(number)?;
    let found = match File::open(path) {
        Ok(file) if start < file.metadata()?.len().into() => read_entry(&file, start.try_into()?)?,
        Err(error) if error.kind() != ErrorKind::NotFound => return Err(error.into()),
        _ => None,
    };
    if found.as_ref() != Some(entry) {
        return Err(format!("entry {number} is missing or changed, so check --ledger or restore the ledger").into());
    }
    Ok(())
}

/// The offset of an entry's line. For a huge number, that's beyond any file.
fn start_of(number: i64) -> Result<u128> {
    Ok((u128::try_from(number)? - 1) * LINE_BYTES as u128)
}

/// The number of the entry whose line begins at this offset.
fn number_at(start: u64) -> i64 {
    (start / LINE_BYTES as u64) as i64 + 1
}

/// Returns none if the line at this offset is torn, damaged or out of place.
fn read_entry(file: &impl Source, start: u64) -> Result<Option<Entry>> {
    let mut line = [0; LINE_BYTES];
    match file.read_into(&mut line, start) {
        Ok(()) => Ok(parse_line(&line).filter(|entry| entry.number == number_at(start))),
        Err(error) if error.kind() == ErrorKind::UnexpectedEof => Ok(None),
        Err(error) => Err(error.into()),
    }
}

/// Fails if an entry that belongs elsewhere begins in the line at this offset. It may begin at any
/// byte, since an edit needn't add or remove whole lines, and its line ending may have been changed.
fn check_no_moved_entry(file: &impl Source, start: u64, size: u64) -> Result<()> {
    let mut bytes = vec![0; (size - start).min(2 * (LINE_BYTES as u64 - 1)) as usize];
    file.read_into(&mut bytes, start)?;
    for (shift, text) in bytes.windows(LINE_BYTES - 1).enumerate() {
        if text[NUMBER_DIGITS] == b' ' // This only saves time.
            && let Some(Entry { number, .. }) = parse_line(&[text, b"\n"].concat())
            && (shift > 0 || number != number_at(start))
        {
            return Err(format!("entry {number} is out of place: the file has been edited").into());
        }
    }
    Ok(())
}

/// A ledger's size only says which entries it lacks if it has some, and none of them has moved.
fn check_entries_are_in_place(file: &impl Source, size: u64) -> Result<()> {
    let mut has_intact_entry = false;
    for block_start in (0..size.div_ceil(BLOCK_BYTES)).rev().map(|index| index * BLOCK_BYTES) {
        let mut block = vec![0; (size - block_start).min(BLOCK_BYTES) as usize];
        file.read_into(&mut block, block_start)?;
        for (index, line) in block.chunks(LINE_BYTES).enumerate().rev() {
            let start = block_start + (index * LINE_BYTES) as u64;
            if has_own_number_and_end(line, start) {
                has_intact_entry = has_intact_entry || parse_line(line).is_some();
            } else {
                check_no_moved_entry(file, start, size)?;
            }
        }
    }
    if has_intact_entry { Ok(()) } else { Err("it has no intact entry, so get a fresh copy".into()) }
}

/// No other entry can begin in such a line, and this is far quicker than parsing it.
fn has_own_number_and_end(line: &[u8], start: u64) -> bool {
    line.get(LINE_BYTES - 1) == Some(&b'\n')
        && str::from_utf8(&line[..NUMBER_DIGITS]).is_ok_and(|digits| digits.parse() == Ok(number_at(start)))
}

fn format_line(entry: &Entry) -> String {
    let Entry { number, anchor: Anchor { root, batch_size }, sealed_at } = entry;
    let seconds = sealed_at.duration_since(UNIX_EPOCH).expect("no entry is before 1970").as_secs();
    let root: String = root.iter().map(|byte| format!("{byte:02x}")).collect();
    let fields = format!("{number:020} {batch_size:020} {seconds:020} {root}");
    format!("{fields} {:08x}\n", crc32(fields.as_bytes()))
}

fn parse_line(line: &[u8]) -> Option<Entry> {
    let mut fields = str::from_utf8(line).ok()?.split(' ');
    let number = fields.next()?.parse().ok()?;
    let batch_size = fields.next()?.parse().ok().filter(|size| BATCH_SIZES.contains(size))?;
    let seconds = fields.next()?.parse().ok().filter(|&seconds| seconds <= MAX_SECONDS)?;
    let sealed_at = UNIX_EPOCH + Duration::from_secs(seconds);
    let digits = fields.next()?;
    let mut root = [0; 32];
    for (index, byte) in root.iter_mut().enumerate() {
        *byte = u8::from_str_radix(digits.get(2 * index..2 * index + 2)?, 16).ok()?;
    }

    // Writing it again checks the CRC and the layout at once.
    let entry = Entry { number, anchor: Anchor { root, batch_size }, sealed_at };
    (format_line(&entry).as_bytes() == line).then_some(entry)
}

/// The CRC of zlib and PNG. It catches accidents, and is no defense against a forger.
fn crc32(bytes: &[u8]) -> u32 {
    let mut crc = u32::MAX;
    for &byte in bytes {
        crc ^= u32::from(byte);
        for _ in 0..8 {
            crc = if crc & 1 == 1 { (crc >> 1) ^ 0xedb8_8320 } else { crc >> 1 };
        }
    }
    !crc
}
