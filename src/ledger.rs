//! The Rust side of ledger.stet, which says what each call promises.
//!
//! The ledger is one text file, with a line for each entry. Each module below has one job.

// stet writes this module, which has the types of ledger.stet.
mod stet;

#[path = "ledger/appending.rs"]
mod appending;
#[path = "ledger/crlf.rs"]
mod crlf;
#[path = "ledger/line.rs"]
mod line;
#[path = "ledger/lookup.rs"]
mod lookup;
#[path = "ledger/reading.rs"]
mod reading;

use appending::Log;
use std::error::Error;
use std::sync::Mutex;
use std::time::SystemTime;
use stet::{Anchor, Entry, KnownEntries};

pub use lookup::find;

type Result<T> = std::result::Result<T, Box<dyn Error>>;

const FILE_NAME: &str = "anchors.ledger";

pub struct Session {
    log: Mutex<Log>,
}

impl Session {
    pub fn open(folder: &str, recorded: Option<&Entry>) -> Result<Session> {
        Ok(Session { log: Mutex::new(Log::open(folder, recorded)?) })
    }

    pub fn append(&self, anchor: &Anchor, now: SystemTime, known: &KnownEntries) -> Result<Entry> {
        self.log.lock().expect("an earlier append panicked").append(anchor, now, known)
    }
}
