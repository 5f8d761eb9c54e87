// Settles a batch's day, and where its receipts go, before the batch is sealed.
import io
import time { Date }
import ./days

pub data Plan {
  folder: Path,     // as the clerk gave it
  real_path: Text,  // what the day and the name were worked out from
  day: Date?,
  name: Text,  // for its new folder of receipts, in the output folder
}

pub fn Plan.new(folder: Path, choice: days.Choice?, today: Date) -> Plan {
  claim if succeeds {
    result.folder == folder
      and io.real_path(folder) returned result.real_path
      and days.of_batch(result.real_path, choice, today) returned result.day
  }

  real_path = io.real_path(folder)
  day = days.of_batch(real_path, choice, today)
  Plan { folder, day, name: days.receipt_folder_name(real_path, day), real_path }
}

// A link may be pointed at another day's folder while the run's earlier batches are sealed. That
// folder's documents mustn't get the old one's day.
pub fn Plan.is_stale(self) -> Bool { io.real_path(@folder) != @real_path }
