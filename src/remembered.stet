// Keeps the entries that are being masked in a private file, for the next run.
import bytes { Bytes }
import io
import ./masking_list { Entry }

data Remembered { entries: Set<Entry> }

Remembered is Bytes { is_saved = true }

// A damaged file is a failure, since taking it for an empty one would unmask its entries.
pub fn load(path: Path) -> Set<Entry> {
  if not io.exists(path) { return Set() }
  io.sync_parent(path)  // The last run may have been killed before its save was durable.
  saved = bytes.try_decode<Remembered>(io.read(path)) else fail io.error(path, :invalid)
  saved.entries
}

pub fn save(path: Path, entries: Set<Entry>) {
  io.save_private(path, bytes.encode(Remembered { entries }))
}
