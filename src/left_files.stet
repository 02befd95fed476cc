// Notices late writes to the files that a log has moved on from. They're kept open, so that it
// doesn't matter where they've been moved to, or whether they've been removed.
import io
import ./mark { Mark }

const watch_time = 1m

type LeftFile { file: io.File, end: Mark, since: MonotonicTime }

// A file that's been written over, as by the next copy-and-truncate, hasn't had a late write.
fn LeftFile.has_grown(self) -> Bool { @file.size() > @end.offset and @end.is_of(@file) }

pub type LeftFiles { watched: List<LeftFile> = [] }

pub fn LeftFiles.new() -> LeftFiles { LeftFiles {} }

// Starts to watch a file that was read as far as `offset`.
pub fn LeftFiles.add(edit self, take file: io.File, offset: Size) {
  end = Mark.at(file, offset) else return
  @watched.push(LeftFile { file, end, since: Clock.monotonic() })
}

pub fn LeftFiles.warn_of_late_writes(edit self, log: Str) {
  @watched.retain(left => {
    // An old file that can't be read is tried again in the next round, and mustn't hold up its log.
    has_grown = left.has_grown() catch _ { false }
    if has_grown {
      Log.line("{log}: lines were missed, since an old file grew after it was left")
    }

    not has_grown and Clock.monotonic() - left.since < watch_time
  })
}

// Call this when no more files can be opened.
pub fn LeftFiles.close_all(edit self, log: Str) {
  if @watched.is_empty() { return }
  Log.line("{log}: too many files are open, so its old ones are no longer watched for late writes")
  @watched.clear()
}
