// The files that have been seen under a log's name and not begun yet, oldest first. Usually that's
// at most one, which is still empty. They're kept open, so that they can be read wherever they've
// been moved to, and the archive saves which they are for the next run.
import file_details
import io
import system { FileTime }
import ./file_id { FileId }
import ./rotation { Naming }

// How long an empty file that's been removed and replaced may still be written to.
const keep_removed = 1m

// `modified` is as it was when the file was first seen.
pub data SeenFile { id: FileId, modified: FileTime }

data Opened { file: io.File, stat: io.Stat, since: MonotonicTime }

type Access =
  | closed  // it has to be looked for
  | open(Opened)
  | gone  // any text that it had is lost

type UnreadFile { seen: SeenFile, access: Access }

fn UnreadFile.of(take file: io.File, modified: FileTime) -> UnreadFile {
  UnreadFile {
    seen: SeenFile { id: FileId.of(file), modified },
    access: :open(Opened { stat: file.stat(), file, since: Clock.monotonic() }),
  }
}

fn UnreadFile.into_file(take self) -> io.File? {
  if take @access is :open(opened) { take opened.file } else { none }
}

fn UnreadFile.has_text(self) -> Bool { @access is :open(opened) and opened.file.size() > 0 }

fn UnreadFile.is_abandoned(self) -> Bool {
  :open(opened) = @access else return false
  if Clock.monotonic() - opened.since < keep_removed { return false }
  metadata = file_details.metadata_of(opened.file)
  metadata.links == 0 and metadata.size == 0
}

pub type UnreadFiles {
  files: List<UnreadFile>,
  // Otherwise they're only open during the log's turn.
  are_kept_open: Bool = true,
}

pub fn UnreadFiles.new(saved: [SeenFile]) -> UnreadFiles {
  UnreadFiles { files: saved.map(seen => UnreadFile { seen, access: :closed }) }
}

pub fn UnreadFiles.to_save(self) -> List<SeenFile> { @files.map(unread => unread.seen) }

// Looks for the files that aren't open, and lets go of those that nothing will be written to.
pub fn UnreadFiles.refresh(edit self, folder: io.Folder, naming: Naming) {
  for edit unread in @files {
    if unread.access is not :closed { continue }
    match unread.seen.id.find(folder, naming, unread.seen.modified) {
      some(file) => unread = UnreadFile.of(file, unread.seen.modified)
      none => unread.access = :gone
    }
  }

  for at in reverse 0..@files.size - 1 {
    if @files[at].is_abandoned() { _ = @files.remove(at) }
  }
}

// Adds the file that has the log's name, unless it's here already.
pub fn UnreadFiles.add(edit self, take live: io.File) {
  stat = live.stat()
  if @has(stat) { return }
  added = UnreadFile.of(live, stat.modified)
  @files.retain(unread => unread.seen.id != added.seen.id)  // It was gone, and has come back.
  @files.push(added)
}

pub fn UnreadFiles.remove(edit self, stat: io.Stat) -> io.File? {
  @files.remove(try @position_of(stat)).into_file()
}

pub fn UnreadFiles.clear(edit self) { @files.clear() }

// Until the next file is begun, each `refresh` will only find the ones that are still in the
// folder.
pub fn UnreadFiles.stop_keeping_open(edit self) {
  @are_kept_open = false
  @end_turn()
}

pub fn UnreadFiles.end_turn(edit self) {
  if @are_kept_open { return }
  for edit unread in @files {
    if unread.access is :open(_) { unread.access = :closed }
  }
}

fn UnreadFiles.position_of(self, stat: io.Stat) -> Size? {
  @files.find_where(unread => unread.access is :open(opened) and opened.stat.is_same_file(stat))
}

pub fn UnreadFiles.has(self, stat: io.Stat) -> Bool { @position_of(stat) is not none }

// Returns the files that come before the first that has text.
fn UnreadFiles.leading(self) -> [UnreadFile] {
  @files[..(@files.find_where(unread => unread.has_text()) else @files.size)]
}

// An unread file that has text. `stat` is as it is now.
pub data Written { seen: SeenFile, file: read io.File, stat: io.Stat }

pub fn UnreadFiles.first_with_text(self) -> Written? {
  unread = try @files.get(@leading().size)
  :open(opened) = unread.access else return none
  Written { seen: unread.seen, file: opened.file, stat: opened.file.stat() }
}

pub fn UnreadFiles.is_empty_file_next(self) -> Bool {
  @leading().any(unread => unread.access is :open(_))
}

pub fn UnreadFiles.is_loss_next(self) -> Bool { @leading().any(unread => unread.access is :gone) }

// Returns the positions of the files that are left behind by going on to `next`. If that wasn't
// seen, it may be a copy of one that's open, so those are kept.
fn UnreadFiles.before(self, next: io.Stat) -> List<Int> {
  own = @position_of(next)
  List.filled_by(own else @files.size, at => at).filter(at => {
    own is not none or (@files[at].access is :gone and @files[at].seen.modified < next.modified)
  })
}

pub fn UnreadFiles.has_loss_before(self, next: io.Stat) -> Bool {
  @before(next).any(at => @files[at].access is :gone)
}

// Call this once `next` has been begun. Returns the empty files that it leaves behind.
pub fn UnreadFiles.advance_to(edit self, next: io.Stat) -> List<io.File> {
  @are_kept_open = true
  @before(next).reversed().filter_map(at => @files.remove(at).into_file())
}
