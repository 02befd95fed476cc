// Moves what's written to a log into its archive, one file after another as the log is rotated.
// The files make one text, so a secret is caught even if a rotation splits it.

part next_file, file_shortage

import file_details
import io
import system { FileTime }
import ./archive { Archive, Place }
import ./file_id { FileId }
import ./left_files { LeftFiles }
import ./mark { Mark, overlap }
import ./rotation { Naming, Rotated }
import ./unread_files { UnreadFiles, Written }

// The most that's read from one log before the others get a turn.
const max_read = 4 << 20

// Keeping a deleted file open keeps its space from being freed.
const quiet_before_closing = 1m

pub type Follower {
  name: Text,
  naming: Naming,
  // The file that the archive's place is in. It stays open, so it can be read after it's renamed.
  current: io.File? = none,
  unread: UnreadFiles,
  // The file that's been chosen to follow `current`, until it's begun.
  next: Next? = none,
  left: LeftFiles = LeftFiles.new(),
  quiet_since: MonotonicTime,
  must_search: Bool = true,
  // The log was deleted and has been read to its end.
  is_closed: Bool = false,
  // This lasts until the next file is begun.
  has_warned_of_loss: Bool = false,
}

// `logs` are the names of those that are already followed.
pub fn Follower.new(name: Str, logs: [Text], archive: Archive) -> Follower {
  Follower {
    name,
    naming: Naming.new(name, logs),
    unread: UnreadFiles.new(archive.unread_files()),
    quiet_since: Clock.monotonic(),
  }
}

// Archives some of what's new in the log. Returns true if there may be more to do right away.
// `names` is a recent listing of the folder, which all its logs share.
pub fn Follower.collect(
  edit self,
  folder: io.Folder,
  names: [Text],
  edit archive: Archive,
) -> Bool {
  @left.warn_of_late_writes(@name)
  if @must_search {
    @current = @search(folder, edit archive)
    @must_search = false
  }

  if @current is some(file) and archive.place() is some(place) {
    // This comes before the read, so that its time is never that of a later truncation.
    stat = file.stat()
    text = read_on(file, archive, place, place.offset, max_read) else {
      @must_search = true
      return true
    }

    if not text.is_empty() {
      is_live = folder.stat(@name) is some(live) and live.is_same_file(stat)
      modified = if is_live { stat.modified } else { place.modified }
      is_full = text.size == max_read
      Excerpt.of(file, Place { ..place, modified }, text).add_to(edit archive)
      @quiet_since = Clock.monotonic()
      if is_full { return true }
    }
  }

  has_more = @move_on(folder, names, edit archive)
  @unread.end_turn()
  has_more
}

// Returns a file's text from `offset` on, or none if what's before that isn't what was archived
// from there. Both come from one read, so that a truncation can't slip in between them.
fn read_on(
  file: io.File,
  archive: Archive,
  place: Place,
  offset: Size,
  max_size: Size,
) -> List<u8>? {
  require offset <= place.offset

  size = min(offset, overlap)
  archived = (offset - place.hole).clamp(0, size)
  end = archive.size() - place.offset + max(offset, place.hole)
  known = List.filled(size - archived, u8(0)) + archive.read(end - archived, end)
  var text = List.filled(known.size + (file.size() - offset).clamp(0, max_size), u8(0))
  text.truncate(file.read_at(offset - known.size, edit text))
  copy try text.strip_prefix(known)
}

// Text that's ready to be archived, and the place where it ends.
type Excerpt { text: List<u8>, end: Place }

// `text` has just been read from that place in the file. This fills in the file's id.
fn Excerpt.of(file: io.File, from: Place, take text: List<u8>) -> Excerpt {
  // If a power failure took text from the file that the archive kept, the file would be read again
  // from its start. That's no reason to stop following one that can't be synced.
  file.sync() catch _ {}

  // A writer that doesn't append keeps its offset when its file is truncated, and leaves a hole.
  zeros = if from.hole < from.offset {
    0
  } else {
    text.find_where(byte => byte != 0) else text.size
  }

  offset = from.offset + text.size
  end = Place { ..from, file_id: FileId.of(file), offset, hole: from.hole + zeros }
  text.remove_range(0, zeros)
  Excerpt { text, end }
}

fn Excerpt.add_to(self, edit archive: Archive) { archive.append(@text, @end) }

fn open_if_there(folder: io.Folder, name: Str) -> io.File? {
  folder.open(name) catch io.Error { reason: :missing, .. } { none }
}

// Finds the file that the archive's place is in, after a restart or a truncation. That's the same
// file under any name, or else the copy that was made of it before it was truncated, or else a
// longer version of it under the log's own name.
fn Follower.search(edit self, folder: io.Folder, edit archive: Archive) -> io.File? {
  place = try archive.place()
  id = try place.file_id
  if id.find(folder, @naming, place.modified) is some(file)
      and read_on(file, archive, place, place.offset, 0) is not none {
    return file
  }

  rotated = rotation.rotated_files(@naming, folder.list())
  var copies = rotated.filter(file => file.age.modified >= place.modified)

  // A long file's copy can have unread text even though a later write to the file has been seen.
  earlier = rotated.last_where(file => file.age.modified < place.modified)
  if place.offset >= max_read and earlier is some(file) { copies.push(file) }

  for name in copies.map(file => file.name) + [@name] {
    file = open_if_there(folder, name) else continue

    // It isn't a longer version if some other file has been seen in its place meanwhile.
    if name == @name and archive.unread_files().any(seen => seen.id != FileId.of(file)) { continue }
    if read_on(file, archive, place, place.offset, 0) is not none { return file }
  }

  @fail_if_rotated(folder, rotated)
  @warn_of_loss()
  archive.add_gap()
  none
}

fn Follower.warn_of_loss(edit self) {
  if replace(edit @has_warned_of_loss, true) { return }
  Log.line("{@name}: the file was truncated or removed, so any unread lines at its end are lost")
}

// A listing that's made in the middle of a rotation may leave a file out, or have its old name.
fn Follower.fail_if_rotated(self, folder: io.Folder, before: [Rotated]) {
  after = rotation.rotated_files(@naming, folder.list())
  if after.map(file => (file.name, file.inode)) != before.map(file => (file.name, file.inode)) {
    fail folder.error(@name, :changed)
  }
}

// Starts on the log's next file, if it has one and the current one is finished.
fn Follower.move_on(edit self, folder: io.Folder, names: [Text], edit archive: Archive) -> Bool {
  live_file = open_if_there(folder, @name)
  live = live_file?.stat()
  if @current is some(current) and is_same_file(current.stat(), live) {
    @unread.clear()
    archive.note_unread_files([])
    return false
  }

  @update_unread_files(folder, live_file, edit archive)
  place = archive.place() else return begin_log(live, edit archive)
  match @plan(folder, names, archive, place, live) {
    :stay => {
      @close_if_deleted()
      false
    }
    :wait => false
    :switch => {
      if @read_beginning(folder, archive, place) is some(beginning) {
        @switch_to(beginning, folder, edit archive, place)
      }

      true
    }
  }
}

// Notes that the log has been seen, if it's there. Files that were rotated earlier are left out.
fn begin_log(live: io.Stat?, edit archive: Archive) -> Bool {
  stat = live else return false
  archive.append([], Place { modified: stat.modified })
  true
}

fn Follower.update_unread_files(
  edit self,
  folder: io.Folder,
  take live: io.File?,
  edit archive: Archive,
) {
  @unread.refresh(folder, @naming)
  if take live is some(file) { @unread.add(file) }
  if @current is some(file) { _ = @unread.remove(file.stat()) }
  if @unread.is_loss_next() { @warn_of_loss() }

  // If a power failure took an empty file's name, the next run would report a loss.
  files = @unread.to_save()
  if files != archive.unread_files() and @unread.is_empty_file_next() {
    folder.sync() catch _ {}
  }

  archive.note_unread_files(files)
}

fn is_same_file(file: io.Stat, live: io.Stat?) -> Bool {
  live is some(other) and file.is_same_file(other)
}

fn Follower.is_quiet_for(self, time: Duration) -> Bool { Clock.monotonic() - @quiet_since >= time }

// The first text of the next file.
type Beginning {
  stat: io.Stat,
  excerpt: Excerpt,
  // The current file is a copy of this one's start, so this is read from where that one ends.
  follows_own_copy: Bool,
}

// Returns none if the files have changed since the next one was chosen, so that it isn't its turn.
fn Follower.read_beginning(
  edit self,
  folder: io.Folder,
  archive: Archive,
  place: Place,
) -> Beginning? {
  some(next) = @next else return none
  file = try next.file_among(@unread)
  if @current is some(current) and current.size() > place.offset { return none }

  follows_own_copy = next.kind is :live and @is_reading_copy_of(file, archive, place)
  offset = if follows_own_copy { place.offset } else { 0 }
  text = try read_on(file, archive, place, offset, max_read)  // It may have just been truncated.
  if text.is_empty() {
    @next = none
    return none
  }

  // If the file was copied and truncated just before that read, its copy has to come first.
  if next.kind is :live and @missed_file(folder, archive, place) is not none { return none }

  from = Place {
    offset,
    modified: next.modified,
    finished: @finished_files(folder, place),
    may_be_copy: next.kind is :missed(_),
    hole: min(place.hole, offset),
  }

  Beginning { stat: next.stat, excerpt: Excerpt.of(file, from, text), follows_own_copy }
}

// Returns true if the live file has been copied to the current one, and not yet truncated. Short
// files can be alike by chance, and it's better to repeat one than to lose one.
fn Follower.is_reading_copy_of(self, live: io.File, archive: Archive, place: Place) -> Bool {
  some(current) = @current else return false
  if not place.may_be_copy or place.offset < overlap { return false }
  if FileId.of(live).is_newer_than(FileId.of(current)) { return false }
  read_on(live, archive, place, place.offset, 0) is not none
}

// Archives the next file's beginning, and makes that file the current one. `left_at` is the place
// that was reached in the one that it follows.
fn Follower.switch_to(
  edit self,
  beginning: Beginning,
  folder: io.Folder,
  edit archive: Archive,
  left_at: Place,
) {
  folder.sync() catch _ {}  // This is for the file's name, as `Excerpt.of` does for its text.
  has_loss = @unread.has_loss_before(beginning.stat)
  if has_loss { archive.add_gap() }
  beginning.excerpt.add_to(edit archive)
  if has_loss { @warn_of_loss() }

  skipped = @unread.advance_to(beginning.stat)
  previous = replace(edit @current, @next.take()?.into_file(edit @unread))
  archive.note_unread_files(@unread.to_save())
  @quiet_since = Clock.monotonic()
  @is_closed = false
  @has_warned_of_loss = false

  // Whatever is added to the live file's copy will be read from the live file.
  if not beginning.follows_own_copy and take previous is some(left) {
    @left.add(left, left_at.offset)
  }

  for empty in take skipped { @left.add(empty, 0) }
}

// Returns the marks of the current file and of the earlier ones that are still there.
fn Follower.finished_files(self, folder: io.Folder, place: Place) -> List<Mark> {
  rotated = rotation.rotated_files(@naming, folder.list())
  var marks =
    place.finished.filter(old_mark => rotated.any(file => file.inode == old_mark.file_id.inode))
  if @current is some(file) and Mark.at(file, place.offset) is some(last) {
    marks.retain(earlier => earlier.file_id.inode != last.file_id.inode)
    marks.push(last)
  }

  marks
}

fn Follower.close_if_deleted(edit self) {
  if not @is_quiet_for(quiet_before_closing) { return }
  if @current is some(file) and file_details.metadata_of(file).links > 0 { return }
  @current = none
  @is_closed = true
}
