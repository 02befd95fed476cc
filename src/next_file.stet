// Chooses the file that comes after a log's current one, and says when to switch to it. The *live*
// file is the one that has the log's name now.
part of follower

// Some of an application's processes may still be writing to the old file when the new one begins.
const quiet_before_moving_on = 1s

type Kind =
  | missed(io.File)  // it was begun and rotated unseen, so it isn't one of the unread files
  | renamed          // it's an unread file that has lost the log's name
  | live             // it's an unread file that still has that name

type Next {
  kind: Kind,
  stat: io.Stat,
  // What its Place will say.
  modified: FileTime,
  // How it began while it was live, which shows whether it's been truncated since.
  first_bytes: List<u8>? = none,
}

// Returns none if it's an unread file that's no longer the first to have text.
fn Next.file_among(self, unread: UnreadFiles) -> read io.File? {
  if @kind is :missed(file) { return file }
  first = try unread.first_with_text()
  if first.stat.is_same_file(@stat) { first.file } else { none }
}

fn Next.into_file(take self, edit unread: UnreadFiles) -> io.File? {
  match take @kind {
    :missed(file) => file
    :renamed | :live => unread.remove(@stat)
  }
}

// If the file has been truncated and then rotated, its copy has to be read first.
fn Next.may_have_a_copy(self, unread: UnreadFiles, folder: io.Folder, naming: Naming) -> Bool {
  some(text) = @first_bytes else return false
  file = @file_among(unread) else return false
  if file.read_exact(0, text.size) == text { return false }
  rotation.rotated_files(naming, folder.list()).any(rotated => rotated.inode == @stat.inode)
}

type Plan =
  | stay    // no later file has text, perhaps because the application hasn't reopened its log yet
  | wait    // the live file is next, once the old one has gone quiet
  | switch  // it's time for the next file

// Brings `@next` up to date, and says what to do about it.
fn Follower.plan(
  edit self,
  folder: io.Folder,
  names: [Text],
  archive: Archive,
  place: Place,
  live: io.Stat?,
) -> Plan {
  // A log that's been deleted isn't looked for among rotated files until it comes back.
  if @is_closed and live is none and @unread.first_with_text() is none { return :stay }
  if @next is some(next) and next.may_have_a_copy(@unread, folder, @naming) { @next = none }

  // An earlier choice stands, unless it's the live file, which a missed one may yet come before.
  // Once that has been rotated in its turn, there's no more need to wait.
  is_already_waiting = @next is some(next) and is_same_file(next.stat, live)
  if not is_already_waiting and edit @next is some(next) and next.file_among(@unread) is not none {
    if next.kind is :live { next.kind = :renamed }
    return :switch
  }

  next = @choose_next(folder, names, archive, place, live) else return :stay
  plan = if next.kind is :live { @plan_for_live_file(is_already_waiting) } else { Plan.switch }
  @next = next
  plan
}

// The old file's quiet time is counted from when the live one was first seen to have text.
fn Follower.plan_for_live_file(edit self, is_already_waiting: Bool) -> Plan {
  if not is_already_waiting { @quiet_since = Clock.monotonic() }
  has_old_file = @current is not none or @unread.is_empty_file_next()
  if has_old_file and not @is_quiet_for(quiet_before_moving_on) { :wait } else { :switch }
}

// Returns the first unread file that has text, unless a missed file comes before it.
fn Follower.choose_next(
  self,
  folder: io.Folder,
  names: [Text],
  archive: Archive,
  place: Place,
  live: io.Stat?,
) -> Next? {
  seen = @first_unread_file(live)
  if seen is none and not @has_later_file(folder, names, place) { return none }

  renamed = if seen is some(next) and next.kind is :renamed { some(next.stat) } else { none }
  file = @missed_file(folder, archive, place, renamed) else return seen

  // A time after the live file's is from a late write, and says nothing about later files.
  stat = file.stat()
  is_in_order = stat.modified <= (live?.modified else place.modified)
  Next {
    kind: :missed(file),
    stat,
    modified: if is_in_order { stat.modified } else { place.modified },
  }
}

fn Follower.first_unread_file(self, live: io.Stat?) -> Next? {
  Written { seen, stat, file } = try @unread.first_with_text()
  if live is some(own) and stat.is_same_file(own) {
    first_bytes = file.read_exact(0, min(file.size(), overlap))
    Next { kind: :live, stat, modified: own.modified, first_bytes }
  } else {
    Next { kind: :renamed, stat, modified: seen.modified }
  }
}

// This spares an idle log from listing the folder. What `names` lacks will be in the next round's.
fn Follower.has_later_file(self, folder: io.Folder, names: [Text], place: Place) -> Bool {
  listing = names
    .filter(name => @naming.suffix_of(name) is not none)
    .filter_map(name => io.Entry { name, stat: try folder.stat(name) })
  rotated = rotation.rotated_files(@naming, listing)
  not rotation.files_after(rotated, @current?.stat().inode, place.modified).is_empty()
}

// Returns the oldest rotated file that wasn't seen, and that came after the current one and before
// the first unread file with text. `renamed` is that unread file, unless it's still the live one.
fn Follower.missed_file(
  self,
  folder: io.Folder,
  archive: Archive,
  place: Place,
  renamed: io.Stat? = none,
) -> io.File? {
  current = @current?.stat()
  rotated = rotation.rotated_files(@naming, folder.list())
  for missed in rotation.files_after(rotated, current?.inode, place.modified) {
    // If `renamed` isn't one of these, only its last write says where it belongs among them.
    if renamed is some(stat)
        and not rotated.any(file => file.inode == stat.inode)
        and missed.age.modified >= stat.modified {
      break
    }

    file = folder.open(missed.name)
    if @unread.has(file.stat()) { break }
    @fail_if_rotated(folder, rotated)
    if place.finished.any(finished => finished.is_of(file)) { continue }
    is_newer = current is some(stat) and missed.age.modified >= stat.modified
    if is_newer or not is_already_archived(file, archive, place) { return file }
  }

  @fail_if_rotated(folder, rotated)
  none
}

// A log can grow between being copied and being truncated, and then more was read than its copy
// has.
fn is_already_archived(file: io.File, archive: Archive, place: Place) -> Bool {
  size = file.size()
  size <= place.offset and read_on(file, archive, place, size, 0) is not none
}
