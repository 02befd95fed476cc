// Moves what's written to a log into its archive.
import io
import ./archive { Archive, Place }

// The most that's read from one log before the others get a turn.
const max_read = 4 << 20

// A file is known by this much of the text before the place. Its size and inode aren't enough,
// since it can be truncated and grow back between two looks, and inodes are reused.
const overlap = 4096

pub type Follower {
  name: Text,
  // The file that the archive's place is in. It stays open, so it can be read after it's renamed.
  current: io.File? = none,
  must_search: Bool = true,
}

pub fn Follower.new(name: Str) -> Follower { Follower { name } }

// Returns the file's text from `offset` on, or none if the text before that isn't what the archive
// ends with. Both come from one read, so that a truncation can't slip in between them.
fn read_on(file: io.File, archive: Archive, offset: Size, max_size: Size) -> List<u8>? {
  known = archive.read(archive.size() - min(offset, overlap), archive.size())
  var text = List.filled(known.size + (file.size() - offset).clamp(0, max_size), u8(0))
  text.truncate(file.read_at(offset - known.size, edit text))
  copy try text.strip_prefix(known)
}

fn open_if_there(folder: io.Folder, name: Str) -> io.File? {
  folder.open(name) catch io.Error { reason: :missing, .. } { none }
}

// Archives some of what's new in the log. Returns true if there may be more to do right away.
pub fn Follower.collect(edit self, folder: io.Folder, edit archive: Archive) -> Bool {
  if @must_search {
    @current = @search(folder, archive)
    @must_search = false
  }

  if @current is some(file) and archive.place() is some(place) {
    modified = max(place.modified, file.stat().modified)
    text = read_on(file, archive, place.offset, max_read) else {
      @must_search = true
      return true
    }

    if not text.is_empty() {
      archive.append(text, Place { ..place, offset: place.offset + text.size, modified })
    }

    return text.size == max_read
  }

  @start_on(open_if_there(folder, @name) else return false, edit archive)
}

// Finds the file that the archive's place is in, after a restart or a truncation.
fn Follower.search(self, folder: io.Folder, archive: Archive) -> io.File? {
  place = try archive.place()
  file = try open_if_there(folder, @name)
  if read_on(file, archive, place.offset, 0) is none { return none }
  file
}

fn Follower.start_on(edit self, take file: io.File, edit archive: Archive) -> Bool {
  stat = file.stat()
  text = read_on(file, archive, 0, max_read) else panic("at offset 0 there's nothing to compare")
  if text.is_empty() { return false }
  archive.append(text, Place { inode: stat.inode, offset: text.size, modified: stat.modified })
  @current = file
  true
}
