// Tells a file from all others, in any run. Its inode isn't enough, since a newer file can be given
// the same one, and nor is its text, since logs often begin alike.
import io
import system { FileTime }
import unix { FileInfo }
import ./rotation { Naming }

// `created` is none if the disk doesn't keep it, or if this is from a version that didn't save it.
pub data FileId { inode: Int, created: Int? }

pub fn FileId.of(file: io.File) -> FileId {
  inode = file.stat().inode
  created = if FileInfo.id_of(file.handle) is :ok(identity) { identity.created } else { none }
  FileId { inode, created }
}

// Returns false if there's no telling.
pub fn FileId.is_newer_than(self, other: FileId) -> Bool {
  (@created, other.created) is (some(own), some(others)) and own > others
}

// Opens the file, under whatever name it has in the folder. `modified` is the time of a write to
// it.
pub fn FileId.find(self, folder: io.Folder, naming: Naming, modified: FileTime) -> io.File? {
  log = naming.log()
  is_in_place = folder.stat(log) is some(stat) and @has_inode_of(stat)
  names: List<Text> = if is_in_place { [log] } else { @names_in(folder) }
  for name in names {
    is_own = name == log or naming.suffix_of(name) is not none
    file = folder.open(name) catch e {
      // Someone else's file mustn't hold up this log.
      if e.reason is :denied and not is_own { continue }
      fail e
    }

    found = FileId.of(file)
    if found.inode != @inode { fail folder.error(name, :changed) }
    is_same = match (@created, found.created) {
      (some(own), some(other)) => own == other
      (none, some(other)) => FileTime.from_nanos(other) <= modified
      // There's no telling, so only the log's own names are trusted.
      (_, none) => is_own
    }

    if is_same { return file }
  }

  // A listing that's made in the middle of a rename may leave the file out.
  if names.is_empty() and not @names_in(folder).is_empty() { fail folder.error(log, :changed) }
  none
}

fn FileId.has_inode_of(self, stat: io.Stat) -> Bool { stat.kind is :file and stat.inode == @inode }

fn FileId.names_in(self, folder: io.Folder) -> List<Text> {
  folder.list().filter(entry => @has_inode_of(entry.stat)).map(entry => entry.name)
}
