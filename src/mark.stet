// Recognizes a file that's been read, under any name, and even if more has been written to it.
import io
import sha256
import unix { FileInfo }

// A file is known by this much of the text before a place in it. Its size and inode aren't enough,
// since it can be truncated and grow back between two looks, and inodes are reused.
pub const overlap = 4096

pub data Mark { inode: Int, created: Int?, offset: Size, digest: [u8; 32] }

// Returns none if the disk doesn't keep it.
pub fn creation_time(file: io.File) -> Int? {
  if FileInfo.id_of(file.handle) is :ok(identity) { identity.created } else { none }
}

// Returns none if the file ends before `offset`.
pub fn Mark.at(file: io.File, offset: Size) -> Mark? {
  size = min(offset, overlap)
  text = try file.read_exact(offset - size, size)
  Mark {
    inode: file.stat().inode,
    created: creation_time(file),
    offset,
    digest: sha256.sha256(text),
  }
}

pub fn Mark.is_of(self, file: io.File) -> Bool {
  file.stat().inode == @inode and Mark.at(file, @offset) == self
}
