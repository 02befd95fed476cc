// Recognizes a file that's been read, under any name, and even if more has been written to it.
import io
import sha256
import ./file_id { FileId }

// A file is known by this much of the text before a place in it. Its size and inode aren't enough,
// since it can be truncated and grow back between two looks, and inodes are reused.
pub const overlap = 4096

pub data Mark { file_id: FileId, offset: Size, digest: [u8; 32] }

// Returns none if the file ends before `offset`.
pub fn Mark.at(file: io.File, offset: Size) -> Mark? {
  size = min(offset, overlap)
  text = try file.read_exact(offset - size, size)
  Mark { file_id: FileId.of(file), offset, digest: sha256.sha256(text) }
}

pub fn Mark.is_of(self, file: io.File) -> Bool {
  file.stat().inode == @file_id.inode and Mark.at(file, @offset) == self
}
