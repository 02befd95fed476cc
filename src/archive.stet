// All of one log's unmasked text, across its rotations, in a private folder. Copies are made from
// this and not from the log's files, which may be gone by the time that a copy has to be rebuilt.

part checkpoint_v1

import bytes { Bytes }
import io
import system { FileTime }
import ./file_id { FileId }
import ./mark { Mark }
import ./unread_files { SeenFile }

// Where in the log's files the archive's text ends.
pub data Place {
  // This is none until the log has had text. Its first file is one of the unread ones till then.
  file_id: FileId? = none,
  offset: Size = 0,
  // No file that comes after this one had its last write before this time.
  modified: FileTime,
  // The files that were read before this one. A late write can make one of them look new.
  finished: List<Mark> = [],
  // The file was never seen under the log's own name, so the log may still have the same text.
  may_be_copy: Bool = false,
  // How many zeros the file begins with. They aren't in the archive.
  hole: Size = 0,
}

data Checkpoint {
  // Text beyond this is from an append that didn't finish, and will be read from the log again.
  size: Size = 0,
  place: Place? = none,
  gaps: List<Size> = [],
  unread_files: List<SeenFile> = [],
}

Checkpoint is Bytes {
  is_saved = true
  version = 2
  fn upgrade(take old: CheckpointV1) -> Checkpoint { upgraded(old) }
}

pub type Archive { folder: Path, checkpoint: Checkpoint, is_saved: Bool = true }

pub fn Archive.open(folder: Path) -> Archive {
  io.make_private_folders(folder)
  path: Path = "{folder}/checkpoint"
  if not io.exists(path) { return Archive { folder, checkpoint: Checkpoint {} } }
  checkpoint = bytes.try_decode<Checkpoint>(io.read(path)) else fail io.error(path, :invalid)
  if checkpoint.place is some(place) and not 0 <= place.offset - place.hole <= checkpoint.size {
    fail io.error(path, :invalid)
  }

  if not (checkpoint.gaps + [checkpoint.size]).is_sorted() { fail io.error(path, :invalid) }
  Archive { folder, checkpoint }
}

pub fn Archive.size(self) -> Size { @checkpoint.size }

// Returns none if the log has never been seen.
pub fn Archive.place(self) -> Place? { @checkpoint.place }

// Returns the files that have been seen under the log's name and not begun yet, oldest first.
pub fn Archive.unread_files(self) -> [SeenFile] { @checkpoint.unread_files }

pub fn Archive.note_unread_files(edit self, take files: List<SeenFile>) {
  if files == @checkpoint.unread_files { return }
  @checkpoint.unread_files = files
  @is_saved = false
}

// Returns the positions in start..end that come just after text that may have been lost, in order.
pub fn Archive.gaps_in(self, start: Size, end: Size) -> [Size] {
  later = @checkpoint.gaps[@checkpoint.gaps.partition_point(gap => gap < start)..]
  later[..later.partition_point(gap => gap < end)]
}

// Notes that text may have been lost before what's appended next. The two are saved together.
pub fn Archive.add_gap(edit self) {
  if @checkpoint.gaps.last() == @size() { return }
  @checkpoint.gaps.push(@size())
  @is_saved = false
}

pub fn Archive.read(self, start: Size, end: Size) -> List<u8> {
  require start <= end <= @size()

  if start == end { return [] }
  file = io.open("{@folder}/text")
  file.read_exact(start, end - start) else fail file.error(:changed)
}

// If this fails, the archive is as it was. Call `save` afterward to make the text outlast a crash.
pub fn Archive.append(edit self, text: [u8], place: Place) {
  claim if fails { identical(self, old self) }
  claim if succeeds { @size() == old @size() + text.size and @place() == place }

  file = io.open_to_write("{@folder}/text", create: @size() == 0)
  size = file.size()
  if size < @size() { fail file.error(:changed) }
  if size > @size() { file.resize(@size()) }
  file.write_at(@size(), text)
  file.sync()
  @checkpoint.size += text.size
  @checkpoint.place = place
  @is_saved = false
}

pub fn Archive.save(edit self) {
  if @is_saved { return }
  io.save("{@folder}/checkpoint", bytes.encode(@checkpoint))
  @is_saved = true
}
