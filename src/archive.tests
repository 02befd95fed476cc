import codec
import system { FakeDisk }

with Fs, Disk, FileInfo, FileControl = FakeDisk.new()

fn place_at(offset: Size) -> Place {
  Place { file_id: FileId { inode: 7, created: none }, offset, modified: FileTime.from_seconds(1) }
}

fn Archive.add_and_save(edit self, text: Str) {
  @append(text, place_at(@size() + text.size))
  @save()
}

fn Archive.text(self) -> Text { @read(0, @size()).utf8_lossy() }

test "only what was saved is there after a restart, and the rest is written over" {
  var archive = Archive.open("app")
  archive.add_and_save("one\n")
  archive.append("unsaved\n", place_at(12))

  archive = Archive.open("app")
  expect archive.place() == place_at(4)
  archive.add_and_save("two\n")
  expect archive.text() == "one\ntwo\n"
}

test "whenever the power fails, the text and the place agree" {
  var archive = Archive.open("app")
  archive.add_and_save("one\n")
  Disk.power_loss_after = each(0..12)
  archive.add_gap()
  archive.add_and_save("two\n") catch _ {}
  Disk.restart(each(0..8))

  archive = Archive.open("app")
  expect archive.text() is "one\n" | "one\ntwo\n"
  expect archive.place() == place_at(archive.size())
  if archive.size() > 4 { expect archive.gaps_in(0, archive.size()) == [4] }
}

test "an append can be tried again after the disk was full" {
  var archive = Archive.open("app")
  Fs.free_bytes = 2
  expect archive.add_and_save("one\n") fails io.Error { reason: :full, .. }
  Fs.free_bytes = 1_000_000
  archive.add_and_save("one\n")
  expect archive.text() == "one\n"
}

test "damage is reported, and not taken for an empty archive" {
  var archive = Archive.open("app")
  archive.add_and_save("one\n")
  io.save("app/text", "o")
  expect archive.text() fails io.Error { reason: :changed, .. }
  expect archive.add_and_save("two\n") fails io.Error { reason: :changed, .. }
  io.save("app/checkpoint", "")
  expect Archive.open("app") fails io.Error { reason: :invalid, .. }
}

test "a checkpoint that has read more than it archived is refused" {
  _ = Archive.open("app")
  io.save("app/checkpoint", bytes.encode(Checkpoint { size: 7, place: place_at(8) }))
  expect Archive.open("app") fails io.Error { reason: :invalid, .. }
}

test "a checkpoint is accepted just if all that it has read can be read back" {
  _ = Archive.open("app")
  (size, offset, hole) = (each(0..4), each(0..4), each(0..4))
  place = Place { ..place_at(offset), hole }
  io.save("app/checkpoint", bytes.encode(Checkpoint { size, place }))
  opened = Archive.open("app").place() catch io.Error { reason: :invalid, .. } { none }
  expect (opened == place) == (hole <= offset <= hole + size)
}

test "a checkpoint is accepted just if its gaps are in order and within its text" {
  _ = Archive.open("app")
  (first, second) = (each(0..4), each(0..4))
  io.save("app/checkpoint", bytes.encode(Checkpoint { size: 2, gaps: [first, second] }))
  size = some(Archive.open("app").size()) catch io.Error { reason: :invalid, .. } { none }
  expect (size == 2) == (first <= second <= 2)
}

fn open_from_hex(hex: Str) -> Archive {
  _ = Archive.open("app")
  io.save("app/checkpoint", codec.from_hex(hex) else panic("it's hex"))
  Archive.open("app")
}

fn seen_file() -> SeenFile {
  SeenFile { id: FileId { inode: 9, created: 90 }, modified: FileTime.from_seconds(6) }
}

// The bytes in these two tests were written by the last version that saved a CheckpointV1.
test "every part of an older version's checkpoint is read" {
  archive = open_from_hex(
    "849e2225862afafcfa4104a102d85d77de820507564509185a620600870507564502c742db77de8d"
      + "e565fb07184606a10405075645f9ac02c70818505820010101010101010101010101010101010101"
      + "01010101010101010101010101010362050002010a"
  )

  place = Place {
    file_id: FileId { inode: 7, created: 70 },
    offset: 6,
    modified: FileTime.from_seconds(5),
    finished: [Mark { file_id: FileId { inode: 8, created: 80 }, offset: 3, digest: [1; 32] }],
    may_be_copy: true,
    hole: 2,
  }

  expect archive.checkpoint
    == Checkpoint { size: 10, place, gaps: [4], unread_files: [seen_file()] }
}

test "in an older version's checkpoint, an empty first file is only one of the unread files" {
  archive = open_from_hex(
    "849e2225862afafcfa40a102d85d77de820507564509185a620600870507564502c742db77de8de5"
      + "65fb09e00060620500000000"
  )

  expect archive.place() == Place { modified: FileTime.from_seconds(5) }
  expect archive.unread_files() == [seen_file()]
}

// Leaves the checkpoint of a version that didn't yet note unread files or creation times.
pub fn save_empty_log_as_older_version(folder: Path, log: io.Stat) {
  place = PlaceV1 { inode: log.inode, offset: 0, modified: log.modified }
  io.save("{folder}/checkpoint", bytes.encode(CheckpointV1 { place }))
}
