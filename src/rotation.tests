// Makes a listing from names and the seconds of their last writes. Inodes count from 0.
fn listing_of(files: [(Str, Int)]) -> List<io.Entry> {
  List.filled_by(files.size, inode => {
    (name, seconds) = files[inode]
    modified = FileTime.from_seconds(seconds)
    io.Entry { name, stat: io.Stat { kind: :file, size: 1, modified, device: 1, inode } }
  })
}

fn names(files: [Rotated]) -> Text { files.map(file => file.name).join(" ") }

test "only numbered and dated names are rotated files" {
  listing = listing_of([
    ("a", 1),
    ("a.1", 2),
    ("a.2.gz", 3),
    ("a-20270108", 4),
    ("a1", 5),
    ("a.", 6),
    ("b.1", 7),
  ])
  expect names(rotated_files("a", listing)) == "a.1 a-20270108"
}

test "files are ordered by their last writes, and then by their names" {
  expect names(rotated_files("a", listing_of([("a.2", 2), ("a.1", 1)]))) == "a.1 a.2"
  expect names(rotated_files("a", listing_of([("a.1", 1), ("a.10", 1), ("a.2", 1)])))
    == "a.10 a.2 a.1"
  expect names(rotated_files("a", listing_of([("a-20270109", 1), ("a-20270108", 1)])))
    == "a-20270108 a-20270109"
}

test "the files after the current one leave out those that were read before it" {
  files = rotated_files("a", listing_of([("a.1", 9), ("a.2", 5), ("a.3", 5), ("a.4", 5)]))
  expect names(files_after(files, 2, FileTime.from_seconds(5))) == "a.2 a.1"
  expect names(files_after(files, none, FileTime.from_seconds(5))) == "a.1"

  // a.3 had a late write, which was read before a.2 was begun.
  late = rotated_files("a", listing_of([("a.1", 9), ("a.2", 5), ("a.3", 6)]))
  expect names(files_after(late, 1, FileTime.from_seconds(6))) == "a.1"
}
