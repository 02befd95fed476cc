// Makes a listing from names and the seconds of their last writes. Inodes count from 0.
fn listing_of(files: [(Str, Int)]) -> List<io.Entry> {
  List.filled_by(files.size, inode => {
    (name, seconds) = files[inode]
    modified = FileTime.from_seconds(seconds)
    io.Entry { name, stat: io.Stat { kind: :file, size: 1, modified, device: 1, inode } }
  })
}

fn names(files: [Rotated]) -> Text { files.map(file => file.name).join(" ") }

test "only numbered and dated names are rotated files" {
  listing = listing_of([
    ("a", 1),
    ("a.1", 2),
    ("a.2.gz", 3),
    ("a-20270108", 4),
    ("a1", 5),
    ("a.", 6),
    ("b.1", 7),
  ])
  expect names(rotated_files(Naming.new("a"), listing)) == "a.1 a-20270108"
}

test "a number or a date counts before a name's last ending just as it does after it" {
  suffix = each(".1", "_10", "-2027-01-08T10:00.0", "", "1", ".", ".1.", ".old", ".v1")
  (stem, ending) = each(("app", ".log"), ("my.app", ".out"))
  naming = Naming.new(stem + ending)
  expect naming.suffix_of(stem + suffix + ending) == naming.suffix_of(stem + ending + suffix)
  expect naming.suffix_of("{stem}{suffix}{ending}.gz") is none
  expect naming.suffix_of("{stem}{suffix}.txt") is none
}

test "a name with no ending only has rotated files like app.log.1" {
  naming = Naming.new("messages", ["messages.1"])
  expect naming.suffix_of("messages.1") == ".1" and not naming.is_numbered_inside("messages.1")
}

test "files are ordered by their last writes, and then by their names" {
  expect names(rotated_files(Naming.new("a"), listing_of([("a.2", 2), ("a.1", 1)]))) == "a.1 a.2"
  expect names(rotated_files(Naming.new("a"), listing_of([("a.1", 1), ("a.10", 1), ("a.2", 1)])))
    == "a.10 a.2 a.1"
  expect names(rotated_files(Naming.new("a"), listing_of([("a-20270109", 1), ("a-20270108", 1)])))
    == "a-20270108 a-20270109"
}

test "the files after the current one leave out those that were read before it" {
  files =
    rotated_files(Naming.new("a"), listing_of([("a.1", 9), ("a.2", 5), ("a.3", 5), ("a.4", 5)]))
  expect names(files_after(files, 2, FileTime.from_seconds(5))) == "a.2 a.1"
  expect names(files_after(files, none, FileTime.from_seconds(5))) == "a.1"

  // a.3 had a late write, which was read before a.2 was begun.
  late = rotated_files(Naming.new("a"), listing_of([("a.1", 9), ("a.2", 5), ("a.3", 6)]))
  expect names(files_after(late, 1, FileTime.from_seconds(6))) == "a.1"
}
