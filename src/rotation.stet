// Works out the order of a log's rotated files, such as app.log.1 and app.log-20270108.
import io
import system { FileTime }

const suffix_start = ascii_set(".-_")
const suffix_bytes = ascii_set("0123456789.-_T:")

// Files are in order of their last writes. Those can tie, since the disk's clock is coarse, and
// then app.log.2 is older than app.log.1, and an earlier date is older than a later one.
pub data Age { modified: FileTime, negated_number: Int, suffix: Text }

pub Age is Ordered

pub data Rotated { name: Text, inode: Int, age: Age }

// Returns none unless the entry is a rotated file of this log that has some text in it. A
// compressed file doesn't count.
fn rotated_file(log: Str, entry: io.Entry) -> Rotated? {
  suffix = try entry.name.strip_prefix(log)
  if entry.stat.kind != :file or entry.stat.size == 0 { return none }
  if not suffix_start.has(try suffix.get(0)) or not suffix[suffix.size - 1].is_digit() {
    return none
  }

  if not suffix.bytes.all(byte => suffix_bytes.has(byte)) { return none }

  // Six digits or more are a date.
  number = if suffix.size <= 6 { suffix[1..].parse_digits(10) else 0 } else { 0 }
  age = Age { modified: entry.stat.modified, negated_number: -number, suffix }
  Rotated { name: entry.name, inode: entry.stat.inode, age }
}

// Returns the log's rotated files, oldest first.
pub fn rotated_files(log: Str, listing: [io.Entry]) -> List<Rotated> {
  listing.filter_map(entry => rotated_file(log, entry)).sorted_by(file => file.age)
}

// Returns the files that came after the one being read, if any is. `modified` is the time of a
// write that came before them all, which its own last write may not have.
pub fn files_after(files: [Rotated], current_inode: Int?, modified: FileTime) -> List<Rotated> {
  current = files.first_where(file => file.inode == current_inode)
    else return files.filter(file => file.age.modified > modified)

  age = Age { ..current.age, modified }
  files.filter(file => file.inode != current.inode and file.age > age)
}
