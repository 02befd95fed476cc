// Finds a log's rotated files, such as app.log.1, app.1.log and app.log-20270108, and their order.
import io
import system { FileTime }

const suffix_start = ascii_set(".-_")
const suffix_bytes = ascii_set("0123456789.-_T:")

// Files are in order of their last writes. Those can tie, since the disk's clock is coarse, and
// then app.log.2 is older than app.log.1, and an earlier date is older than a later one.
pub data Age { modified: FileTime, negated_number: Int, suffix: Text }

pub Age is Ordered

pub data Rotated { name: Text, inode: Int, age: Age }

// Says which names are those of one log's rotated files.
pub type Naming {
  // The log's name, as app and .log.
  stem: Text,
  ending: Text,
  // The logs whose own names would otherwise count, as worker.1.log's would for worker.log.
  lookalikes: List<Text> = [],
}

// `logs` are the ones that are already followed. No lookalike can be added after this log is.
pub fn Naming.new(log: Str, logs: [Text] = []) -> Naming {
  dot = log.find_last('.') else log.size
  naming = Naming { stem: log[..dot], ending: log[dot..] }
  Naming { ..naming, lookalikes: logs.filter(other => naming.is_numbered_inside(other)) }
}

pub fn Naming.log(self) -> Text { @stem + @ending }

fn number_or_date(suffix: Str) -> Str? {
  if not suffix_start.has(try suffix.get(0)) or not suffix[suffix.size - 1].is_digit() {
    return none
  }

  if suffix.bytes.all(byte => suffix_bytes.has(byte)) { suffix } else { none }
}

fn Naming.suffix_after_ending(self, name: Str) -> Str? {
  rest = try name.strip_prefix(@stem)
  number_or_date(try rest.strip_prefix(@ending))
}

fn Naming.suffix_before_ending(self, name: Str) -> Str? {
  if @ending.is_empty() { return none }
  rest = try name.strip_prefix(@stem)
  number_or_date(try rest.strip_suffix(@ending))
}

// Returns true if this is the log's name with a number or a date just before its ending.
pub fn Naming.is_numbered_inside(self, name: Str) -> Bool {
  @suffix_before_ending(name) is not none
}

// Returns a rotated file's number or date, or none if the name isn't that of one.
pub fn Naming.suffix_of(self, name: Str) -> Str? {
  suffix = try (@suffix_after_ending(name) else @suffix_before_ending(name))
  is_anothers = @lookalikes.any(log => name == log or Naming.new(log).is_numbered_inside(name))
  if is_anothers { none } else { suffix }
}

// Returns none unless the entry is a rotated file of this log that has some text in it. A
// compressed file doesn't count.
fn rotated_file(naming: Naming, entry: io.Entry) -> Rotated? {
  suffix = try naming.suffix_of(entry.name)
  if entry.stat.kind != :file or entry.stat.size == 0 { return none }

  // Six digits or more are a date.
  number = if suffix.size <= 6 { suffix[1..].parse_digits(10) else 0 } else { 0 }
  age = Age { modified: entry.stat.modified, negated_number: -number, suffix }
  Rotated { name: entry.name, inode: entry.stat.inode, age }
}

// Returns the log's rotated files, oldest first.
pub fn rotated_files(naming: Naming, listing: [io.Entry]) -> List<Rotated> {
  listing.filter_map(entry => rotated_file(naming, entry)).sorted_by(file => file.age)
}

// Returns the files that came after the one being read, if any is. `modified` is the time of a
// write that came before them all, which its own last write may not have.
pub fn files_after(files: [Rotated], current_inode: Int?, modified: FileTime) -> List<Rotated> {
  current = files.first_where(file => file.inode == current_inode)
    else return files.filter(file => file.age.modified > modified)

  age = Age { ..current.age, modified }
  files.filter(file => file.inode != current.inode and file.age > age)
}
