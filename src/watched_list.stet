// The masking list as it changes on disk.
import file_details
import io
import ./masker { Rules }
import ./masking_list { Entry }
import ./stand_ins

pub type WatchedList {
  path: Path,
  key: stand_ins.Key,
  // What the file held when it was last valid.
  contents: List<u8>? = none,
  // Every entry that it has had during this run. A list that's read in the middle of a save can
  // look valid with entries missing, and forgetting those would unmask them in all the old output.
  entries: Set<Entry> = Set(),
  // This is none until the list has been valid once.
  pub readonly rules: Rules? = none,
}
  // Every entry of the last valid list is among the entries, and the rules are made from those.
  claim if @contents is some(contents) {
    masking_list.parse(contents) returns listed and @entries.has_all(listed)
  }
  claim if @rules is some(rules) {
    identical(rules, Rules.new(@entries, @key))
  } else {
    @entries.is_empty()
  }

pub fn WatchedList.new(path: Path, key: stand_ins.Key) -> WatchedList { WatchedList { path, key } }

// Reads the list again, and returns true if the rules have changed. It fails if the list is
// unreadable or invalid.
pub fn WatchedList.refresh(edit self) -> Bool {
  // Whatever the file holds, no entry is forgotten.
  claim every entry in old @entries { @entries.has(entry) }

  // It only succeeds if what it has just read is the last valid list.
  claim if succeeds { last io.File.read_all returned read and @contents == read }

  // The caller is told of every new entry, and otherwise the rules stay as they were.
  claim if succeeds { result == not (old @entries).has_all(@entries) }
  claim if fails or not result { identical(@rules, old @rules) }

  // The file's size and time aren't trusted to show a change, since an edit can keep both.
  contents = file_details.open_regular_file(@path).read_all()
  if contents == @contents { return false }
  listed = masking_list.parse(contents)
  @contents = contents

  has_gained = not @entries.has_all(listed)
  if has_gained {
    @entries.add_all(listed)
    @rules = Rules.new(@entries, @key)
    Log.line("entries being masked: {@entries.size}")
  }

  if listed.size < @entries.size {
    Log.line("entries that were removed from the list stay masked until logmask is restarted")
  }

  has_gained
}
