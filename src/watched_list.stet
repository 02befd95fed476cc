// The masking list as it changes on disk.
import file_details
import ./masker { Rules }
import ./masking_list { Entry }
import ./stand_ins

pub type WatchedList {
  path: Path,
  key: stand_ins.Key,
  // What the file held when it was last valid.
  contents: List<u8>? = none,
  // Every entry that it has had during this run. A list that's read in the middle of a save can
  // look valid with entries missing, and forgetting those would unmask them in all the old output.
  entries: Set<Entry> = Set(),
  // This is none until the list has been valid once.
  pub readonly rules: Rules? = none,
}

pub fn WatchedList.new(path: Path, key: stand_ins.Key) -> WatchedList { WatchedList { path, key } }

// Reads the list again, and returns true if the rules have changed. It fails if the list is
// unreadable or invalid.
pub fn WatchedList.refresh(edit self) -> Bool {
  // Whatever the file holds, no entry is forgotten.
  claim every entry in old @entries { @entries.has(entry) }

  // The file's size and time aren't trusted to show a change, since an edit can keep both.
  contents = file_details.open_regular_file(@path).read_all()
  if contents == @contents { return false }
  listed = masking_list.parse(contents)
  @contents = contents

  has_gained = not @entries.has_all(listed)
  @entries.add_all(listed)
  if has_gained {
    @rules = Rules.new(@entries, @key)
    Log.line("entries being masked: {@entries.size}")
  }

  if listed.size < @entries.size {
    Log.line("entries that were removed from the list stay masked until logmask is restarted")
  }

  has_gained
}
