// The masking list as it changes on disk.
import file_details
import io
import ./masker { Rules }
import ./masking_list { Entry }
import ./remembered
import ./stand_ins

// How the command line asks for the list to be used.
pub data ListOptions {
  // The entries that this run's first valid list lacks are dropped.
  forgets_removed: Bool = false,
  shows_last_four: Bool = false,
}

pub type WatchedList {
  path: Path,
  remembered_at: Path,
  key: stand_ins.Key,
  // What the file held when it was last valid.
  contents: List<u8>? = none,
  // Every entry that it has had, in any run. A list that's read in the middle of a save can look
  // valid with entries missing, and forgetting those would unmask them in all the old output.
  entries: Set<Entry>,
  // The next run would begin with these same entries.
  pub readonly is_remembered: Bool = true,
  options: ListOptions,
  // This is none until there's an entry.
  pub readonly rules: Rules?,
}
  // Every entry of the last valid list is among the entries, and the rules are made from those.
  claim if @contents is some(contents) {
    masking_list.parse(contents) returns listed and @entries.has_all(listed)
  }
  claim if @rules is some(rules) {
    identical(rules, Rules.new(@entries, @key, @options.shows_last_four))
  } else {
    @entries.is_empty()
  }

pub fn WatchedList.open(
  path: Path,
  remembered_at: Path,
  key: stand_ins.Key,
  options: ListOptions,
) -> WatchedList {
  claim if succeeds {
    last remembered.load returned loaded and identical(result.entries, loaded)
  }

  entries = remembered.load(remembered_at)
  rules = if entries.is_empty() {
    none
  } else {
    some(Rules.new(entries, key, options.shows_last_four))
  }

  WatchedList { path, remembered_at, key, entries, options, rules }
}

// Reads the list again, and returns true if the rules have changed. It fails if the list is
// unreadable or invalid.
pub fn WatchedList.refresh(edit self) -> Bool {
  // Whatever the file holds, no entry is forgotten, except once and on request.
  claim if not (old @options.forgets_removed and old @contents is none) {
    every entry in old @entries { @entries.has(entry) }
  }

  // It only succeeds if what it has just read is the last valid list.
  claim if succeeds { last io.File.read_all returned read and @contents == read }

  // The caller is told of every change to the entries, and otherwise the rules stay as they were.
  claim if succeeds { result == (@entries != old @entries) }
  claim if fails or not result { identical(@rules, old @rules) }
  claim if @is_remembered { old @is_remembered and identical(@entries, old @entries) }

  // The file's size and time aren't trusted to show a change, since an edit can keep both.
  contents = file_details.open_regular_file(@path).read_all()
  if contents == @contents { return false }
  listed = masking_list.parse(contents)
  is_first = @contents is none
  @contents = contents

  removed = @entries.count(entry => not listed.has(entry))
  forgets = is_first and @options.forgets_removed
  entries = if forgets { listed } else { @entries.union(listed) }
  has_changed = entries != @entries
  if has_changed {
    @entries = entries
    @rules = Rules.new(@entries, @key, @options.shows_last_four)
    @is_remembered = false
  }

  if has_changed or is_first { Log.line("entries being masked: {@entries.size}") }
  if forgets {
    Log.line("{removed_entries_are(removed)} dropped")
  } else if removed > 0 {
    Log.line("{removed_entries_are(removed)} kept, and masked until a start with --forget-removed")
  }

  has_changed
}

fn removed_entries_are(count: Int) -> LogLine {
  if count == 1 { "1 removed entry is" } else { "{count} removed entries are" }
}

// Call this before the rules are used on a copy.
pub fn WatchedList.remember(edit self) {
  claim if succeeds { @is_remembered }
  claim if @is_remembered { old @is_remembered or remembered.save returned _ }
  claim before remembered.save(_, entries) { identical(entries, old @entries) }

  if @is_remembered { return }
  remembered.save(@remembered_at, @entries)
  @is_remembered = true
}
