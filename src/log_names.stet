// Decides which names are logs. It says why any other that matches gets no copy, once in each run.
import glob
import io
import ./masked_copy
import ./rotation { Naming }
import ./trouble { Trouble }

// A compressed file would pass through the masker with its secrets intact.
const compressed_endings: List<Text> = [
  ".gz", ".bz2", ".xz", ".zst", ".lz4", ".zip", ".z", ".tgz", ".taz", ".tbz", ".tbz2", ".txz",
  ".tzst", ".lzma", ".lz", ".lzo", ".br", ".7z", ".rar",
]

pub fn is_compressed(name: Str) -> Bool {
  compressed_endings.any(ending => name.bytes.last_items(ending.size).equals_no_case_ascii(ending))
}

pub type LogNames {
  pub readonly pattern: glob.Pattern,
  followed: Map<Text, Naming> = Map(),
  // The names that were taken for rotated files. They stay so for the whole run.
  rotated: Set<Text> = Set(),
  // The names that were reported as unfit. They're judged again, since a log may take a link's
  // name.
  left_out: Set<Text> = Set(),
  // The compressed names that an older version followed, until their copies have been withdrawn.
  to_withdraw: Map<Text, Trouble> = Map(),
}

pub fn LogNames.new(take pattern: glob.Pattern) -> LogNames { LogNames { pattern } }

// Judges a name that's in the state. It stays a log even if it's gone or no longer matches, since
// it has a copy to look after.
pub fn LogNames.admits_saved(edit self, name: Str) -> Bool {
  claim if result { not is_compressed(name) }

  if not is_compressed(name) { return true }
  @leave_out(name, :compressed)
  @to_withdraw[name] = Trouble.new()
  false
}

// Returns the names that may be new logs, in the order to judge them. A log's name is shorter than
// those of its rotated files, and it has to be followed first.
pub fn LogNames.candidates_among(self, names: [Text]) -> List<Text> {
  unknown = names.filter(name => {
    not (@followed.has(name) or @rotated.has(name) or name.starts_with("."))
      and @pattern.matches(name)
  })

  unknown.sorted_by(name => name.size)
}

// Judges one of the candidates.
pub fn LogNames.admits_new(edit self, name: Str, stat: io.Stat) -> Bool {
  claim if result { not is_compressed(name) }

  if stat.kind is not :file {
    @leave_out(name, :not_a_file)
  } else if is_compressed(name) {
    @leave_out(name, :compressed)
  } else if @followed.any((_, naming) => naming.is_numbered_inside(name)) {
    Log.line("{name}: it's taken for a rotated file, so it gets no copy of its own")
    @rotated.add(name)
  } else {
    return true
  }

  false
}

// Call this once a name that was admitted is being followed. Until then it's still a candidate.
pub fn LogNames.note_followed(edit self, name: Str) { @followed[name] = Naming.new(name) }

table Unfit  | reason: LogLine {
  not_a_file | "it isn't a regular file"
  compressed | "it's compressed"
}

fn LogNames.leave_out(edit self, name: Str, unfit: Unfit) {
  if not @left_out.has(name) { Log.line("{name}: it's left out, since {unfit.reason}") }
  @left_out.add(name)
}

// Returns true if a copy with this name will be kept up to date, or else withdrawn.
pub fn LogNames.accounts_for(self, name: Str) -> Bool {
  @followed.has(name) or @to_withdraw.has(name)
}

// Withdraws the copies that an older version made of compressed files.
pub fn LogNames.withdraw_left_out(edit self, copies: io.Folder) {
  for name in @to_withdraw.keys() {
    masked_copy.withdraw(copies, name, "won't come back") catch e {
      if edit @to_withdraw.get(name) is some(trouble) {
        trouble.report("{name}: can't withdraw its copy: {e}")
      }

      continue
    }

    _ = @to_withdraw.swap_remove(name)
  }
}
