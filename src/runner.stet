// The main loop. Each round gives every log a turn of bounded size, so a long rebuild holds up
// neither the other logs nor the collection of new lines.
import glob
import io
import tasks
import ./archive { Archive }
import ./folders { Folders, Paths }
import ./follower { Follower }
import ./masked_copy { MaskedCopy }
import ./trouble { Trouble }
import ./wakeups { Wakeups }
import ./watched_list { WatchedList }

type FollowedLog {
  archive: Archive,
  follower: Follower,
  masked: MaskedCopy,
  reading: Trouble = Trouble.new(),
  writing: Trouble = Trouble.new(),
}

type Runner {
  paths: Paths,
  pattern: glob.Pattern,
  folders: Folders,
  list: WatchedList,
  logs: Map<Text, FollowedLog> = Map(),
  // The names that were reported as unfit to follow.
  left_out: Set<Text> = Set(),
  // Those of them that an older version followed, until their copies have been withdrawn.
  to_withdraw: Map<Text, Trouble> = Map(),
  // The names that match, and that were taken for rotated files. Those stay so for the whole run.
  rotated: Set<Text> = Set(),
  listing: Trouble = Trouble.new(),
  pause: Trouble = Trouble.new(),
  remembering: Trouble = Trouble.new(),
}
  // Every copy is being masked by the latest rules, unless it's a draft that's finishing a long
  // line.
  claim if @list.rules is some(rules) {
    every _, log in @logs { log.masked.goes_with(rules) }
  }

fn Runner.new(
  paths: Paths,
  pattern: glob.Pattern,
  forgets_removed: Bool,
  shows_last_four: Bool,
) -> Runner {
  opened = Folders.open(paths)
  list =
    WatchedList.open(paths.list, paths.remembered(), opened.key, forgets_removed, shows_last_four)
  var runner = Runner { paths, pattern, folders: opened, list }

  // A log that's gone still has a copy to look after.
  known = io.list_names(paths.archives())
  for name in known {
    if is_compressed(name) {
      runner.leave_out(name, compressed)
      runner.to_withdraw[name] = Trouble.new()
    } else {
      runner.follow(name, known)
    }
  }

  runner
}

pub fn run(paths: Paths, pattern: glob.Pattern, forgets_removed: Bool, shows_last_four: Bool) {
  var runner = Runner.new(paths, pattern, forgets_removed, shows_last_four)
  _ = runner.collect()  // This finds the logs that are new.
  runner.warn_of_stray_copies()

  changes = Wakeups.new()
  while tasks.yield_now() {
    changes.watch(paths.logs)
    changes.watch(paths.list)
    if not runner.round() { changes.wait() }
  }
}

// These aren't withdrawn, since one can't be rebuilt and may be all that's left of its log.
fn Runner.warn_of_stray_copies(self) {
  for name in @folders.copies.list_names() {
    if name != masked_copy.drafts and not @logs.has(name) and not @to_withdraw.has(name) {
      Log.line("{name}: it's in --copies but not in --state, so new entries won't reach it")
    }
  }
}

fn Runner.follow(edit self, name: Str, known: [Text]) {
  proved require not is_compressed(name)

  archive = Archive.open("{@paths.archives()}/{name}")
  follower = Follower.new(name, known, archive)
  @logs[name] = FollowedLog { archive, follower, masked: MaskedCopy.new(name) }
}

fn Runner.leave_out(edit self, name: Str, reason: LogLine) {
  if not @left_out.has(name) { Log.line("{name}: it's left out, since {reason}") }
  @left_out.add(name)
}

// Returns true if there's more to do right away.
fn Runner.round(edit self) -> Bool {
  // Nothing is added to a copy unless the list has just been read and found valid.
  claim before MaskedCopy.write(_, _, _, _) { last WatchedList.refresh returned _ }

  // Nor is an entry used on a copy until it's been saved for the next run.
  claim before MaskedCopy.write(_, _, _, _) { last WatchedList.remember returned _ }
  claim before WatchedList.refresh(_) { not WatchedList.remember called }

  // The list is read after the logs. So if an entry is saved before a line is logged, that line
  // never shows it, even for a moment.
  claim before Follower.collect(_, _, _, _) { not WatchedList.refresh called }

  // A pause doesn't stop a review: once there are entries, each round checks every copy.
  claim if @list.rules is not none { MaskedCopy.check.calls.size == @logs.size }

  @withdraw_left_out()
  more_to_collect = @collect()
  is_list_valid = @refresh_list()
  is_remembered = @remember_entries()
  more_to_copy = @update_copies(is_paused: not (is_list_valid and is_remembered))
  more_to_collect or more_to_copy
}

fn Runner.withdraw_left_out(edit self) {
  for name in @to_withdraw.keys() {
    masked_copy.withdraw(@folders.copies, name, "won't come back") catch e {
      if edit @to_withdraw.get(name) is some(trouble) {
        trouble.report("{name}: can't withdraw its copy: {e}")
      }

      continue
    }

    _ = @to_withdraw.swap_remove(name)
  }
}

fn Runner.refresh_list(edit self) -> Bool {
  has_changed = @list.refresh() catch e {
    @pause.report("output is paused until the masking list is valid: {e}")
    return false
  }

  @pause.clear("the masking list is valid, so output resumes")
  if has_changed {
    for _, edit log in @logs { log.masked.begin_review() }
  }

  true
}

fn Runner.remember_entries(edit self) -> Bool {
  @list.remember() catch e {
    @remembering.report("output is paused until the entries can be saved: {e}")
    return false
  }

  @remembering.clear("the entries are saved")
  true
}

// A compressed file would pass through the masker with its secrets intact.
const compressed_endings: List<Text> = [
  ".gz", ".bz2", ".xz", ".zst", ".lz4", ".zip", ".z", ".tgz", ".taz", ".tbz", ".tbz2", ".txz",
  ".tzst", ".lzma", ".lz", ".lzo", ".br", ".7z", ".rar",
]

const compressed: LogLine = "it's compressed"

fn is_compressed(name: Str) -> Bool {
  compressed_endings.any(ending => name.bytes.last_items(ending.size).equals_no_case_ascii(ending))
}

fn refusal(name: Str, stat: io.Stat) -> LogLine? {
  if stat.kind is not :file { return "it isn't a regular file" }
  if is_compressed(name) { return compressed }
  none
}

// Returns the folder of logs, and the names in it.
fn Runner.follow_new_logs(edit self) -> (io.Folder, List<Text>) {
  folder = io.Folder.open_to_read(@paths.logs)
  names = folder.list_names()
  unknown = names.filter(name => {
    not (@logs.has(name) or @rotated.has(name) or name.starts_with(".")) and @pattern.matches(name)
  })

  // A log's name is shorter than those of its rotated files, and it has to be followed first.
  for name in unknown.sorted_by(name => name.size) {
    stat = folder.stat(name) else continue
    if refusal(name, stat) is some(reason) {
      @leave_out(name, reason)
    } else if @logs.any((_, log) => log.follower.naming.is_numbered_inside(name)) {
      Log.line("{name}: it's taken for a rotated file, so it gets no copy of its own")
      @rotated.add(name)
    } else {
      @follow(name, @logs.keys())
    }
  }

  (folder, names)
}

fn Runner.collect(edit self) -> Bool {
  (folder, names) = @follow_new_logs() catch e {
    @listing.report("can't look for logs: {e}")
    return false
  }

  @listing.clear("looking for logs again")
  var has_more = false, is_short_of_files = false
  for name, edit log in @logs {
    {
      if log.follower.collect(folder, names, edit log.archive) { has_more = true }
      log.archive.save()
      log.reading.clear("{name}: following it again")
    } catch e {
      log.reading.report("{name}: can't follow it: {e}")
      if e.reason is :too_many {
        log.follower.close_left_files()
        is_short_of_files = true
      }
    }
  }

  if is_short_of_files {
    for _, edit log in @logs { log.follower.stop_keeping_unread_files() }
  }

  has_more
}

// A pause doesn't stop a copy from being withdrawn for an entry that the list had before it broke.
fn Runner.update_copies(edit self, is_paused: Bool) -> Bool {
  some(rules) = @list.rules else return false
  var has_more = false
  for name, edit log in @logs {
    {
      if log.masked.check(@folders.copies, log.archive, rules) { has_more = true }
      if not is_paused and log.masked.write(@folders.copies, log.archive, rules) { has_more = true }
      log.writing.clear("{name}: updating its copy again")
    } catch e {
      log.writing.report("{name}: can't update its copy: {e}")
    }
  }

  has_more
}
