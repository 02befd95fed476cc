// The main loop. Each round gives every log a turn of bounded size, so a long rebuild holds up
// neither the other logs nor the collection of new lines.
import glob
import io
import tasks
import ./archive { Archive }
import ./folders { Folders, Paths }
import ./follower { FileShortage, Follower }
import ./log_names { LogNames, is_compressed }
import ./masked_copy { MaskedCopy }
import ./trouble { Trouble }
import ./wakeups { Wakeups }
import ./watched_list { ListOptions, WatchedList }

type FollowedLog {
  archive: Archive,
  follower: Follower,
  masked: MaskedCopy,
  reading: Trouble = Trouble.new(),
  writing: Trouble = Trouble.new(),
}

type Runner {
  paths: Paths,
  names: LogNames,
  folders: Folders,
  list: WatchedList,
  logs: Map<Text, FollowedLog> = Map(),
  listing: Trouble = Trouble.new(),
  pause: Trouble = Trouble.new(),
  remembering: Trouble = Trouble.new(),
}
  // Every copy is being masked by the latest rules, unless it's a draft that's finishing a long
  // line.
  claim if @list.rules is some(rules) {
    every _, log in @logs { log.masked.goes_with(rules) }
  }

fn Runner.new(paths: Paths, pattern: glob.Pattern, options: ListOptions) -> Runner {
  opened = Folders.open(paths)
  list = WatchedList.open(paths.list, paths.remembered(), opened.key, options)
  var runner = Runner { paths, names: LogNames.new(pattern), folders: opened, list }
  saved = io.list_names(paths.archives())
  for name in saved {
    if runner.names.admits_saved(name) { runner.follow(name, saved) }
  }

  runner
}

pub fn run(paths: Paths, pattern: glob.Pattern, options: ListOptions) {
  var runner = Runner.new(paths, pattern, options)
  _ = runner.collect()  // This finds the logs that are new.
  runner.warn_of_stray_copies()

  changes = Wakeups.new()
  while tasks.yield_now() {
    changes.watch(paths.logs)
    changes.watch(paths.list)
    if not runner.round() { changes.wait() }
  }
}

// These aren't withdrawn, since one can't be rebuilt and may be all that's left of its log.
fn Runner.warn_of_stray_copies(self) {
  for name in @folders.copies.list_names() {
    if name != masked_copy.drafts and not @names.accounts_for(name) {
      Log.line("{name}: it's in --copies but not in --state, so new entries won't reach it")
    }
  }
}

fn Runner.follow(edit self, name: Str, known: [Text]) {
  proved require not is_compressed(name)

  archive = Archive.open("{@paths.archives()}/{name}")
  follower = Follower.new(name, known, archive)
  @logs[name] = FollowedLog { archive, follower, masked: MaskedCopy.new(name) }
  @names.note_followed(name)
}

// Returns true if there's more to do right away.
fn Runner.round(edit self) -> Bool {
  // Nothing is added to a copy unless the list has just been read and found valid.
  claim before MaskedCopy.write(_, _, _, _) { last WatchedList.refresh returned _ }

  // Nor is an entry used on a copy until it's been saved for the next run.
  claim before MaskedCopy.write(_, _, _, _) { last WatchedList.remember returned _ }
  claim before WatchedList.refresh(_) { not WatchedList.remember called }

  // The list is read after the logs. So if an entry is saved before a line is logged, that line
  // never shows it, even for a moment.
  claim before Follower.collect(_, _, _, _) { not WatchedList.refresh called }

  // A pause doesn't stop a review: once there are entries, each round checks every copy.
  claim if @list.rules is not none { MaskedCopy.check.calls.size == @logs.size }

  @names.withdraw_left_out(@folders.copies)
  more_to_collect = @collect()
  is_list_valid = @refresh_list()
  is_remembered = @remember_entries()
  more_to_copy = @update_copies(is_paused: not (is_list_valid and is_remembered))
  more_to_collect or more_to_copy
}

fn Runner.refresh_list(edit self) -> Bool {
  has_changed = @list.refresh() catch e {
    @pause.report("output is paused until the masking list is valid: {e}")
    return false
  }

  @pause.clear("the masking list is valid, so output resumes")
  if has_changed {
    for _, edit log in @logs { log.masked.begin_review() }
  }

  true
}

fn Runner.remember_entries(edit self) -> Bool {
  @list.remember() catch e {
    @remembering.report("output is paused until the entries can be saved: {e}")
    return false
  }

  @remembering.clear("the entries are saved")
  true
}

// Returns the folder of logs, and the names in it.
fn Runner.follow_new_logs(edit self) -> (io.Folder, List<Text>) {
  folder = io.Folder.open_to_read(@paths.logs)
  names = folder.list_names()
  for name in @names.candidates_among(names) {
    stat = folder.stat(name) else continue
    if @names.admits_new(name, stat) { @follow(name, @logs.keys()) }
  }

  (folder, names)
}

fn Runner.collect(edit self) -> Bool {
  (folder, names) = @follow_new_logs() catch e {
    @listing.report("can't look for logs: {e}")
    return false
  }

  @listing.clear("looking for logs again")
  var has_more = false, shortage = FileShortage.new()
  for name, edit log in @logs {
    {
      if log.follower.collect(folder, names, edit log.archive) { has_more = true }
      log.archive.save()
      log.reading.clear("{name}: following it again")
    } catch e {
      log.reading.report("{name}: can't follow it: {e}")
      shortage.note_failure(e, edit log.follower)
    }
  }

  for _, edit log in @logs { shortage.make_room(edit log.follower) }
  has_more
}

// A pause doesn't stop a copy from being withdrawn for an entry that the list had before it broke.
fn Runner.update_copies(edit self, is_paused: Bool) -> Bool {
  some(rules) = @list.rules else return false
  var has_more = false
  for name, edit log in @logs {
    {
      if log.masked.check(@folders.copies, log.archive, rules) { has_more = true }
      if not is_paused and log.masked.write(@folders.copies, log.archive, rules) { has_more = true }
      log.writing.clear("{name}: updating its copy again")
    } catch e {
      log.writing.report("{name}: can't update its copy: {e}")
    }
  }

  has_more
}
