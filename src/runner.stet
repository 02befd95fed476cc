// The main loop. Each round gives every log a turn of bounded size, so a long rebuild holds up
// neither the other logs nor the collection of new lines.
import glob
import io
import tasks
import ./archive { Archive }
import ./folders { Folders, Paths }
import ./follower { Follower }
import ./masked_copy { MaskedCopy }
import ./masker { Rules }
import ./masking_list
import ./trouble { Trouble }

const poll_interval = 500ms

type FollowedLog {
  archive: Archive,
  follower: Follower,
  masked: MaskedCopy,
  reading: Trouble = Trouble.new(),
  writing: Trouble = Trouble.new(),
}

type Runner {
  paths: Paths,
  pattern: glob.Pattern,
  folders: Folders,
  rules: Rules,
  logs: Map<Text, FollowedLog> = Map(),
  listing: Trouble = Trouble.new(),
}

pub fn run(paths: Paths, pattern: glob.Pattern) {
  opened = Folders.open(paths)
  rules = Rules.new(masking_list.parse(io.read(paths.list)), opened.key)
  var runner = Runner { paths, pattern, folders: opened, rules }

  // A log that's gone still has a copy to look after.
  for name in io.list_names(paths.archives()) { runner.follow(name) }

  while tasks.yield_now() {
    if not runner.round() { _ = tasks.sleep(poll_interval) }
  }
}

fn Runner.follow(edit self, name: Str) {
  @logs[name] = FollowedLog {
    archive: Archive.open("{@paths.archives()}/{name}"),
    follower: Follower.new(name),
    masked: MaskedCopy.new(name),
  }
}

// Returns true if there's more to do right away.
fn Runner.round(edit self) -> Bool {
  more_to_collect = @collect()
  more_to_copy = @update_copies()
  more_to_collect or more_to_copy
}

fn Runner.follow_new_logs(edit self) -> io.Folder {
  folder = io.Folder.open_to_read(@paths.logs)
  for name in folder.list_names() {
    if @logs.has(name) or name.starts_with(".") or not @pattern.matches(name) { continue }
    if folder.stat(name)?.kind == :file { @follow(name) }
  }

  folder
}

fn Runner.collect(edit self) -> Bool {
  folder = @follow_new_logs() catch e {
    @listing.report("can't look for logs: {e}")
    return false
  }

  @listing.clear("looking for logs again")
  var has_more = false
  for name, edit log in @logs {
    {
      if log.follower.collect(folder, edit log.archive) { has_more = true }
      log.archive.save()
      log.reading.clear("{name}: following it again")
    } catch e {
      log.reading.report("{name}: can't follow it: {e}")
    }
  }

  has_more
}

fn Runner.update_copies(edit self) -> Bool {
  var has_more = false
  for name, edit log in @logs {
    {
      if log.masked.check(@folders.copies, log.archive, @rules) { has_more = true }
      if log.masked.write(@folders.copies, log.archive, @rules) { has_more = true }
      log.writing.clear("{name}: updating its copy again")
    } catch e {
      log.writing.report("{name}: can't update its copy: {e}")
    }
  }

  has_more
}
