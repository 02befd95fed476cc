import file_details
import system { FakeDisk, FakeLog, FileTime }
import tasks
import unix { FileIdentity, FileInfo }
import ./helpers { Style, long_text, rotate }

// Adds creation times to the fake disk, which has none.
shared type CreationTimes { are_kept: Bool = true, by_inode: Map<Int, Int?> = Map() }

fn CreationTimes.note_new(edit self, file: io.Stat) {
  @by_inode[file.inode] = file.modified.to_nanos()
}

CreationTimes is FileInfo {
  fn id_of(self, file: system.OpenFile) -> FileInfo.id_of {
    :ok(found) = FileInfo.stat_of(file) else return :unsupported
    created = if @by_inode.get(found.inode) is some(time) { time } else { some(0) }
    :ok(FileIdentity { mount: 1, created: if @are_kept { created } else { none } })
  }

  forward stat, stat_of, open_parent, read_folder, read_names, read_link_in, disk_space
  forward get_attribute, read_attributes, check_access, has_writer_in, real_path_of
  forward take_cause, forget_causes, are_new_files_private
}

with Fs, Disk, FileInfo, FileControl = FakeDisk.new(), Log = FakeLog.new()

type Running { follower: Follower, archive: Archive }

fn start() -> Running {
  io.make_folders("logs")
  archive = Archive.open("state")
  Running { follower: Follower.new("app.log", [], archive), archive }
}

fn Running.collect(edit self) -> Bool {
  folder = io.Folder.open_to_read("logs")
  @follower.collect(folder, folder.list_names(), edit @archive)
}

// Collects all that's ready, and returns the archive's whole text.
fn Running.look(edit self) -> Text {
  while @collect() {}
  @archive.save()
  @archive.read(0, @archive.size()).utf8_lossy()
}

// Looks, gives the old file time to go quiet, and looks again.
fn Running.settle(edit self) -> Text {
  _ = @look()
  _ = tasks.sleep(2s)
  @look()
}

fn Running.gaps(self) -> List<Size> { copy @archive.gaps_in(0, @archive.size() + 1) }

fn after_one_line() -> Running {
  var running = start()
  write("one\n")
  expect running.look() == "one\n"
  running
}

fn write(text: Str, name: Str = "app.log") { file_details.append("logs/{name}", text, 0o644) }

// An application that's run as `app > app.log` keeps its offset when the file is truncated.
fn write_at(offset: Size, text: Str) { io.open_to_write("logs/app.log").write_at(offset, text) }

fn truncate() { io.open_to_write("logs/app.log").resize(0) }

fn set_modified(name: Str, ahead: Duration) {
  time = FileTime.of(Clock.now() + ahead)
  file_details.set_times("logs/{name}", time, time)
}

// Removes a file and makes another, which gets its inode as it may on a real disk.
fn reuse_inode(removed: Str, name: Str, text: Str) -> io.Stat {
  io.rename("logs/{removed}", "logs/{name}")
  file = io.open_to_write("logs/{name}")
  file.resize(0)
  file.add(text)
  file.stat()
}

// These lines take up more than the 4096 bytes that a file is known by.
fn numbered_lines(batch: Int) -> Text {
  List.filled_by(50, line => "{batch} {line} {"-".repeat(90)}\n").join("")
}

fn warnings() -> Int {
  Log.lines.count(line => line.contains("unread lines at its end are lost"))
}

fn late_warnings() -> Int { Log.lines.count(line => line.contains("lines were missed")) }

// One file

test "a log is followed from when it appears, and across a restart" {
  var running = start()
  expect running.look() == ""
  write("one\ntw")
  expect running.look() == "one\ntw"
  write("o\n")
  expect running.look() == "one\ntwo\n"

  write("three\n")
  running = start()
  expect running.look() == "one\ntwo\nthree\n"
}

test "files that were rotated before the log was first seen are left out" {
  var running = start()
  write("old\n")
  rotate(:rename)
  _ = running.look()
  write("new\n")
  expect running.settle() == "new\n"
}

test "a truncated log is read from its start, even if it has grown back" {
  var running = start()
  write("one\n")
  _ = running.look()
  truncate()
  text = each("2\n", "two\n", "two and more\n")
  write(text)
  if each(false, true) { running = start() }
  expect running.look() == "one\n{text}"
}

test "a log that has grown back is noticed even if it only differs 4096 bytes back" {
  var running = start()
  ending = "{"-".repeat(each(8, 100, 4094))}\n"
  write("same\n1{ending}")
  _ = running.look()
  truncate()
  write("same\n2{ending}")
  if each(false, true) { running = start() }
  expect running.look() == "same\n1{ending}same\n2{ending}"
}

test "there's a warning if a truncated file has no copy" {
  var running = after_one_line()
  truncate()
  write("two\n")
  expect running.settle() == "one\ntwo\n" and warnings() == 1
}

test "a log isn't archived again because a power failure took its last line" {
  var running = after_one_line()
  io.sync_tree("logs")
  write("two\n")
  _ = running.look()
  Disk.restart(0)
  write("three\n")
  running = start()
  expect running.settle() == "one\ntwo\nthree\n"
}

// Moving on to the next file

test "the end of a rotated file is read first, even after a restart" {
  var running = after_one_line()
  write("two\n")
  rotate(each(Style.all))
  write("three\n")
  if each(false, true) { running = start() }
  expect running.settle() == "one\ntwo\nthree\n"
}

test "the old file is followed until the new one has text and the old one is quiet" {
  var running = after_one_line()
  rotate(:rename)
  _ = running.settle()
  write("two\n", "app.log.1")
  write("four\n")
  _ = running.look()
  write("three\n", "app.log.1")
  expect running.settle() == "one\ntwo\nthree\nfour\n"

  rotate(:rename)
  write("five\n")
  expect running.settle() == "one\ntwo\nthree\nfour\nfive\n"
}

test "the old file is followed for as long as it's written to, even after a silence" {
  var running = after_one_line()
  rotate(:rename)
  _ = tasks.sleep(1m)
  write("new\n")
  _ = running.look()
  for _ in 0..3 {
    _ = tasks.sleep(900ms)
    write("late\n", "app.log.1")
    _ = running.look()
  }

  expect running.settle() == "one\nlate\nlate\nlate\nnew\n"
}

test "a rotated file that takes several reads is read to its end" {
  var running = after_one_line()
  long = long_text()
  write(long)
  expect running.look() == "one\n{long}"
  write(long)
  for line in ["two\n", "three\n"] {
    rotate(:rename)
    write(line)
  }

  expect running.settle() == "one\n{long}{long}two\nthree\n"
}

test "a renamed file is still followed after a long silence" {
  var running = after_one_line()
  io.rename("logs/app.log", "logs/old")
  _ = tasks.sleep(2m)
  _ = running.look()
  write("two\n", "old")
  expect running.look() == "one\ntwo\n"
}

test "files that are deleted are still read to their ends, and then let go" {
  var running = after_one_line()
  write("two\n")
  io.remove("logs/app.log")
  write("three\n")
  _ = running.look()
  io.remove("logs/app.log")
  expect running.settle() == "one\ntwo\nthree\n"

  _ = tasks.sleep(2m)
  _ = running.look()
  expect Disk.open_count() == 0
  write("four\n")
  expect running.look() == "one\ntwo\nthree\nfour\n"
}

test "a time far in the future is forgotten once the log is written again" {
  var running = start()
  write("one\n")
  set_modified("app.log", 24h * 3650)
  _ = running.look()
  write("two\n")
  _ = running.look()
  style = each(Style.all)
  for line in ["three\n", "four\n"] {
    write(line)
    rotate(style)
  }

  expect running.settle() == "one\ntwo\nthree\nfour\n"
}

test "a compressed file, a link or a folder isn't taken for a rotated file" {
  var running = after_one_line()
  write("packed", "app.log.gz.1")
  io.save("other", "other\n")
  file_details.make_symlink("../other", "logs/app.log.2")
  io.make_folders("logs/app.log.3/inner")
  io.remove("logs/app.log")
  write("two\n")
  expect running.settle() == "one\ntwo\n"
}

// Copying and truncating

test "a new file's copy comes first, even if that file is then renamed before it's been read" {
  var running = after_one_line()
  rotate(:rename)
  write("two\n")
  _ = running.look()
  rotate(:copy_and_truncate)
  write("three\n")
  rotate(:rename)
  expect running.settle() == "one\ntwo\nthree\n"
}

test "a long log's copy is found even if the log was written to after it was copied" {
  var running = after_one_line()
  long = long_text()
  write(long)
  io.copy_file("logs/app.log", "logs/app.log.1")
  write("lost by the rotation itself\n")
  _ = running.collect()
  truncate()
  expect running.settle().size == "one\n{long}".size
}

test "a copy is found even if the disk's clock hasn't moved since the last read" {
  var running = after_one_line()
  some(place) = running.archive.place() else panic("a line was read")
  write("two\n")
  rotate(:copy_and_truncate)
  file_details.set_times("logs/app.log.1", place.modified, place.modified)
  write("three\n")
  expect running.settle() == "one\ntwo\nthree\n" and warnings() == 0
}

test "a copy that's shorter than what was read isn't read again" {
  var running = after_one_line()
  write("two\n")
  _ = running.look()
  _ = tasks.sleep(1s)
  write("one\n", "app.log.1")
  truncate()
  write("three\n")
  expect running.settle() == "one\ntwo\nthree\n"
}

test "a log that's been copied and not yet truncated isn't read as well as its copy" {
  var running = after_one_line()
  rotate(:copy_and_truncate)
  write(numbered_lines(1))
  io.rename("logs/app.log.1", "logs/app.log.2")
  io.copy_file("logs/app.log", "logs/app.log.1")
  _ = running.settle()
  truncate()
  write("last\n")
  expect running.settle() == "one\n{numbered_lines(1)}last\n"
}

test "a file isn't taken for a copy just because the next one has the same text" {
  var running = after_one_line()
  (text, is_seen) = each(("two\n", false), (numbered_lines(1), true))
  for _ in 0..2 {
    rotate(:rename)
    write(text)
    if is_seen { _ = running.settle() }
  }

  expect running.settle() == "one\n{text}{text}"
}

test "a file isn't taken for a copy of one that was created after it" {
  var running = after_one_line()
  text = numbered_lines(1)
  for _ in 0..2 {
    rotate(:rename)
    write(text)
  }

  _ = running.look()
  for created in [2, 1] {
    FileInfo.id_of.answer_next(:ok(FileIdentity { mount: 1, created }))
  }

  expect running.settle() == "one\n{text}{text}"
}

test "marks don't pile up, even if each copy gets the last one's inode" {
  var running = after_one_line()
  is_inode_reused = each(false, true)
  for number in 0..5 {
    if not is_inode_reused { io.remove("logs/app.log.1") }
    io.open_to_write("logs/app.log.1").resize(0)
    write(io.read_text("logs/app.log"), "app.log.1")
    truncate()
    write("{number}\n")
    _ = running.settle()
  }

  expect running.look() == "one\n0\n1\n2\n3\n4\n"
  expect running.archive.place()?.finished.size == 1
}

test "a hole of any size at a file's start is left out, and other zeros are kept" {
  var running = after_one_line()
  rotate(:copy_and_truncate)
  write_at(each(1, overlap, max_read - 1, max_read, max_read + 1), "two\0")
  _ = running.look()
  _ = tasks.sleep(2s)
  _ = running.collect()
  running.archive.save()
  if each(false, true) { running = start() }
  _ = running.look()
  write("\0three\n")
  expect running.settle().first_bytes(99) == "one\ntwo\0\0three\n" and warnings() == 0
}

// Late writes to old files

test "a late write to the current file doesn't hide the one that came after it" {
  var running = after_one_line()
  rotate(:rename)
  write("two\n")
  _ = tasks.sleep(1s)
  write("late\n", "app.log.1")
  rotate(:rename)
  write("three\n")
  expect running.settle() == "one\nlate\ntwo\nthree\n"
}

test "a late write to a file that's been left doesn't get it read again" {
  var running = after_one_line()
  rotate(:rename)
  write("two\n")
  _ = running.settle()
  write("late\n", "app.log.1")
  rotate(:rename)
  write("three\n")
  if each(false, true) { running = start() }
  expect running.settle() == "one\ntwo\nthree\n"
}

test "a file that's been left is watched for a minute, and then let go" {
  var running = after_one_line()
  rotate(each(Style.all))
  write("two\n")
  _ = running.settle()
  (delay, expected) = each((57s, 1), (61s, 0))
  _ = tasks.sleep(delay)
  _ = running.look()
  write("late\n", "app.log.1")
  expect running.look() == "one\ntwo\n" and late_warnings() == expected
  expect Disk.open_count() == 1
}

test "a first file that was left empty is watched too, unless it's still the log" {
  var running = start()
  truncate()
  _ = running.look()
  style = each(Style.all)
  if style is :copy_and_truncate { write("one\n") }
  rotate(style)
  _ = running.settle()
  write("two\n")
  _ = running.settle()
  expect late_warnings() == 0
  write("late\n", "app.log.1")
  _ = running.look()
  expect late_warnings() == 1
}

test "a copy that's written over by a longer one hasn't had a late write" {
  var running = after_one_line()
  for line in ["a longer line\n", "three\n"] {
    io.open_to_write("logs/app.log.1").resize(0)
    write(io.read_text("logs/app.log"), "app.log.1")
    truncate()
    write(line)
    _ = running.settle()
  }

  expect running.look() == "one\na longer line\nthree\n" and late_warnings() == 0
}

// Finding a file after a restart

test "a file is found under any name after a restart" with FileInfo = CreationTimes {} {
  FileInfo.are_kept = each(false, true)  // An older version's state has no creation time.
  var running = after_one_line()
  FileInfo.are_kept = true
  write("two\n")
  io.rename("logs/app.log", "logs/old")
  write("three\n")
  running = start()
  expect running.settle() == "one\ntwo\nthree\n"
}

test "without creation times, a file is only found under the log's names after a restart" {
  var running = after_one_line()
  write("two\n")
  (name, expected, losses) = each(("old", "one\nthree\n", 1), ("app.log.1", "one\ntwo\nthree\n", 0))
  io.rename("logs/app.log", "logs/{name}")
  write("three\n")
  running = start()
  expect running.settle() == expected and warnings() == losses
}

type Stranger = absent | alike | longer | unreadable

test "whatever another file holds, the archive is what it is when that file isn't there" (
  lines: [u8; 3],
  are_times_kept: [Bool; 2],
  stranger: Stranger,
  is_longer_version: Bool,
) with FileInfo = CreationTimes {} {
  FileInfo.are_kept = are_times_kept[0]
  text = lines.map(size => "{"-".repeat(Int(size) * 16)}\n").join("")
  var running = start()
  write(text)
  _ = running.look()

  // An older version's state has no creation time, even if the disk does.
  FileInfo.are_kept = are_times_kept[1]
  name = each("web.log", "web.log.1", "app.log.old", "app.log.1.gz", "audit.csv", ".hidden")
  FileInfo.note_new(
    reuse_inode("app.log", name, if stranger is :longer { "{text}private\n" } else { text })
  )
  if stranger is :absent { io.remove("logs/{name}") }
  if stranger is :unreadable { file_details.chmod("logs/{name}", 0) }

  // A new file under the log's own name that begins alike is a longer version of it.
  write(if is_longer_version { "{text}new\n" } else { "new\n" })
  running = start()
  expect running.settle() == "{text}new\n"
  expect running.gaps() == if is_longer_version { [] } else { [text.size] }
  expect warnings() == running.gaps().size
}

// Empty files

// The log's file is empty and has been seen, either from the first or since a rotation.
fn with_empty_log() -> (Running, Text) {
  style = each(none, some(Style.rename), some(Style.copy_and_truncate))
  var running = if style is none { start() } else { after_one_line() }
  if style is some(rotation) { rotate(rotation) } else { truncate() }
  before = running.settle()
  (running, before)
}

test "an empty file is given time to go quiet, as one with text is" {
  var (running, before) = with_empty_log()
  io.rename("logs/app.log", "./old")
  write("new\n")
  _ = running.look()
  _ = tasks.sleep(900ms)
  file_details.append("./old", "late\n", 0o644)
  expect running.settle() == "{before}late\nnew\n" and warnings() == 0
}

test "a file that was empty takes its place among those that weren't seen"
    with FileInfo = CreationTimes {} {
  var (running, before) = with_empty_log()
  write("copied\n")
  rotate(:copy_and_truncate)
  _ = tasks.sleep(1s)  // If their times tie, a copy looks just like a later file.
  write("renamed\n")
  io.rename("logs/app.log", "logs/old")
  if each(false, true) { _ = tasks.sleep(1s) }
  write("unseen\n")
  rotate(:rename)
  write("last\n")
  if each(false, true) { running = start() }
  expect running.settle() == "{before}copied\nrenamed\nunseen\nlast\n" and warnings() == 0
}

test "an empty file that's gone is a loss, even if a new one has its inode"
    with FileInfo = CreationTimes {} {
  var (running, before) = with_empty_log()
  FileInfo.note_new(reuse_inode("app.log", each("app.log", "app.log.0", "private"), ""))
  if io.exists("logs/private") { write("private\n", "private") }
  running = start()
  expect running.settle() == before and warnings() == 1

  if each(false, true) { running = start() }
  write("new\n", if io.exists("logs/app.log.0") { "app.log.0" } else { "app.log" })
  expect running.settle() == "{before}new\n" and running.gaps() == [before.size]
}

test "an older version's state of an empty log says which file it was"
    with FileInfo = CreationTimes {} {
  _ = start()
  truncate()
  stat = io.open("logs/app.log").stat()
  archive.save_empty_log_as_older_version("state", stat)

  write("one\n")
  is_replaced = each(false, true)
  if is_replaced {
    FileInfo.note_new(reuse_inode("app.log", "app.log", ""))
  } else {
    io.rename("logs/app.log", "logs/old")
  }

  write("two\n")
  var running = start()
  expect (running.settle(), running.gaps())
    == if is_replaced { ("two\n", [0]) } else { ("one\ntwo\n", []) }
}

test "each empty file that was seen is found after a restart, and they're read in order"
    with FileInfo = CreationTimes {} {
  var running = start()
  truncate()
  _ = running.look()
  io.rename("logs/app.log", "logs/app.log.old")
  truncate()
  _ = running.look()

  write("one hun", "app.log.old")
  write("ter2\n")
  io.rename("logs/app.log", "logs/app.log.older")
  write("three\n")
  running = start()
  expect running.settle() == "one hunter2\nthree\n" and warnings() == 0
}

test "an empty file that's been removed and replaced is still followed for a while" {
  var running = start()
  removed = io.open_to_write("logs/app.log")
  _ = running.look()
  io.remove("logs/app.log")
  truncate()
  _ = running.settle()

  removed.add("one hun")
  _ = running.look()
  _ = tasks.sleep(1s)
  write("ter2\n")
  expect running.settle() == "one hunter2\n" and warnings() == 0
}

test "empty files that are removed don't pile up, and aren't a loss later" {
  var running = start()
  for _ in 0..5 {
    io.remove("logs/app.log")
    truncate()
    _ = tasks.sleep(2m)
    _ = running.look()
    _ = running.look()
    expect Disk.open_count() == 1
  }

  write("one\n")
  running = start()
  expect running.settle() == "one\n" and warnings() == 0
}

// Running out of open files

fn Running.run_out_of_files(edit self) {
  var shortage = FileShortage.new()
  shortage.note_failure(io.error("logs", :too_many), edit @follower)
  shortage.make_room(edit @follower)
}

test "a shortage of files closes those that were left, and ends when the next file is begun" {
  var running = after_one_line()
  rotate(:rename)
  write("two\n")
  _ = running.settle()
  expect Disk.open_count() == 2

  running.run_out_of_files()
  _ = running.look()
  rotate(:rename)
  _ = running.look()
  expect Disk.open_count() == 1
  expect Log.lines.count(line => line.contains("no longer watched")) == 1

  write("three\n")
  expect running.settle() == "one\ntwo\nthree\n"
  rotate(:rename)
  _ = running.look()
  expect Disk.open_count() == 3  // One has been left, one is current and one is unread.
}

test "an empty file that can't be kept open is found by its id, or else is a loss"
    with FileInfo = CreationTimes {} {
  var running = start()
  truncate()
  _ = running.look()
  running.run_out_of_files()
  _ = running.look()
  expect Disk.open_count() == 0

  write("one\n")
  is_moved_away = each(false, true)
  io.rename("logs/app.log", if is_moved_away { "./old" } else { "logs/old" })
  write("two\n")
  expect (running.settle(), running.gaps())
    == if is_moved_away { ("two\n", [0]) } else { ("one\ntwo\n", []) }
}

// Generated sequences of steps

type Step = write_line | rotate | look | pause | restart

test "every line is archived once and in order" (
  style: Style,
  do_lines_end_alike: Bool,
  does_writer_append: Bool,
  steps: [Step; 24],
) {
  var running = start(), expected = ""
  truncate()
  _ = running.look()
  for number, step in steps {
    match step {
      :write_line => {
        line =
          "line {number}{if do_lines_end_alike { " of a log whose lines end alike" } else { "" }}\n"
        if does_writer_append or style is :rename {
          write(line)
        } else {
          write_at(expected.size, line)
        }

        expected.add(line)
      }
      :rotate => rotate(style)
      :look => expect expected.starts_with(running.look())
      :pause => _ = tasks.sleep(2s)
      :restart => running = start()
    }
  }

  expect running.settle() == expected and late_warnings() == 0
}

test "every line is archived once and in order, however slowly a log is copied and truncated" (
  steps: [Step; 40],
) {
  var running = after_one_line(), expected = "one\n", stage = 0
  for number, step in steps {
    match step {
      // A line that's written between the copy's end and the truncation is lost by any reader.
      :write_line => if stage % 3 != 2 {
        write(numbered_lines(number))
        expected.add(numbered_lines(number))
      }
      :rotate => {
        if stage % 3 == 2 {
          truncate()
        } else {
          rotated = io.open_to_write("logs/app.log-{20270101 + stage / 3}")
          rotated.add(io.read("logs/app.log")[rotated.size()..])
        }

        stage += 1
      }
      :look => _ = running.look()
      :pause => _ = running.settle()
      :restart => running = start()
    }
  }

  expect running.settle() == expected and late_warnings() == 0
}

test "lines stay in order through every short mix of the two kinds of rotation" {
  var running = after_one_line()
  for number in 0..4 {
    rotate(each(Style.all))
    write("{number}\n")
    if each(false, true) { _ = running.look() }
  }

  expect running.settle() == "one\n0\n1\n2\n3\n"
}

type UntidyStep = tidy(Step) | late_write(Bool) | touch(Bool)

test "whichever old files are written to or touched, each of the log's own lines is archived once" (
  steps: [UntidyStep; 48],
) {
  var running = after_one_line(), written: List<Text> = ["one"]
  for number, step in steps {
    match step {
      :tidy(:write_line) | :tidy(:rotate) => {
        if step is :tidy(:rotate) { rotate(:rename) }
        write("line {number}\n")
        written.push("line {number}")
      }
      :tidy(:look) => _ = running.look()
      :tidy(:pause) => _ = running.settle()
      :tidy(:restart) => running = start()
      :late_write(is_older) | :touch(is_older) => {
        name = if is_older { "app.log.2" } else { "app.log.1" }
        if not io.exists("logs/{name}") { continue }
        if step is :touch(_) { set_modified(name, 24h) } else { write("late {number}\n", name) }
      }
    }
  }

  archived = running.settle().lines().map(line => "{line}")
  expect written.filter(line => not archived.has(line)) == []
  expect Set.of(archived).size == archived.size
}

type Departure = renamed | moved_away | removed
type LateStep = rotate(Departure) | write_to(u8)

test "each file whose lines are missed gets one warning, wherever it has gone" (
  steps: [LateStep; 20],
) {
  var running = after_one_line(), missed = Set<Int>()
  var files: List<io.File> = [io.open_to_write("logs/app.log")]
  for number, step in steps {
    if step is :rotate(departure) {
      match departure {
        :renamed => io.rename("logs/app.log", "logs/app.log-{20270101 + number}")
        :moved_away => io.rename("logs/app.log", "./old{number}")
        :removed => io.remove("logs/app.log")
      }

      files.push(io.open_to_write("logs/app.log"))
    }

    at = if step is :write_to(choice) { Int(choice) % files.size } else { files.size - 1 }
    files[at].add("line {number}\n")
    if not running.settle().contains("line {number}\n") { missed.add(at) }
    expect late_warnings() == missed.size
  }
}

type Destination = numbered | other_name | other_folder | nowhere

type IdleStep = write_line | write_to_old_file | rotate(Destination) | stop | look

// One of the log's files, and its lines that haven't been looked at yet.
type ModelFile {
  handle: io.File,
  unread: Text = "",
  has_left_folder: Bool = false,
  // It had left the folder by the time of a start.
  is_lost: Bool = false,
}

// What the archive should hold. It makes no difference to this whether a file is empty.
type Model {
  // The files that are still followed. The first is the latest that was read, and the last is live.
  files: List<ModelFile>,
  text: Text = "",
  gaps: List<Size> = [],
  is_stopped: Bool = false,
  // Nothing says where a file went if it was begun and rotated unseen.
  is_live_seen: Bool = true,
}

fn Model.write(edit self, at: Size, line: Str) {
  @files[at].handle.add(line)
  @files[at].unread.add(line)
}

fn Model.look(edit self) {
  var is_after_loss = false, latest = 0
  for at, edit file in @files {
    if @is_stopped and file.has_left_folder { file.is_lost = true }
    if file.is_lost {
      is_after_loss = true
    } else if not file.unread.is_empty() {
      if is_after_loss { @gaps.push_unique(@text.size) }
      is_after_loss = false
      @text.add(file.unread)
      latest = at
    }

    file.unread = ""
  }

  @files.remove_range(0, latest)
  @is_stopped = false
  @is_live_seen = true
}

test "wherever a log's files go, empty or not, a line is archived or there's a gap in its place" (
  steps: [IdleStep; 16],
) with FileInfo = CreationTimes {} {
  var running = start()
  var model = Model { files: [ModelFile { handle: io.open_to_write("logs/app.log") }] }
  if each(false, true) { model.write(0, "first\n") }
  (look, write_line): (List<IdleStep>, List<IdleStep>) = ([:look], [:write_line])
  for number, step in look + steps[..] + write_line + look {
    last = model.files.size - 1
    match step {
      :write_line => model.write(last, "line {number}\n")
      :write_to_old_file => model.write(number % model.files.size, "late {number}\n")
      :rotate(destination) => if model.is_live_seen {
        match destination {
          :numbered => io.rename("logs/app.log", "logs/app.log.{99 - number}")
          :other_name => io.rename("logs/app.log", "logs/app.log.old{number}")
          :other_folder => io.rename("logs/app.log", "./old{number}")
          :nowhere => io.remove("logs/app.log")
        }

        model.files[last].has_left_folder = destination is :other_folder | :nowhere
        model.files.push(ModelFile { handle: io.open_to_write("logs/app.log") })
        model.is_live_seen = false
      }
      :stop => model.is_stopped = true
      :look => {
        if model.is_stopped { running = start() }
        model.look()
        expect running.settle() == model.text
        expect running.gaps().filter(gap => gap < model.text.size) == model.gaps
      }
    }
  }

  expect warnings() >= model.gaps.size and (warnings() == 0) == model.gaps.is_empty()
  expect late_warnings() == 0
}

type PowerStep = write_line | rotate | look | power_failure

test "power failures repeat nothing, and lose nothing that was archived" (steps: [PowerStep; 16]) {
  var running = after_one_line(), archived = "one\n"
  for number, step in steps {
    match step {
      :write_line => write("line {number}\n")
      :rotate => if io.exists("logs/app.log") {
        io.rename("logs/app.log", "logs/app.log-{20270101 + number}", durable: false)
      }
      :look => {
        text = running.settle()
        expect text.starts_with(archived)
        archived = text
      }
      :power_failure => {
        Disk.restart(number % 4)
        running = start()
      }
    }
  }

  write("last\n")
  text = running.settle().replace("\0", "")  // A torn write can leave zeros.
  expect text.ends_with("last\n")
  lines = text.lines().map(line => "{line}")
  expect Set.of(lines).size == lines.size
}
