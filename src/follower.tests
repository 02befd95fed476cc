import file_details
import system { FakeDisk }

with Fs, Disk, FileInfo, FileControl = FakeDisk.new()

type Running { follower: Follower, archive: Archive }

fn start() -> Running {
  io.make_folders("logs")
  Running { follower: Follower.new("app.log"), archive: Archive.open("state") }
}

// Collects all that's ready, and returns the archive's whole text.
fn Running.look(edit self) -> Text {
  while @follower.collect(io.Folder.open_to_read("logs"), edit @archive) {}
  @archive.save()
  @archive.read(0, @archive.size()).utf8_lossy()
}

fn write(text: Str, name: Str = "app.log") { file_details.append("logs/{name}", text, 0o644) }

fn truncate() { io.open_to_write("logs/app.log").resize(0) }

test "a log is followed from when it appears, and across a restart" {
  var running = start()
  expect running.look() == ""
  write("one\ntw")
  expect running.look() == "one\ntw"
  write("o\n")
  expect running.look() == "one\ntwo\n"

  write("three\n")
  running = start()
  expect running.look() == "one\ntwo\nthree\n"
}

test "a truncated log is read from its start, even if it has grown back" {
  var running = start()
  write("one\n")
  _ = running.look()
  truncate()
  text = each("2\n", "two\n", "two and more\n")
  write(text)
  if each(false, true) { running = start() }
  expect running.look() == "one\n{text}"
}
