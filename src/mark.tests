import file_details
import system { FakeDisk }
import unix { FileIdentity }

with Fs, Disk, FileInfo, FileControl = FakeDisk.new()

fn mark_of_one_line() -> Mark {
  io.save("log", "one\n")
  Mark.at(io.open("log"), 4) else panic("the line is there")
}

test "a mark fits its file after a rename and a write, but not a copy or other text" {
  mark = mark_of_one_line()
  io.rename("log", "old")
  file_details.append("old", "two\n", 0o644)
  expect mark.is_of(io.open("old"))

  io.copy_file("old", "copy")
  expect not mark.is_of(io.open("copy"))

  io.open_to_write("old").resize(0)
  file_details.append("old", each("one", "two\n"), 0o644)
  expect not mark.is_of(io.open("old"))
}

test "a mark doesn't fit a later file that has the same inode and text" {
  FileInfo.id_of.answer_next(:ok(FileIdentity { mount: 1, created: 1 }))
  mark = mark_of_one_line()
  FileInfo.id_of.answer_next(:ok(FileIdentity { mount: 1, created: 2 }))
  expect not mark.is_of(io.open("log"))
}
