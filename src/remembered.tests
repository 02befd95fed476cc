import codec
import system { FakeDisk }
import ./masking_list

with Fs, Disk, FileInfo, FileControl = FakeDisk.new()

test "entries that were saved before there were shapes are still read" {
  hex = "81abed6382503bd8f3c06d0f4361626382503bd8f3c0e5054370696e82503bd8f3c0fc0146636f6f6b6965"
  io.save("entries", codec.from_hex(hex) else panic("it's hex"))
  expect load("entries") == masking_list.parse("secret abc\nfield pin\nline cookie\n")
}

test "every kind of entry is read back as it was saved" (entries: List<Entry>) {
  save("entries", Set.of(entries))
  expect load("entries") == Set.of(entries)
}
