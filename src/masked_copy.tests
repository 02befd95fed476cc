import system { FakeDisk, FakeLog, FileTime }
import ./archive { Place }
import ./helpers { long_text, rules_of, with_stand_ins }
import ./masker { Masker }

with Fs, Disk, FileInfo, FileControl = FakeDisk.new(), Log = FakeLog.new()

type Running { archive: Archive, rules: Rules, masked: MaskedCopy }

fn start(list: Str) -> Running {
  io.make_folders("out/{drafts}")
  Running { archive: Archive.open("state"), rules: rules_of(list), masked: MaskedCopy.new("app") }
}

fn Running.log(edit self, text: Str) {
  @archive.append(text, Place { modified: FileTime.from_seconds(0) })
  @archive.save()
}

fn Running.check(edit self) -> Bool {
  @masked.check(io.Folder.open_to_edit("out"), @archive, @rules)
}

fn Running.write(edit self) -> Bool {
  @masked.write(io.Folder.open_to_edit("out"), @archive, @rules)
}

// Works until there's nothing left to do, and returns the copy.
fn Running.catch_up(edit self) -> Text {
  while @check() or @write() {}
  io.read_text("out/app")
}

fn withdrawals() -> Int { Log.lines.count(line => line.contains("withdrawn")) }

test "a copy grows with its archive, and a restart leaves it in place" {
  var running = start("secret abc\n")
  running.log("1 abc\n2 a")
  expect running.catch_up() == with_stand_ins("1 «abc»\n2 ")

  running = start("secret abc\n")
  running.log("bc\n")
  expect running.catch_up() == with_stand_ins("1 «abc»\n2 «abc»\n")
  expect withdrawals() == 0
}

test "a copy that another list made is taken even from a reader who has it open" {
  var running = start("secret abc\n")
  running.log("abc xyz\n")
  _ = running.catch_up()
  reader = io.open("out/app")

  running = start("secret xyz\n")
  while running.check() {}
  expect not io.exists("out/app") and reader.size() == 0
  expect running.catch_up() == with_stand_ins("abc «xyz»\n")
}

test "a copy that was removed, cut short or added to is made again" {
  var running = start("secret abc\n")
  running.log("one\n")
  _ = running.catch_up()
  match each(none, some("on"), some("one\nabc")) {
    some(text) => io.save("out/app", text)
    none => io.remove("out/app")
  }

  expect running.catch_up() == "one\n"
}

test "a copy is rebuilt even if the empty drafts folder was tidied away" {
  var running = start("secret abc\n")
  running.log("one\n")
  _ = running.catch_up()
  io.remove("out/{drafts}")
  io.remove("out/app")
  expect running.catch_up() == "one\n"
  expect file_details.metadata("out/{drafts}", follow: false)?.mode == 0o700
}

test "a link in a copy's place is replaced, and its target is left alone" {
  var running = start("secret abc\n")
  running.log("abc\n")
  io.save("original", "abc\n")
  if each(false, true) {
    file_details.make_symlink("../original", "out/app")
  } else {
    file_details.make_hard_link("original", "out/app")
  }

  expect running.catch_up() == with_stand_ins("«abc»\n")
  expect io.read_text("original") == "abc\n"
}

test "a write that a full disk cut short is finished later" {
  var running = start("secret abc\n")
  if each(false, true) { _ = running.catch_up() }
  running.log("one abc two\n")
  Fs.free_bytes = 6
  expect running.catch_up() fails io.Error { reason: :full, .. }
  Fs.free_bytes = 1_000_000
  expect running.catch_up() == with_stand_ins("one «abc» two\n")
  expect withdrawals() == 0
}

fn Running.change_list(edit self, list: Str) {
  @rules = rules_of(list)
  @masked.begin_review()
}

test "a new entry that overlaps a masked value is fully covered" {
  var running = start("secret abcd\n")
  running.log("abcdef\nend\n")
  _ = running.catch_up()
  running.change_list("secret abcd\nsecret cdef\n")
  while running.check() {}
  expect not io.exists("out/app")
  expect running.catch_up() == with_stand_ins("«abcd»«cdef»\nend\n")
}

test "a copy is withdrawn if its unfinished line may be the start of a new entry" {
  var running = start("secret abc\n")
  running.log("one\nxy")
  _ = running.catch_up()
  running.change_list("secret abc\nsecret xyz\n")
  expect running.catch_up() == "one\n"
  running.log("z\n")
  expect running.catch_up() == with_stand_ins("one\n«xyz»\n")
}

test "new lines are added to a copy while it's being reviewed" {
  var running = start("secret abc\n")
  running.log(long_text())
  _ = running.catch_up()
  running.change_list("secret abc\nsecret xyz\n")
  running.log("xyz\n")
  expect running.check()
  _ = running.write()
  expect io.read_text("out/app").ends_with(with_stand_ins("-\n«xyz»\n"))
  _ = running.catch_up()
  expect withdrawals() == 0
}

test "a copy is withdrawn even if the list gains an entry in every round" {
  var running = start("secret abc\n")
  running.log(long_text() + "xyz\n")
  _ = running.catch_up()
  var list = "secret abc\n"
  for secret in ["xyz", "one", "two", "three"] {
    list.add("secret {secret}\n")
    running.change_list(list)
    _ = running.check()
  }

  expect not io.exists("out/app")
}

type Meanwhile = nothing | new_line | new_entry

// Takes one round, after a change that's no reason to withdraw the copy.
fn Running.take_round(edit self, meanwhile: Meanwhile, edit list: Text) {
  match meanwhile {
    :nothing => {}
    :new_line => @log("---\n")
    :new_entry => {
      list.add("secret {list.size}\n")
      @change_list(list)
    }
  }

  _ = @check()
  _ = @write()
}

test "whatever else happens, a copy that shows an entry is withdrawn within two passes over it" (
  lines_before: u8,
  before_logging: [Meanwhile; 3],
  before_listing: [Meanwhile; 3],
  afterward: [Meanwhile; 8],
) {
  var list = "secret abc\n"
  var running = start(list)
  running.masked = MaskedCopy.new("app", max_slice: 4)  // That's a line in each round.
  running.log("---\n".repeat(lines_before % 10))
  _ = running.catch_up()
  for meanwhile in before_logging { running.take_round(meanwhile, edit list) }
  running.log("xyz\n")
  running.take_round(:nothing, edit list)
  for meanwhile in before_listing { running.take_round(meanwhile, edit list) }
  expect io.read_text("out/app").contains("xyz") and withdrawals() == 0

  list.add("secret xyz\n")
  running.change_list(list)
  lines = running.archive.size() / 4
  for round in 0..2 * lines { running.take_round(afterward[round % 8], edit list) }
  expect withdrawals() == 1
}

test "whatever else happens, a withdrawn copy is back within two passes over it, and stays" (
  line_sizes: [u8; 4],
  is_last_line_ended: Bool,
  afterward: [Meanwhile; 4],
) {
  var list = "secret abc\n"
  var running = start(list)
  running.masked = MaskedCopy.new("app", max_slice: 4)
  lines = line_sizes.map(size => "-".repeat(size % 20)).join("\n")
  running.log("xyz\n{lines}{if is_last_line_ended { "\n" } else { "" }}")
  _ = running.catch_up()

  list.add("secret xyz\n")
  running.change_list(list)
  slices = running.archive.size().ceil_div(4)
  for round in 0..2 * slices { running.take_round(afterward[round % 4], edit list) }
  expect io.exists("out/app")
  expect io.read_text("out/app").starts_with(with_stand_ins("«xyz»\n{lines}"))
  _ = running.catch_up()
  expect withdrawals() == 1
}

test "a draft isn't shared, and an entry that arrives meanwhile ends up masked" {
  var running = start("secret abc\n")
  running.log("xyz\n" + long_text())
  _ = running.check()
  expect running.write() and not io.exists("out/app")
  running.change_list("secret abc\nsecret xyz\n")
  running.log("last\n")
  expect running.catch_up() == with_stand_ins("«xyz»\n") + long_text() + "last\n"
}

test "an entry that arrives in a rebuild never shows in later lines, and reaches earlier ones" {
  var running = start("secret abc\n")
  running.masked = MaskedCopy.new("app", max_slice: each(3, 8))
  text = each("-\nabc abc-\n-\n-\n-\n", "----- xyz -----\n-\n", "xyz\n-\n---------")
  running.log(text)
  for _ in 0..each(0..7) {
    _ = running.check()
    _ = running.write()
  }

  running.change_list("secret abc\nsecret xyz\nsecret abc abc-\n")
  running.log("late xyz\n")
  var has_more = true
  while has_more {
    has_more = running.check()
    if running.write() { has_more = true }
    expect not io.exists("out/app") or not io.read_text("out/app").contains("late x")
  }

  var masker = Masker.new()
  expect io.read("out/app") == masker.feed(running.rules, "{text}late xyz\n")
}

test "a line that new rules make shorter leaves nothing behind in a draft" {
  var running = start("secret a\n")
  running.masked = MaskedCopy.new("app", max_slice: 8)
  running.log("---\na-a-x\n")
  _ = running.check()
  _ = running.write()
  running.change_list("secret a\nsecret a-a-x\n")
  expect running.catch_up() == with_stand_ins("---\n«a-a-x»\n") and withdrawals() == 0
}

test "a copy that came back before its review is withdrawn if it can't be reviewed" {
  var running = start("secret abc\n")
  running.masked = MaskedCopy.new("app", max_slice: 4)
  running.log("xyz\none\n")
  _ = running.check()
  _ = running.write()
  running.change_list("secret abc\nsecret xyz\n")
  expect running.write() and io.exists("out/app")
  io.remove("state/text")
  _ = running.check()
  expect not io.exists("out/app")
}

test "nothing of an earlier run's draft gets into a copy" {
  var running = start("secret abc\nsecret xyz\n")
  io.save("out/{drafts}/app", "{"-".repeat(100)}xyz\n")
  running.log("one\n")
  _ = running.check()
  _ = running.write()
  expect io.read_text("out/app") == "one\n"
}

test "a draft that's cut short is never shared with a hole in it" {
  var running = start("secret abc\n")
  running.log(long_text())
  _ = running.check()
  expect running.write()
  io.open_to_write("out/{drafts}/app").resize(10)
  _ = running.write()
  expect not io.exists("out/app")
  expect running.catch_up() == long_text()
}

test "a copy that's changed just after its check isn't added to" {
  var running = start("secret abc\n")
  running.log("one\n")
  _ = running.catch_up()
  running.log("two\n")
  _ = running.check()
  changed = each("on", "one\n-")
  io.save("out/app", changed)
  _ = running.write()
  expect io.read_text("out/app") == changed
  expect running.catch_up() == "one\ntwo\n"
}

test "a power failure doesn't bring back a copy that was withdrawn" {
  var running = start("secret abc\n")
  running.log("xyz\n")
  _ = running.catch_up()
  io.sync_tree("out")
  running.change_list("secret abc\nsecret xyz\n")
  while running.check() {}
  Disk.restart(each(0..8))
  expect not io.exists("out/app")
}

test "a copy doesn't go on showing a new entry because its archive is gone" {
  var running = start("secret abc\n")
  running.log("xyz\n")
  _ = running.catch_up()
  io.remove("state/text")
  running.change_list("secret abc\nsecret xyz\n")
  expect running.catch_up() fails io.Error { reason: :missing, .. }
  expect not io.exists("out/app")
}

type Fault = archive_removed | archive_cut | archive_denied | copy_denied

fn Fault.during(self, step: fn() fails io.Error) {
  text = io.read("state/text")
  match self {
    :archive_removed => io.remove("state/text")
    :archive_cut => io.save("state/text", text[..text.size - 1])
    :archive_denied => file_details.chmod("state/text", 0)
    :copy_denied => file_details.chmod("out/app", 0o044)
  }

  step()
  io.remove("state/text")
  io.save("state/text", text)
  if io.exists("out/app") { file_details.chmod("out/app", 0o644) }
}

test "whatever can't be read, and whenever, a copy only stays if it's known to be right" {
  var running = start("secret abc\n")
  running.log("one\ntwo\nxyz\n")
  _ = running.catch_up()
  running.masked = MaskedCopy.new("app", max_slice: 4)
  is_restart = each(false, true)
  if not is_restart { _ = running.catch_up() }
  running.change_list("secret abc\nsecret xyz\n")
  for _ in 0..each(0..3) { _ = running.check() }

  fault = each(Fault.all)
  fault.during(() => {
    for _ in 0..3 {
      _ = running.check() catch _ { false }
    }

    expect not io.exists("out/app")
  })

  expect running.catch_up() == with_stand_ins("one\ntwo\n«xyz»\n")
  running.log("end\n")
  fault.during(() => { expect running.catch_up() fails io.Error { .. } })
  expect running.catch_up() == with_stand_ins("one\ntwo\n«xyz»\nend\n") and withdrawals() == 1
}

test "a half-written copy stays in place when it doesn't show the new entry" {
  var running = start("secret abc\n")
  _ = running.catch_up()
  running.log("one\ntwo\n")
  Fs.free_bytes = 6
  expect running.catch_up() fails io.Error { reason: :full, .. }
  _ = running.check()
  Fs.free_bytes = 1_000_000
  running.change_list("secret abc\nsecret xyz\n")
  expect running.catch_up() == "one\ntwo\n"
  expect withdrawals() == 0
}

type Word = a | b | ab | ba | bab

type Step =
  | log(Word)
  | end_line
  | gap
  | add_secret(Word)
  | add_field(Word)
  | equals
  | check
  | write
  | restart
  | remove_copy
  | remove_draft
  | remove_drafts

test "whatever happens on the way, a copy ends up as its text masked by one masker" (
  steps: [Step; 30],
  slice: u8,
) {
  var list = "secret aa\n", text = "", gaps = Set<Int>()
  var running = start(list)
  running.masked = MaskedCopy.new("app", max_slice: Int(slice) + 1)
  for step in steps {
    match step {
      :log(word) => text.add(word.name)
      :equals => text.add("=")
      :end_line => text.add("\n")
      :gap => {
        running.archive.add_gap()
        gaps.add(text.size)
      }
      :add_secret(word) => list.add("secret {word.name}\n")
      :add_field(word) => list.add("field {word.name}\n")
      :check => _ = running.check()
      :write => {
        _ = running.check()
        _ = running.write()
      }
      :restart => running = start(list)
      :remove_copy => io.remove("out/app")
      :remove_draft => io.remove("out/{drafts}/app")
      :remove_drafts => io.remove_tree("out/{drafts}")
    }

    if step is :add_secret(_) | :add_field(_) { running.change_list(list) }
    running.log(text[running.archive.size()..])
  }

  var masker = Masker.new(), expected = List<u8>()
  for at, byte in text.bytes {
    if gaps.has(at) { masker.note_gap() }
    expected.append(masker.feed(running.rules, [byte]))
  }

  expect running.catch_up().bytes == expected
}
