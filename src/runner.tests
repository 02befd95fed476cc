// These tests take the loop a round at a time, to see what's shared between two rounds.
import file_details
import system { FakeDisk, FakeLog }
import tasks
import ./helpers { follow_as_older_version, long_text, test_key, with_stand_ins }

with Fs, Disk, FileInfo, FileControl = FakeDisk.new(), Log = FakeLog.new()

fn set_up(list: Str) {
  io.make_folders("logs")
  io.make_private_folders("state")
  io.save_private("state/key", test_key)
  io.save("masks", list)
}

fn start(forgets_removed: Bool = false, pattern: Str = "*.log") -> Runner {
  paths = Paths { list: "masks", logs: "logs", copies: "out", state: "state" }
  Runner.new(paths, glob.Pattern.read(pattern, glob.Options {}), ListOptions { forgets_removed })
}

// Works until there's nothing more to do right away.
fn Runner.catch_up(edit self) {
  while @round() {}
}

// Gives a rotated file time to go quiet, too.
fn Runner.settle(edit self) {
  @catch_up()
  _ = tasks.sleep(2s)
  @catch_up()
}

fn run_until_idle() {
  var runner = start()
  runner.catch_up()
}

fn append(path: Path, text: Str) { file_details.append(path, text, 0o644) }

// Rebuilding

test "a long rebuild holds up neither the other copies nor the collection of new lines" {
  set_up("secret abc\n")
  append("logs/app.log", "xyz\n" + long_text())
  append("logs/web.log", "one\n")
  var runner = start()
  runner.catch_up()

  append("masks", "secret xyz\n")
  append("logs/app.log", "last\n")
  append("logs/web.log", "two xyz\n")
  expect runner.round() and not io.exists("out/app.log")
  expect io.read_text("out/web.log") == with_stand_ins("one\ntwo «xyz»\n")
  expect io.read_text("state/logs/app.log/text").ends_with("last\n")

  runner.catch_up()
  expect io.read_text("out/app.log") == with_stand_ins("«xyz»\n") + long_text() + "last\n"
}

test "a withdrawn copy comes back while the list is still growing" {
  set_up("secret abc\n")
  append("logs/app.log", "leak-me\n" + long_text())
  var runner = start()
  runner.catch_up()

  append("masks", "secret leak-me\n")
  expect runner.round() and not io.exists("out/app.log")
  for number in 0..3 {
    append("masks", "secret nowhere{number}\n")
    _ = runner.round()
  }

  expect io.exists("out/app.log")
  expect io.read_text("out/app.log") == with_stand_ins("«leak-me»\n") + long_text()
}

test "a copy that shows a new entry is withdrawn even if the list breaks during its review" {
  set_up("secret abc\n")
  append("logs/app.log", long_text() + "xyz\n")
  var runner = start()
  runner.catch_up()

  append("masks", "secret xyz\n")
  expect runner.round() and io.read_text("out/app.log").ends_with("xyz\n")
  append("masks", "oops\n")
  runner.catch_up()
  expect not io.exists("out/app.log") and io.list_names("out/.logmask").is_empty()

  io.save("masks", "secret abc\nsecret xyz\n")
  runner.catch_up()
  expect io.read_text("out/app.log") == long_text() + with_stand_ins("«xyz»\n")
}

// Remembered entries

test "an entry that can't be saved withdraws a copy, but isn't used on one" {
  set_up("secret abc\n")
  append("logs/app.log", "xyz\n")
  append("logs/web.log", "one\n")
  var runner = start()
  runner.catch_up()

  file_details.chmod("state", 0o500)
  append("masks", "secret xyz\n")
  append("logs/web.log", "xyz\n")
  runner.catch_up()
  expect not io.exists("out/app.log") and io.read_text("out/web.log") == "one\n"
  expect Log.lines.count(line => line.contains("until the entries can be saved")) == 1

  file_details.chmod("state", 0o700)
  runner.catch_up()
  expect io.read_text("out/web.log") == with_stand_ins("one\n«xyz»\n")
}

test "a state with no remembered entries begins with its next valid list" {
  set_up("secret abc\n")
  append("logs/app.log", "abc xyz\n")
  run_until_idle()
  io.remove("state/remembered-entries")
  for list in ["secret abc\noops\n", "secret xyz\n", "secret other\n"] {
    io.save("masks", list)
    run_until_idle()
  }

  expect io.read_text("out/app.log") == with_stand_ins("abc «xyz»\n")
}

test "remembered entries that are cut short are refused, and not taken for fewer" {
  set_up("secret abc\nfield pin\n")
  run_until_idle()
  saved = io.read("state/remembered-entries")
  for size in 0..saved.size {
    io.save("state/remembered-entries", saved[..size])
    expect run_until_idle() fails io.Error { reason: :invalid, .. }
  }
}

// Logs that fail, or lose text

test "a log that can't be read or copied doesn't stop the others" {
  set_up("secret abc\n")
  for name in ["a.log", "b.log"] { append("logs/{name}", "one\n") }
  var runner = start()
  runner.catch_up()

  blocked: Path = if each(false, true) { "logs/a.log" } else { "out/a.log" }
  for name in ["a.log", "b.log"] { append("logs/{name}", "two\n") }
  file_details.chmod(blocked, 0)
  runner.catch_up()
  runner.catch_up()
  expect io.read_text("out/b.log") == "one\ntwo\n"
  expect Log.lines.count(line => line.starts_with(`"a.log": can't`)) == 1

  file_details.chmod(blocked, 0o644)
  runner.catch_up()
  expect io.read_text("out/a.log") == "one\ntwo\n"
}

type Fate = seen | truncated | truncated_while_stopped | removed_while_stopped

test "whichever parts of a log are lost, no value shows, and a rebuild makes the same copy" (
  writes: [(u8, Fate); 8],
) {
  set_up("field pin\nsecret ZZZZ\n")
  log: Path = "logs/app.log"
  text = "{"a pin=ZZ b ZZZZ c\n".repeat(20)}last\n"
  var runner: Runner? = start(), at = 0
  for (size, fate) in writes {
    end = at + 1 + Int(size) % 16
    append(log, text[at..end])
    if edit runner is some(running) { running.catch_up() }
    at = if fate is :seen { end } else { end + Int(size) % 7 }
    if fate is :truncated_while_stopped | :removed_while_stopped { runner = none }
    if fate is :truncated | :truncated_while_stopped { io.open_to_write(log).resize(0) }
    if fate is :removed_while_stopped { io.remove(log) }
    if runner is none { runner = start() }
    if edit runner is some(running) { running.catch_up() }
  }

  append(log, text[at..])
  if edit runner is some(running) { running.catch_up() }
  shared = io.read_text("out/app.log")
  expect not shared.contains("Z") and shared.ends_with(with_stand_ins("b «ZZZZ» c\nlast\n"))
  expect not Log.lines.any(line => line.contains("withdrawn"))

  runner = none
  io.remove("out/app.log")
  run_until_idle()
  expect io.read_text("out/app.log") == shared
}

// Which names are logs

type History = new | followed | followed_and_removed | followed_and_unmatched

test "no name with a compressed file's ending has a copy, in any case and whatever came before" (
  capitals: [Bool; 5],
  history: History,
  is_list_broken: Bool,
) {
  endings =
    ".gz .bz2 .xz .zst .lz4 .zip .z .tgz .taz .tbz .tbz2 .txz .tzst .lzma .lz .lzo .br .7z .rar"
  ending = endings.words().list()[each(0..19)]
  var name = "pay"
  for at, byte in ending.bytes {
    name.push(if capitals[at] { byte.upper_ascii() } else { byte })
  }

  set_up("secret abc\n")
  if history is :new {
    append("logs/{name}", "packed\n")
  } else {
    run_until_idle()
    follow_as_older_version(name)
  }

  if history is :followed_and_removed { io.remove("logs/{name}") }
  if is_list_broken { io.remove("masks") }

  // These only look like one.
  others = ["{name}.log", name.replace(".", "")]
  for other in others { append("logs/{other}", "one\n") }
  pattern = if history is :followed_and_unmatched { "*.log" } else { "pay*" }
  for run in 1..=2 {
    var runner = start(pattern: pattern)
    runner.warn_of_stray_copies()
    runner.settle()
    expect not io.exists("out/{name}") and not io.exists("out/.logmask/{name}")
    expect Log.lines.count(line => line == "\"{name}\": it's left out, since it's compressed")
      == run
    expect not Log.lines.any(line => line.contains("rebuilt") or line.contains("won't reach"))
    for other in others {
      expect io.exists("out/{other}")
        == (not is_list_broken and runner.names.pattern.matches(other))
    }
  }
}

test "a compressed file's copy is emptied for its readers, and a failed withdrawal is tried again" {
  set_up("secret abc\n")
  run_until_idle()
  follow_as_older_version("pay.tgz")
  reader = io.open("out/pay.tgz")
  var runner = start()
  file_details.chmod("out", 0o500)
  runner.settle()
  expect reader.size() == 0 and Log.lines.count(line => line.contains("can't withdraw")) == 1

  file_details.chmod("out", 0o755)
  runner.catch_up()
  expect not io.exists("out/pay.tgz")
}

type Naming = after_ending | number | date | date_and_time

fn Naming.of(self, rotation: Int) -> Path {
  match self {
    :after_ending => "logs/my.app.log.{99 - rotation}"
    :number => "logs/my.app.{99 - rotation}.log"
    :date => "logs/my.app.2027-01-{10 + rotation}.0.log"
    :date_and_time => "logs/my.app-2027-01-08T10-00-{10 + rotation}.000.log"
  }
}

test "a name that's already in the state stays a log, and its lines stay out of other copies" {
  set_up("secret abc\n")
  append("logs/worker.1.log", "a\n")
  run_until_idle()
  append("logs/worker.log", "one\n")
  if each(false, true) { run_until_idle() }
  var runner = start()
  runner.settle()

  append("logs/worker.1.log", "b\n")
  io.rename("logs/worker.1.log", "logs/worker.1.2027-01-08.log")
  io.rename("logs/worker.log", "logs/worker.2027-01-08.log")
  append("logs/worker.1.log", "c\n")
  append("logs/worker.log", "two\n")
  runner.settle()
  expect io.list_names("out") == [".logmask", "worker.1.log", "worker.log"]
  expect io.read_text("out/worker.1.log") == "a\nb\nc\n"
  expect io.read_text("out/worker.log") == "one\ntwo\n"
}

type RotationStep = write_line | rename | copy_and_truncate | round | settle | restart

test "however its rotated files are named, a log has one copy, with each line once and in order" (
  naming: Naming,
  steps: [RotationStep; 20],
) {
  set_up("secret abc\n")
  log: Path = "logs/my.app.log"
  append(naming.of(0), "from before it was first seen\n")
  append(log, "first\n")
  var runner: Runner? = start(), expected = "first\n"
  settle: List<RotationStep> = [:settle]
  for number, step in settle + steps[..] + settle {
    match step {
      :write_line => {
        append(log, "line {number}\n")
        expected.add("line {number}\n")
      }
      :rename => io.rename(log, naming.of(number))
      :copy_and_truncate => io.copy_file(log, naming.of(number))
      :round => if edit runner is some(running) { running.catch_up() }
      :settle => if edit runner is some(running) { running.settle() }
      :restart => {
        runner = none
        runner = start()
      }
    }

    if step is :rename | :copy_and_truncate { io.open_to_write(log).resize(0) }
  }

  expect io.list_names("out") == [".logmask", "my.app.log"]
  expect io.read_text("out/my.app.log") == expected
}

// The cost of an idle round

fn listings() -> Int {
  Fs.list.calls.size + Fs.list_with_stat.calls.size + FileInfo.read_folder.calls.size
}

fn listings_in_an_idle_round(edit runner: Runner) -> Int {
  runner.catch_up()
  before = listings()
  _ = runner.round()
  listings() - before
}

test "an empty log doesn't make each round list the folder again" {
  set_up("secret abc\n")
  append("logs/app.log", "one\n")
  var runner = start()
  for_one_log = listings_in_an_idle_round(edit runner)
  append("logs/web.log", "")
  expect listings_in_an_idle_round(edit runner) == for_one_log > 0
}

type Idle = unchanged | removed | truncated | renamed | renamed_and_created | copied_and_truncated

test "an idle round lists the folder once, whatever has become of its logs" (fates: [Idle; 3]) {
  set_up("secret abc\n")
  append("logs/app.log", "one\n")
  var runner = start()
  for_one_log = listings_in_an_idle_round(edit runner)
  for number, fate in fates {
    log: Path = "logs/{number}.log"
    append(log, "one\n")
    runner.catch_up()
    if fate is :removed { io.remove(log) }
    if fate is :renamed | :renamed_and_created { io.rename(log, "{log}.1") }
    if fate is :copied_and_truncated { io.copy_file(log, "{log}.1") }
    if fate is :truncated | :renamed_and_created | :copied_and_truncated {
      io.open_to_write(log).resize(0)
    }
  }

  expect listings_in_an_idle_round(edit runner) == for_one_log
}

// The whole loop, against a model

type Name = app | web
type Word = ant | bee | cow

type Step =
  | log(Name, Word)
  | add_entry(Word)
  | replace_list(Word)
  | break_list
  | round
  | restart(forgets: Bool)

fn copy_of(name: Name) -> Text {
  io.read_text("out/{name.name}.log") catch io.Error { reason: :missing, .. } { "" }
}

// What the copies should hold, worked out from the spec alone.
type Model {
  logged: Map<Name, List<Word>> = Map(),
  listed: Set<Word> = Set.of([Word.ant]),
  is_broken: Bool = false,
  will_forget: Bool = false,
  masked: Set<Word> = Set(),
  copies: Map<Name, Text> = Map(),
}

fn Model.list(self) -> Text {
  @listed.map(word => "secret {word.name}\n").join("") + if @is_broken { "oops\n" } else { "" }
}

fn Model.round(edit self) {
  if @is_broken { return }
  if @will_forget { @masked = Set() }
  @will_forget = false
  @masked.add_all(@listed)
  for name, words in @logged {
    lines = words.map(word => if @masked.has(word) { "«{word.name}»\n" } else { "{word.name}\n" })
    @copies[name] = with_stand_ins(lines.join(""))
  }
}

test "the copies follow the logs and the list, and stand still in a pause" (steps: [Step; 20]) {
  var model = Model {}
  set_up(model.list())
  var runner: Runner? = start()
  for step in steps {
    match step {
      :log(name, word) => {
        append("logs/{name.name}.log", "{word.name}\n")
        model.logged.get_or_insert(name, []).push(word)
      }
      :add_entry(word) => model.listed.add(word)
      :replace_list(word) => model.listed = Set.of([word])
      :break_list => {}
      :round => {
        if edit runner is some(running) { running.catch_up() }
        model.round()
      }
      :restart(forgets) => {
        runner = none  // This gives up its locks.
        runner = start(forgets)
        model.will_forget = forgets
      }
    }

    if step is :add_entry(_) | :replace_list(_) | :break_list {
      model.is_broken = step is :break_list
      io.save("masks", model.list())
    }

    for name in Name.all { expect copy_of(name) == (model.copies.get(name) else "") }
  }
}
