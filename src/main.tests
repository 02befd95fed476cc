// These tests run the real main on a simulated machine.
import file_details
import server/scenarios {
  CommandResult, HostProcess, count_writes_containing, main_host, power_loss, read_file,
  run_command, set_disk_fault, start_command, wait, write_file,
}
import sim
import ./helpers { Style, follow_as_older_version, rotate, test_key, with_stand_ins }

with scenarios

const arguments = "--list masks --logs logs --copies out --state state"
const list = "field account\nsecret hunter2\n"

fn with_machine(scene: fn()) {
  scenarios.run(main, autostart: false, files: [("masks", list), ("logs/app.log", "")], () => {
    on_machine(() => {
      io.make_private_folders("state")
      io.save_private("state/key", test_key)
    })

    scene()
  })
}

fn on_machine(step: fn() fails io.Error) {
  main_host().run_function(() => step() catch e { panic("{e}") })
}

fn append(path: Path, text: Str) { on_machine(() => file_details.append(path, text, 0o644)) }

// Gives a rotated file time to go quiet, and the program time to finish its work.
fn settle() { wait(3s) }

fn launch(options: Str = "") -> HostProcess {
  process = start_command("{arguments} {options}".trim())
  settle()
  process
}

fn stop(process: HostProcess) {
  process.signal(:kill)
  _ = process.wait_for_exit(1s)
}

fn expect_copy(name: Str, pattern: Str) {
  settle()
  expect read_file("out/{name}") == with_stand_ins(pattern)
}

fn expect_only_copies(names: [Str]) {
  on_machine(() => {
    expect io.list_names("out").join(" ") == ".logmask {names.join(" ")}"
  })
}

fn inode_of(path: Path) -> Int? {
  main_host().run_function(() => (io.stat(path) catch e { panic("{e}") })?.inode)
}

type Breakage = removed | emptied | mistyped | half_written | denied | folder

fn break_list(breakage: Breakage) {
  on_machine(() => match breakage {
    :removed => io.remove("masks")
    :emptied => io.save("masks", "")
    :mistyped => io.save("masks", "{list}sesame\n")
    :half_written => io.save("masks", "{list}secret sesame")
    :denied => file_details.chmod("masks", 0)
    :folder => {
      io.make_folders("folder")
      expect io.swap("folder", "masks")
    }
  })
}

// Following a log

test "a secret that's split across writes and a restart never shows" {
  with_machine(() => {
    process = launch()
    append("logs/app.log", "account=42 said hun")
    expect_copy("app.log", "account=«42» said ")
    append("logs/app.log", "te")
    expect_copy("app.log", "account=«42» said ")

    stop(process)
    append("logs/app.log", "r2 to the hunter\n")
    _ = launch()
    expect_copy("app.log", "account=«42» said «hunter2» to the hunter\n")
    expect read_file("logs/app.log") == "account=42 said hunter2 to the hunter\n"
  })
}

test "a match that's split across a restart and a rotation never shows" {
  with_machine(() => {
    append("masks", "digits 8\ndigits 10-11\ncard\niban\nprefix eyJ\nprefix sk_live_\n")
    process = launch()
    append("logs/app.log", "pay 4111 1111 ")
    expect_copy("app.log", "pay ")

    stop(process)
    _ = launch()
    on_machine(() => io.rename("logs/app.log", "logs/app.log.1"))
    append("logs/app.log", "1111 1111 ok\nref 12345678")
    expect_copy("app.log", "pay «4111111111111111» ok\nref ")
    append("logs/app.log", "9\n")
    expect_copy("app.log", "pay «4111111111111111» ok\nref 123456789\n")
  })
}

test "a write or a new entry is acted on at once, without waiting for the timer" {
  with_machine(() => {
    _ = launch()
    for secret in ["one", "two", "three"] {
      append("logs/app.log", "{secret}\n")
      wait(200ms)
      expect read_file("out/app.log") is some(text) and text.contains(secret)

      on_machine(() => io.save("masks", io.read_text("masks") + "secret {secret}\n"))
      wait(200ms)
      expect read_file("out/app.log") is some(rebuilt) and not rebuilt.contains(secret)
    }
  })
}

test "a field is masked across a truncation even if its writer doesn't append" {
  with_machine(() => {
    append("logs/app.log", "one\nacco")
    _ = launch()
    on_machine(() => rotate(:copy_and_truncate))
    on_machine(() => io.open_to_write("logs/app.log").write_at(8, "unt=42\n"))
    expect_copy("app.log", "one\naccount=«42»\n")
  })
}

test "a line whose start was lost is hidden, and stays so in a rebuild" {
  with_machine(() => {
    append("logs/app.log", "one\nsaid hunt")
    stop(launch())
    append("logs/app.log", "er2\ntwo acco")
    on_machine(() => io.open_to_write("logs/app.log").resize(0))
    append("logs/app.log", "unt=12345678\nthree\n")

    process = launch()
    expect process.stderr().count("truncated or removed") == 1
    expect_copy("app.log", "one\nsaid «huntunt=12345678»\nthree\n")
    if each(false, true) {
      stop(process)
      _ = launch()
    }

    on_machine(() => io.remove("out/app.log"))
    expect_copy("app.log", "one\nsaid «huntunt=12345678»\nthree\n")
  })
}

test "there's one warning of late writes to a file that's been left" {
  with_machine(() => {
    append("logs/app.log", "one\n")
    process = launch()
    on_machine(() => rotate(:rename))
    append("logs/app.log", "new\n")
    wait(3s)
    append("logs/app.log.1", "late\n")
    wait(1s)
    append("logs/app.log.1", "later\n")
    expect_copy("app.log", "one\nnew\n")
    expect process.stderr().count(`"app.log": lines were missed`) == 1
  })
}

// Which names are logs

test "new logs are picked up, if their names match" {
  with_machine(() => {
    _ = launch("--match *.out")
    append("logs/web.out", "hunter2\n")
    expect_copy("web.out", "«hunter2»\n")
    expect read_file("out/app.log") is none
  })
}

test "a compressed file or a link is never copied, and that's said once" {
  with_machine(() => {
    append("logs/app.log.1.gz", "packed")
    on_machine(() => file_details.make_symlink("../masks", "logs/link.log"))
    process = launch("--match *")
    expect read_file("out/app.log.1.gz") is none and read_file("out/link.log") is none
    expect process.stderr().count("it's left out") == 2
  })
}

test "a link that's left out is followed once a regular file takes its name" {
  with_machine(() => {
    on_machine(() => {
      io.remove("logs/app.log")
      file_details.make_symlink("../masks", "logs/app.log")
    })

    process = launch()
    expect read_file("out/app.log") is none

    on_machine(() => io.remove("logs/app.log"))
    append("logs/app.log", "hunter2\n")
    expect_copy("app.log", "«hunter2»\n")
    expect process.stderr().count(`"app.log": it's left out`) == 1
  })
}

test "no kind of compressed file is copied, and nor is a name that begins with a dot" {
  with_machine(() => {
    for name in ["a.gz", "a.bz2", "a.xz", "a.zst", "a.lz4", "a.zip", "a.Z", ".hidden"] {
      append("logs/{name}", "text\n")
    }

    _ = launch("--match {each("*", ".*")}")
    on_machine(() => {
      expect io.list_names("out").all(name => name is ".logmask" | "app.log")
      expect io.list_names("state/logs").all(name => name == "app.log")
    })
  })
}

test "a .tgz, .GZ or .lzma file is left out, and an older version's copy of it is withdrawn" {
  with_machine(() => {
    names = ["pay-2026.tgz", "pay.GZ", "pay.lzma"]
    if each(false, true) {
      stop(launch())
      on_machine(() => for name in names { follow_as_older_version(name) })
    }

    for name in names { append("logs/{name}", "packed\n") }
    append("logs/pay.log", "account=12345678 typed hunter2\n")

    process = launch("--match pay*")
    expect_copy("pay.log", "account=«12345678» typed «hunter2»\n")
    for name in names {
      expect read_file("out/{name}") is none
      expect process.stderr().count("\"{name}\": it's left out, since it's compressed") == 1
    }
  })
}

test "a log that's rotated to app.1.log has just one copy" {
  with_machine(() => {
    append("logs/app.log", "one acco")
    process = launch()
    on_machine(() => io.rename("logs/app.log", "logs/app.2.log"))
    append("logs/app.log", "unt=12345678\n")
    wait(2s)
    on_machine(() => io.rename("logs/app.log", "logs/app.1.log"))
    append("logs/app.log", "three\n")
    expect_copy("app.log", "one account=«12345678»\nthree\n")
    expect_only_copies(["app.log"])
    expect process.stderr().count("app.1.log") == 1 and process.stderr().count("app.2.log") == 1
  })
}

test "app.1.log is read if it was rotated unseen, but with no worker.log, worker.1.log is a log" {
  with_machine(() => {
    append("logs/app.log", "one\n")
    stop(launch())
    on_machine(() => io.rename("logs/app.log", "logs/app.2.log"))
    append("logs/app.1.log", "two\n")
    append("logs/app.log", "three\n")
    append("logs/worker.1.log", "w\n")
    _ = launch()
    expect_copy("app.log", "one\ntwo\nthree\n")
    expect_copy("worker.1.log", "w\n")
    expect_only_copies(["app.log", "worker.1.log"])
  })
}

// Adding and removing entries

test "a new entry rebuilds the copies that show it, even from files that are long gone" {
  with_machine(() => {
    append("logs/app.log", "key sesame\n")
    append("logs/gone.log", "sesame\n")
    append("logs/web.log", "hunter2\n")
    stop(launch())
    on_machine(() => io.remove("logs/gone.log"))
    process = launch()
    on_machine(() => io.remove("logs/app.log"))
    append("logs/app.log", "rotated\n")
    expect_copy("app.log", "key sesame\nrotated\n")
    unaffected = inode_of("out/web.log")

    append("masks", "secret sesame\n")
    append("logs/app.log", "sesame again\n")
    expect_copy("app.log", "key «sesame»\nrotated\n«sesame» again\n")
    expect_copy("gone.log", "«sesame»\n")
    expect inode_of("out/web.log") == unaffected
    expect process.stderr().contains(`"app.log": the copy is withdrawn`)
    expect not process.stderr().contains(`"web.log": the copy is withdrawn`)
  })
}

test "a new entry is masked even if it takes the place of others" {
  with_machine(() => {
    append("logs/app.log", "hunter2 sesame7\n")
    _ = launch()
    write_file("masks", each("field account\nsecret sesame7\n", "secret sesame7\n"))
    expect_copy("app.log", "«hunter2» «sesame7»\n")
  })
}

test "a line that's logged after its entry is saved is never written unmasked" {
  with_machine(() => {
    _ = launch()
    append("masks", "secret sesame\n")
    append("logs/app.log", "open sesame\n")
    expect count_writes_containing("open sesame") == 1
    expect_copy("app.log", "open «sesame»\n")
    expect count_writes_containing("open sesame") == 2  // The second is to the archive.
  })
}

test "a new shape rebuilds just the copies that it changes, and stays until it's forgotten" {
  (entry, value) = each(
    ("digits 8", "12345678"),
    ("card", "4111111111111111"),
    ("iban", "GB29NWBK60161331926819"),
    ("prefix eyJ", "eyJ12345678"),
  )

  with_machine(() => {
    write_file("masks", "field account\n")
    append("logs/a.log", "GET /accounts/{value}\n")
    append("logs/b.log", "account={value}\n")
    var process = launch()
    expect_copy("a.log", "GET /accounts/{value}\n")
    unaffected = inode_of("out/b.log")

    append("masks", "{entry}\n")
    expect_copy("a.log", "GET /accounts/«{value}»\n")
    expect process.stderr().count("withdrawn") == 1
    expect process.stderr().contains(`"a.log": the copy is withdrawn`)

    write_file("masks", "field account\n")
    stop(process)
    process = launch()
    expect_copy("a.log", "GET /accounts/«{value}»\n")
    expect not process.stderr().contains("withdrawn")

    stop(process)
    process = launch("--forget-removed")
    expect_copy("a.log", "GET /accounts/{value}\n")
    expect_copy("b.log", "account=«{value}»\n")
    expect inode_of("out/b.log") == unaffected and not process.stderr().contains("b.log")
  })
}

test "a new shape withdraws a copy whose unfinished line may be the start of a match" {
  with_machine(() => {
    append("logs/app.log", "one\npay 4111 1111 ")
    _ = launch()
    expect_copy("app.log", "one\npay 4111 1111 ")
    append("masks", "card\n")
    expect_copy("app.log", "one\npay ")
    append("logs/app.log", "1111 1111\n")
    expect_copy("app.log", "one\npay «4111111111111111»\n")
  })
}

test "an entry that's removed stays masked until a start with --forget-removed" {
  with_machine(() => {
    append("logs/app.log", "hunter2\n")
    process = launch()
    write_file("masks", "field account\nsecret other\n")
    append("logs/app.log", "hunter2\n")
    expect_copy("app.log", "«hunter2»\n«hunter2»\n")

    stop(process)
    _ = launch("--forget-removed")
    expect_copy("app.log", "hunter2\nhunter2\n")
  })
}

test "a restart on a half-saved list unmasks nothing, unless it's told to forget" {
  with_machine(() => {
    append("masks", "field authorization\n")
    append("logs/app.log", "one hunter2\n")
    stop(launch())

    write_file("masks", "field account\n")
    var process = launch()
    append("logs/app.log", "two hunter2\n")
    expect_copy("app.log", "one «hunter2»\ntwo «hunter2»\n")
    expect process.stderr().count("2 removed entries are kept") == 1
    expect not process.stderr().contains("hunter2") and not process.stderr().contains("withdrawn")
    stop(process)

    process = launch("--forget-removed")
    expect_copy("app.log", "one hunter2\ntwo hunter2\n")
    expect process.stderr().count("2 removed entries are dropped") == 1
    expect not process.stderr().contains("hunter2")
    stop(process)

    expect not launch().stderr().contains("removed")
    expect_copy("app.log", "one hunter2\ntwo hunter2\n")
  })
}

test "there's a warning of a copy that new entries can't reach" {
  with_machine(() => {
    append("logs/old.log", "sesame\n")
    stop(launch())
    on_machine(() => {
      io.remove("logs/old.log")
      io.remove_tree(if each(false, true) { "state" } else { "state/logs/old.log" })
    })

    messages = launch().stderr()
    expect messages.count("new entries won't reach it") == 1 and messages.contains("old.log")
    expect_copy("old.log", "sesame\n")
  })
}

// Pauses

test "output pauses while the list is broken, and nothing is lost to a rotation meanwhile" {
  with_machine(() => {
    append("logs/app.log", "one\n")
    var process = launch()
    break_list(each(Breakage.all))
    if each(false, true) {
      stop(process)
      process = launch()
    }

    append("logs/app.log", "two sesame\n")
    on_machine(() => io.remove("logs/app.log"))
    append("logs/app.log", "three\n")
    expect_copy("app.log", "one\n")
    expect process.stderr().count("output is paused") == 1
    expect not process.stderr().contains("sesame")

    on_machine(() => {
      io.remove("masks")
      io.save("masks", "{list}secret sesame\n")
    })

    expect_copy("app.log", "one\ntwo «sesame»\nthree\n")
  })
}

test "a shape that's written wrongly pauses output, and is reported by its line's number alone" {
  line = each(
    "digits",
    "digits 3",
    "digits 9-8",
    "digits 8-65",
    "digits 8-",
    "digits eight",
    "card 16",
    "iban GB",
    "prefix",
  )
  with_machine(() => {
    process = launch()
    append("masks", "{line}\n")
    append("logs/app.log", "one\n")
    expect_copy("app.log", "")
    expect process.stderr().contains("output is paused") and process.stderr().contains("line 3:")
    expect not line.words().any(word => word.size > 1 and process.stderr().contains(word))

    write_file("masks", "card\n")
    expect_copy("app.log", "one\n")
  })
}

// Tags

const card_list = "field account\ndigits 8\ncard\niban\n"

test "a card that's split across a restart gets its tag along with its stand-in" {
  with_machine(() => {
    write_file("masks", card_list)
    process = launch("--last-four")
    append("logs/app.log", "pay 4012 8888 8888 1881")
    expect_copy("app.log", "pay ")

    stop(process)
    _ = launch("--last-four")
    append("logs/app.log", " 12/29\n")
    expect_copy("app.log", "pay «4012888888881881»[ends:1881] 12/29\n")
  })
}

test "--last-four lasts for one run, and only rebuilds the copies that it changes" {
  with_machine(() => {
    write_file("masks", card_list)
    append("logs/a.log", "card 4012888888881881\n")
    append("logs/b.log", "account=12345678\n")
    stop(launch())
    unaffected = inode_of("out/b.log")

    for (options, tag, withdrawals) in [
      ("--last-four", "[ends:1881]", 1),
      ("--last-four", "[ends:1881]", 0),
      ("", "", 1),
    ] {
      process = launch(options)
      expect_copy("a.log", "card «4012888888881881»{tag}\n")
      expect_copy("b.log", "account=«12345678»\n")
      expect inode_of("out/b.log") == unaffected and not process.stderr().contains("b.log")
      expect process.stderr().count("withdrawn") == withdrawals
      stop(process)
    }
  })
}

test "--last-four changes nothing unless cards are being masked, even by a remembered entry" {
  with_machine(() => {
    write_file("masks", "digits 16\n")
    append("logs/app.log", "card 4012888888881881\n")
    _ = launch("--last-four")
    expect_copy("app.log", "card «4012888888881881»\n")

    append("masks", "card\n")
    settle()
    write_file("masks", "digits 16\n")
    append("logs/app.log", "4012 8888 8888 1881\n")
    expect_copy("app.log", "card «4012888888881881»\n«4012888888881881»[ends:1881]\n")
  })
}

test "a new entry withdraws a copy whose tag shows a part of it" {
  with_machine(() => {
    write_file("masks", card_list)
    append("logs/app.log", "pan=4012888888881881\n")
    _ = launch("--last-four")
    expect_copy("app.log", "pan=«4012888888881881»[ends:1881]\n")
    append("masks", each("field pan\n", "secret 4012888888881881\n", "digits 16\n"))
    expect_copy("app.log", "pan=«4012888888881881»\n")
  })
}

test "a tag that's waiting outlasts a restart and a new entry, and nothing is withdrawn" {
  (rest, expected) = each(("aid\n", "[ends:1881] paid\n"), ("in\n", "«81 pin»\n"))
  with_machine(() => {
    write_file("masks", "card\nsecret 81 pin\n")
    append("logs/app.log", "4012888888881881 p")
    stop(launch("--last-four"))
    process = launch("--last-four")
    append("masks", "secret other\n")
    expect_copy("app.log", "«4012888888881881»")
    append("logs/app.log", rest)
    expect_copy("app.log", "«4012888888881881»{expected}")
    expect not process.stderr().contains("withdrawn")
  })
}

test "a start without --last-four takes the tags away even while the list is broken" {
  with_machine(() => {
    write_file("masks", card_list)
    append("logs/app.log", "4012888888881881\n")
    stop(launch("--last-four"))
    break_list(:removed)
    _ = launch()
    expect read_file("out/app.log") is none
    write_file("masks", card_list)
    expect_copy("app.log", "«4012888888881881»\n")
  })
}

test "--last-four and --forget-removed each do their own job, alone or together" {
  (options, expected) = each(
    ("--last-four", "«hunter2» «4012888888881881»[ends:1881]\n"),
    ("--forget-removed", "hunter2 «4012888888881881»\n"),
    ("--last-four --forget-removed", "hunter2 «4012888888881881»[ends:1881]\n"),
  )

  with_machine(() => {
    write_file("masks", "field password\nfield account\nsecret hunter2\ncard\n")
    append("logs/app.log", "hunter2 4012888888881881\n")
    stop(launch())
    expect_copy("app.log", "«hunter2» «4012888888881881»\n")

    write_file("masks", "card\n")
    _ = launch(options)
    expect_copy("app.log", expected)
  })
}

test "--last-four is in the help, and takes no value" {
  with_machine(() => {
    help = run_command("--help").stdout
    expect help.contains("--last-four") and help.contains("last four digits")
    expect run_command("{arguments} --last-four{each("=4", " 4")}").exit_code == 2
  })
}

// Crashes, disk faults and races

test "a full disk delays the copy, and loses nothing" {
  with_machine(() => {
    process = launch()
    append("logs/app.log", "one hunter2\n")
    set_disk_fault(:full)
    expect_copy("app.log", "")
    expect process.stderr().contains("can't follow it")
    set_disk_fault(:ok)
    expect_copy("app.log", "one «hunter2»\n")
  })
}

test "once a copy has used an entry, no crash or disk fault makes the next run forget it" {
  set_time_limit(120s)
  with_machine(() => {
    append("logs/app.log", "hunter2 sesame\n")
    stop(launch())
    on_machine(() => io.save("masks", "secret sesame\n"))
    simulate(() => stop(launch()))
    was_used = (read_file("out/app.log") else "").contains(with_stand_ins("«sesame»"))

    power_loss()
    write_file("masks", "field account\n")
    _ = launch()
    expect read_file("out/app.log") is some(text) and text.starts_with(with_stand_ins("«hunter2»"))
    if was_used { expect_copy("app.log", "«hunter2» «sesame»\n") }
  })
}

test "no crash or disk fault in a rotation and a rebuild loses, repeats or shows anything" {
  set_time_limit(120s)
  with_machine(() => {
    append("logs/app.log", "one sesame\ntwo hun")
    stop(launch())

    append("logs/app.log", "ter")
    on_machine(() => {
      io.rename("logs/app.log", "logs/app.log.1")
      io.save("logs/app.log", "2\nthree account=42\n")
      io.save("masks", "{list}secret sesame\n")
      io.sync("logs/app.log.1")
    })

    simulate(() => stop(launch()))
    expect not (read_file("out/app.log") else "").contains("hun")

    _ = launch()
    expect_copy("app.log", "one «sesame»\ntwo «hunter2»\nthree account=«42»\n")
  })
}

// Starts the program, and before each of its first file operations in turn, rotates the log and
// finishes the secret that it ends with.
fn check_rotation_at_each_operation(style: Style, last_operation: Int, expected: Str) {
  operation = each(1..=last_operation)
  (_, rotated) = sim.pause_at_file_operation(
    operation,
    1m,
    () => launch(),
    _ => {
      on_machine(() => rotate(style))
      append("logs/app.log", "ter2\n")
    },
  )

  if operation == last_operation { expect rotated is none }  // So none was left out.
  if rotated is not none { expect_copy("app.log", expected) }
}

test "a rotation between any two of the program's file operations loses and repeats nothing" {
  set_time_limit(120s)
  style = each(Style.all)
  with_machine(() => {
    append("logs/app.log", "one\n")
    stop(launch())
    for line in ["two\n", "three\n"] {
      append("logs/app.log", line)
      on_machine(() => rotate(style))
    }

    append("logs/app.log", "four hun")
    check_rotation_at_each_operation(style, 450, "one\ntwo\nthree\nfour «hunter2»\n")
  })
}

test "a log that was last seen empty can be rotated between any two file operations too" {
  set_time_limit(120s)
  style = each(Style.all)
  with_machine(() => {
    stop(launch())
    append("logs/app.log", "one hun")
    check_rotation_at_each_operation(style, 300, "one «hunter2»\n")
  })
}

// The key, the folders and the command line

test "the key is made once, and a value has one stand-in in every log and run" {
  with_machine(() => {
    on_machine(() => io.remove("state/key"))
    append("logs/app.log", "account=42\n")
    stop(launch())
    append("logs/web.log", "account=42\n")
    _ = launch()
    expect read_file("out/app.log") is some(text) and text.starts_with("account=[masked:")
    expect read_file("out/web.log") == read_file("out/app.log")
  })
}

test "each new state gets a key of its own, so nobody else can work out its stand-ins" {
  with_machine(() => {
    append("logs/app.log", "account=42\n")
    for name in ["one", "two"] {
      _ = start_command("--list masks --logs logs --copies {name} --state {name}.state")
    }

    settle()
    copies = ["one", "two"].map(name => read_file("{name}/app.log") else "")
    expect copies.all(text => text.starts_with("account=[masked:"))
    expect copies[0] != copies[1]
  })
}

fn mode_of(path: Path) -> Int? {
  main_host()
    .run_function(() => (file_details.metadata(path, follow: false) catch e { panic("{e}") })?.mode)
}

test "only the copies can be read by other users" {
  with_machine(() => {
    on_machine(() => io.remove_tree("state"))
    _ = launch()
    expect mode_of("state") == 0o700 and mode_of("state/key") == 0o600
    expect mode_of("state/remembered-entries") == 0o600
    expect mode_of("state/logs") == 0o700 and mode_of("state/logs/app.log") == 0o700
    expect mode_of("out/.logmask") == 0o700
    expect mode_of("out") == 0o755 and mode_of("out/app.log") == 0o644
  })
}

fn expect_refusal(command: Str, message: Str) {
  expect run_command(command) == CommandResult { exit_code: 1, stderr: "logmask: {message}\n" }
}

test "it refuses to start where it could destroy logs or share secrets" {
  with_machine(() => {
    stop(launch())
    shared = "--list, --logs and --state can't be in --copies, which is shared"
    expect_refusal("--list masks --logs logs --copies logs --state state", shared)
    expect_refusal("--list masks --logs logs --copies out --state out/state", shared)
    expect_refusal("--list out/masks --logs logs --copies out --state state", shared)
    private = "--logs and --copies can't be in --state"
    expect_refusal("--list masks --logs state/logs --copies out --state state", private)
    expect_refusal("--list masks --logs logs --copies state/out --state state", private)
    expect_refusal(
      "--list masks --logs out --copies logs --state state",
      "--copies has to be an empty folder the first time",
    )
  })
}

test "a bad command line exits with 2" {
  with_machine(() => {
    expect run_command(each("--list masks", "{arguments} --match logs/")).exit_code == 2
  })
}

test "it refuses to start beside another run, or without its key" {
  with_machine(() => {
    process = launch()
    expect_refusal(arguments, "another logmask is using state")
    expect_refusal(
      "--list masks --logs logs --copies out --state other",
      "another logmask is using out",
    )
    stop(process)

    write_file("state/key", "short")
    expect_refusal(arguments, "the key in --state is damaged")
    on_machine(() => io.remove("state/key"))
    expect_refusal(
      arguments,
      "the key is missing from --state, and a new one would change every stand-in",
    )
  })
}
