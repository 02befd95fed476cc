// Helpers that the tests of several modules share.
import file_details
import io
import ./archive { Archive, Place }
import ./file_id { FileId }
import ./masker { Rules }
import ./masking_list
import ./stand_ins { StandIns }

pub const test_key: stand_ins.Key = List.filled(stand_ins.key_size, u8('k'))

// Replaces each «value» with its stand-in.
pub fn with_stand_ins(pattern: Str) -> Text {
  var text = ""
  for part in pattern.split_text("»") {
    (shown, hidden) = part.cut_text("«")
    text.add(shown)
    if hidden is some(value) { text.add(StandIns.new(test_key).of(value)) }
  }

  text
}

pub fn rules_of(list: Str, shows_last_four: Bool = false) -> Rules {
  Rules.new(masking_list.parse(list), test_key, shows_last_four)
}

// This is more than is read, masked or reviewed in one round.
pub fn long_text() -> Text { "{"-".repeat(999)}\n".repeat(4500) }

pub type Style = rename | copy_and_truncate

// Rotates logs/app.log to app.log.1, after moving each older file up a number.
pub fn rotate(style: Style) {
  var count = 0
  while io.exists("logs/app.log.{count + 1}") { count += 1 }
  for number in reverse 1..count + 1 {
    io.rename("logs/app.log.{number}", "logs/app.log.{number + 1}")
  }

  match style {
    :rename => io.rename("logs/app.log", "logs/app.log.1")
    :copy_and_truncate => file_details.append("logs/app.log.1", io.read("logs/app.log"), 0o644)
  }

  io.open_to_write("logs/app.log").resize(0)
}

// Leaves a log, its archive, its copy and a draft, as an older version would have if it had
// followed this name. The program has to have set up its folders.
pub fn follow_as_older_version(name: Str) {
  text = "packed\n"
  io.save("logs/{name}", text)
  log = io.open("logs/{name}")
  var saved = Archive.open("state/logs/{name}")
  saved.append(text, Place {
    file_id: FileId.of(log),
    offset: text.size,
    modified: log.stat().modified,
  })

  saved.save()
  io.save("out/{name}", text)
  io.save("out/.logmask/{name}", "pack")
}
