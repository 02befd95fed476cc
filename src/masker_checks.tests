// Ways to run the masker and check its output, for the tests of secrets, fields, shapes and tags.
import ./helpers { rules_of, with_stand_ins }
import ./masker { Masker, Rules }
import ./masking_list { Entry }
import ./plain

// A list with an entry of each usual kind.
pub const usual_list = "field password\nfield account\nsecret hunter2\ncard\n"

pub fn mask(rules: Rules, writes: [[u8]]) -> Text {
  var masker = Masker.new(), output = List<u8>()
  for write in writes { output.append(masker.feed(rules, write)) }
  output.utf8_lossy()
}

// Checks the output for the whole text, for a byte at a time, and for every division into two.
pub fn check(list: Str, text: Str, expected: Str, shows_last_four: Bool = false) {
  rules = rules_of(list, shows_last_four)
  output = with_stand_ins(expected)
  expect mask(rules, text.bytes.chunks(1).list()) == output
  for at in 0..=text.size {
    expect mask(rules, [text.bytes[..at], text.bytes[at..]]) == output
  }
}

// Checks a line, in which «» marks what has to be masked.
pub fn check_line(list: Str, marked: Str) {
  check(list, "{marked.replace("«", "").replace("»", "")}\n", "{marked}\n")
}

// Checks a text in which | marks each gap, whole and a byte at a time.
pub fn check_gaps(list: Str, text: Str, expected: Str, shows_last_four: Bool = false) {
  rules = rules_of(list, shows_last_four)
  for write_size in [1, text.size] {
    var masker = Masker.new(), output = List<u8>()
    for at, part in text.split('|').list() {
      if at > 0 { masker.note_gap() }
      for write in part.bytes.chunks(write_size) { output.append(masker.feed(rules, write)) }
    }

    expect output.utf8_lossy() == with_stand_ins(expected)
  }
}

pub fn expect_as_plain(rules: Rules, entries: Set<Entry>, text: [u8], write_size: Int) {
  expect mask(rules, text.chunks(write_size).list()) == plain.mask(entries, text).utf8_lossy()
}

// A table of the parts that generated texts are made of.
pub trait TextPart { spelling(self) -> Str }

pub fn join<T: TextPart>(parts: [T]) -> Text { parts.map(part => part.spelling()).join("") }

// Returns the output for these parts, which have gaps between them, without its stand-ins.
pub fn shown_of(rules: Rules, parts: [Text]) -> List<u8> {
  var masker = Masker.new(), output = List<u8>()
  for part in parts {
    output.append(masker.feed(rules, part))
    masker.note_gap()
  }

  pieces = output.utf8_lossy().split_text("[masked:").map(piece => "{piece}")
  concat([pieces[0], pieces[1..].map(piece => piece["0123456789abcdef]".size..]).join("")])
}

// Checks that `fewer` is `all` with some bytes left out, or none.
pub fn expect_subsequence(fewer: [u8], all: [u8]) {
  var rest = all
  for byte in fewer {
    expect rest.has(byte)
    rest = rest[rest.find_or_end(byte) + 1..]
  }
}
