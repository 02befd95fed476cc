// The masking list, which has an entry on each line:
//
//     secret hunter2
//     field account
//     line Cookie
//     digits 10-11
//     card
//     iban
//     prefix sk_live_

pub type Kind =
  | secret           // this exact text, wherever it appears
  | field            // the value after this label
  | line             // the rest of the line after this label
  | digits(Lengths)  // a run of this many digits
  | card             // a payment card's number
  | iban             // an international bank account number
  | prefix           // this exact text, and the rest of the token that it begins

pub data Lengths { least: Int, most: Int } where 4 <= least <= most <= 64

// The text is empty if the kind says all that there is to say.
pub data Entry { kind: Kind, text: Text }

pub table Problem | message: LogLine {
  not_utf8        | "it isn't UTF-8"
  unfinished      | "it has no newline, so it may be half written"
  no_entries      | "the list has no entries, so it may be half written"
  unknown_kind    | "it has to begin with secret, field, line, digits, card, iban, prefix or #"
  no_text         | "there's nothing after its first word"
  extra_text      | "nothing can come after its first word"
  bad_label       | "a label can't have a quote or any of = : , # in it"
  bad_lengths     | "it needs a length N or a range N-M, where 4 <= N <= M <= 64"
  control_byte    | "it has a control character in it"
}

// This holds no text from the list, because it's logged and the line may be a secret.
pub data Invalid { line_number: Int, problem: Problem }

pub Invalid is Shown {
  fn text(self) -> LogLine { "line {@line_number}: {@problem.message}" }
}

// A label with one of these is a slip, such as `field token=` or `field a, b`, that would match
// nothing.
const not_in_labels = ascii_set("=:,#\"'")

const blank = ascii_set(" \t")

fn parse_text(text: Str) -> Text {
  if text.is_empty() { fail Problem.no_text }
  if text.bytes.any(byte => byte < ' ' and byte != '\t') { fail Problem.control_byte }
  text
}

fn parse_label(text: Str) -> Text {
  label = parse_text(text)
  if label.find_in(not_in_labels) is not none { fail Problem.bad_label }
  label.lower_ascii()
}

fn parse_lengths(text: Str) -> Lengths {
  (first, second) = text.cut('-')
  least = first.parse_digits(10) else fail Problem.bad_lengths
  most = (second else first).parse_digits(10) else fail Problem.bad_lengths
  if not 4 <= least <= most <= 64 { fail Problem.bad_lengths }
  Lengths { least, most }
}

fn without_text(kind: Kind, rest: Str) -> Entry {
  if not rest.is_empty() { fail Problem.extra_text }
  Entry { kind, text: "" }
}

fn parse_entry(line: Str) -> Entry {
  word_end = line.find_in(blank) else line.size
  rest = line[word_end..].trim()
  match line[..word_end] {
    "secret" => Entry { kind: :secret, text: parse_text(rest) }
    "field" => Entry { kind: :field, text: parse_label(rest) }
    "line" => Entry { kind: :line, text: parse_label(rest) }
    "digits" => Entry { kind: :digits(parse_lengths(rest)), text: "" }
    "card" => without_text(:card, rest)
    "iban" => without_text(:iban, rest)
    "prefix" => Entry { kind: :prefix, text: parse_text(rest) }
    else => fail Problem.unknown_kind
  }
}

// One bad line makes the whole list invalid, since skipping it would show what it was meant to
// hide.
pub fn parse(contents: [u8]) -> Set<Entry> {
  var entries = Set<Entry>(), line_number = 0
  var rest = contents.strip_prefix("\u{feff}") else contents
  while not rest.is_empty() {
    line_number += 1
    (bytes, some(after)) = rest.cut('\n') else fail Invalid { line_number, problem: :unfinished }
    rest = after
    line = bytes.trim().utf8() else fail Invalid { line_number, problem: :not_utf8 }
    if line.is_empty() or line.starts_with("#") { continue }
    entries.add(parse_entry(line) catch problem { fail Invalid { line_number, problem } })
  }

  if entries.is_empty() {
    fail Invalid { line_number: line_number + 1, problem: :no_entries }
  }

  entries
}
