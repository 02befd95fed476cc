test "each kind of entry is read, and labels lose their case" {
  entries = parse("# Payments\n\nsecret Open  Sesame #1\nfield Account No\nline\tCookie\n")
  expect entries.keys() == [
    Entry { kind: :secret, text: "Open  Sesame #1" },
    Entry { kind: :field, text: "account no" },
    Entry { kind: :line, text: "cookie" },
  ]
}

test "a byte-order mark, CR LF and stray blanks don't become part of a secret" {
  expect parse("\u{feff}  secret  abc \r\n") == parse("secret abc\n")
}

test "a mistake is reported by its line" {
  expect parse("field a\nsecert b\n") fails Invalid { line_number: 2, problem: :unknown_kind }
  expect parse("secret \n") fails Invalid { line_number: 1, problem: :no_text }
  expect parse("field token=\n") fails Invalid { line_number: 1, problem: :bad_label }
  expect parse("line a # why\n") fails Invalid { line_number: 1, problem: :bad_label }
  expect parse("secret a\rsecret b\n") fails Invalid { line_number: 1, problem: :control_byte }
  expect parse([0xff, '\n']) fails Invalid { line_number: 1, problem: :not_utf8 }
}

test "a label can't have punctuation that would keep it from matching, but a secret can" {
  mark = each("=", ":", ",", "#", "\"", "'")
  expect parse("{each("field", "line")} a{mark}b\n") fails Invalid { problem: :bad_label, .. }
  expect parse("secret a{mark}\tb\n").keys() == [Entry { kind: :secret, text: "a{mark}\tb" }]
}

test "a list that may be half written is invalid" {
  expect parse("") fails Invalid { problem: :no_entries, .. }
  expect parse("# Payments\n") fails Invalid { problem: :no_entries, .. }
  expect parse("field a\nsecret hun") fails Invalid { line_number: 2, problem: :unfinished }
}

test "no list gives an entry that's empty or spans lines" (text: Text) {
  entries = parse("{each("secret", "field", "line", "prefix")} {text}\n") catch _ { return }
  expect entries.all(entry => not entry.text.is_empty() and not entry.text.contains("\n"))
}

test "digits takes a length or a range, from 4 to 64" {
  (text, least, most) =
    each(("4", 4, 4), ("8-8", 8, 8), ("08", 8, 8), ("4-64", 4, 64), ("64", 64, 64))
  expect parse("digits {text}\n").keys()
    == [Entry { kind: :digits(Lengths { least, most }), text: "" }]
}

test "any other form of digits is a mistake" {
  text = each(
    "",
    "3",
    "9-8",
    "8-65",
    "8-",
    "eight",
    "65",
    "3-8",
    "-8",
    "+8",
    "8-+9",
    "8 - 9",
    "8 9",
    "4-5-6",
    "8 # why",
    "18446744073709551624",
  )
  expect parse("field a\ndigits {text}\n") fails Invalid { line_number: 2, problem: :bad_lengths }
}

test "card and iban take nothing after them, and can be the only entry" {
  expect parse("iban\n").keys() == [Entry { kind: :iban, text: "" }]
  expect parse("card \n").keys() == [Entry { kind: :card, text: "" }]
  expect parse(each("card 16\n", "card # why\n", "iban GB\n")) fails Invalid {
    problem: :extra_text,
    ..,
  }
}

test "a prefix is written as a secret is" {
  expect parse("prefix  Key: #a= \r\n").keys() == [Entry { kind: :prefix, text: "Key: #a=" }]
  expect parse("prefix\n") fails Invalid { problem: :no_text, .. }
  expect parse("prefix a\rb\n") fails Invalid { problem: :control_byte, .. }
}
