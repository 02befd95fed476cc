// Secrets, and text after a loss. The masker's other tests are in src/fields.tests,
// src/shapes.tests and src/tags.tests.
import ./helpers { rules_of, test_key }
import ./masker_checks { check, check_gaps, mask }
import ./plain

test "a secret is replaced wherever it is, always by the same stand-in" {
  check("secret hunter2\n", "hunter2, xhunter2x Hunter2\n", "«hunter2», x«hunter2»x Hunter2\n")
  check("secret pässe\n", "é pässe\n", "é «pässe»\n")
}

test "overlapping secrets are both fully covered" {
  check("secret abcd\nsecret cdef\n", "-abcdef-", "-«abcd»«cdef»-")
  check("secret aba\n", "-ababa-", "-«aba»«aba»-")
  check("secret abcd\nsecret bc\nsecret ab\nsecret cd\n", "-abcd-abc-", "-«abcd»-«ab»«bc»-")
}

test "an ending that might start a secret is held back, and no more than that" {
  check("secret hunter2\n", "a hunt", "a ")
  check("secret hunter2\n", "a hunts", "a hunts")
  check("secret hunter2\n", "a hunter2", "a «hunter2»")
  check("secret ab\nsecret abc\n", "-ab", "-")
  check("secret abcd\nsecret cdef\n", "-abcde", "-«abcd»")
}

test "bytes that aren't text pass through" {
  var masker = Masker.new()
  expect masker.feed(rules_of("secret a\n"), [0, 0xff, '\r', '\n']) == [0, 0xff, '\r', '\n']
}

// With so few letters, secrets often overlap.
type Letter = a | b | c

data Word { first: Letter, rest: List<Letter> }

fn spell(letters: [Letter]) -> Text { letters.map(letter => letter.name).join("") }

test "secrets are masked as the plain version does, however the writes are divided" (
  words: List<Word>,
  writes: List<List<Letter>>,
) {
  secrets = words.map(word => word.first.name + spell(word.rest.first_items(3)))
  entries = Set.of(secrets.map(text => Entry { kind: :secret, text }))
  texts = writes.map(letters => spell(letters)) + ["\n"]
  expect mask(Rules.new(entries, test_key), texts.map(text => text.bytes)).bytes
    == plain.mask(entries, texts.join(""))
}

test "the rest of a line after a gap gets one stand-in, along with what was held back" {
  (text, expected) = each(
    ("one\n|two\nthree\n", "one\n«two»\nthree\n"),
    ("x ab|y pin=1 abcd\r\nabcd\n", "x «aby pin=1 abcd\r»\n«abcd»\n"),
    ("pin=\"1 2|3\" x\n", "pin=\"«1 23\" x»\n"),
    ("x |y|z\n", "x «yz»\n"),
    ("x abcde|y\n", "x «abcd»«cdey»\n"),
    ("x ab|\n", "x «ab»\n"),
    ("x |\ny\n|\n", "x \ny\n\n"),
    ("x |y", "x "),
  )

  check_gaps("field pin\nsecret abcd\nsecret cdef\n", text, expected)
}
