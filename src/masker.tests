import ./examples { test_key, with_stand_ins }

fn rules_of(list: Str) -> Rules { Rules.new(masking_list.parse(list), test_key) }

fn mask(rules: Rules, writes: [[u8]]) -> Text {
  var masker = Masker.new(), output = List<u8>()
  for write in writes { output.append(masker.feed(rules, write)) }
  output.utf8_lossy()
}

// Checks the output for the whole text, for a byte at a time, and for every division into two.
fn check(list: Str, text: Str, expected: Str) {
  rules = rules_of(list)
  output = with_stand_ins(expected)
  expect mask(rules, text.bytes.chunks(1).list()) == output
  for at in 0..=text.size {
    expect mask(rules, [text.bytes[..at], text.bytes[at..]]) == output
  }
}

test "a secret is replaced wherever it is, always by the same stand-in" {
  check("secret hunter2\n", "hunter2, xhunter2x Hunter2\n", "«hunter2», x«hunter2»x Hunter2\n")
  check("secret pässe\n", "é pässe\n", "é «pässe»\n")
}

test "overlapping secrets are both fully covered" {
  check("secret abcd\nsecret cdef\n", "-abcdef-", "-«abcd»«cdef»-")
  check("secret aba\n", "-ababa-", "-«aba»«aba»-")
  check("secret abcd\nsecret bc\nsecret ab\nsecret cd\n", "-abcd-abc-", "-«abcd»-«ab»«bc»-")
}

test "an ending that might start a secret is held back, and no more than that" {
  check("secret hunter2\n", "a hunt", "a ")
  check("secret hunter2\n", "a hunts", "a hunts")
  check("secret hunter2\n", "a hunter2", "a «hunter2»")
  check("secret ab\nsecret abc\n", "-ab", "-")
  check("secret abcd\nsecret cdef\n", "-abcde", "-«abcd»")
}

test "bytes that aren't text pass through" {
  var masker = Masker.new()
  expect masker.feed(rules_of("secret a\n"), [0, 0xff, '\r', '\n']) == [0, 0xff, '\r', '\n']
}

// With so few letters, secrets often overlap.
type Letter = a | b | c

data Word { first: Letter, rest: List<Letter> }

fn spell(letters: [Letter]) -> Text { letters.map(letter => letter.name).join("") }

// The slow and obvious way to mask a text that ends with a newline.
fn mask_plainly(secrets: [Text], text: Str) -> Text {
  var found = List<(Int, Int)>()
  for start in 0..text.size {
    for secret in secrets {
      if text[start..].starts_with(secret) { found.push_unique((start, start + secret.size)) }
    }
  }

  var pattern = ""
  for at in 0..text.size {
    for (start, end) in found {
      is_inner = found.any(other => other != (start, end) and other.0 <= start and end <= other.1)
      if start == at and not is_inner { pattern.add("«{text[start..end]}»") }
    }

    if not found.any(((start, end)) => start <= at < end) { pattern.add(text[at..at + 1]) }
  }

  with_stand_ins(pattern)
}

test "secrets are masked as the plain version does, however the writes are divided" (
  words: List<Word>,
  writes: List<List<Letter>>,
) {
  secrets = words.map(word => word.first.name + spell(word.rest.first_items(3)))
  rules = Rules.new(Set.of(secrets.map(text => Entry { kind: :secret, text })), test_key)
  texts = writes.map(letters => spell(letters)) + ["\n"]
  expect mask(rules, texts.map(text => text.bytes)) == mask_plainly(secrets, texts.join(""))
}
