// With so few letters, strings often overlap and repeat.
type Letter = a | b | c

fn spell(letters: [Letter]) -> Text { letters.map(letter => letter.name).join("") }

fn check_every_position(strings: [Text], text: Str) {
  matcher = Matcher.new(copy strings)
  expect matcher.finds_any_in(text)
    == strings.any(string => string.size > 0 and text.contains(string))

  var state = start
  for at, byte in text.bytes {
    state = matcher.next(state, byte)
    var matched = 0, unfinished = 0
    for size in 1..=at + 1 {
      ending = text[at + 1 - size..at + 1]
      if strings.any(string => string == ending) { matched = size }
      if strings.any(string => string.size > size and string.starts_with(ending)) {
        unfinished = size
      }
    }

    expect matcher.matched(state) == matched
    expect matcher.unfinished(state) == unfinished
  }
}

test "it agrees with trying every ending" (strings: List<List<Letter>>, text: List<Letter>) {
  check_every_position(strings.map(letters => spell(letters)), spell(text))
}

test "a string is found inside a longer one that's unfinished" {
  check_every_position(["abcdx", "bc", "cde", "cde", "deed"], "abcdeedeed abcdx")
}

test "with no strings, nothing matches" { check_every_position([], "abc") }
