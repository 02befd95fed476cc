import ./helpers { test_key }

// The plain masker and the claims both take `of` on trust, so these answers don't come from it.
test "all of a long value goes into its stand-in, as Python's hmac module says" {
  expect StandIns.new(test_key).of("0123456789".repeat(10_000)) == "[masked:1911c23a66b1af51]"
}

test "tokens that differ in any one byte, or only in case, get different stand-ins" {
  keyed = StandIns.new(test_key)
  token = "a".repeat(300)
  tokens = List.filled_by(300, at => "{token[..at]}A{token[at + 1..]}") + [token]
  expect Set.of(tokens.map(value => keyed.of(value))).size == tokens.size
}
