// Why the search for tokens misses nothing.
part of tokens

// It has read just this text. Each token in it is inside one of these values, or else its run is
// still going.
pub spec fn Tokens.has_read(self, prefixes: Matcher, text: [u8], values: [Value]) -> Bool {
  opaque

  prefixes.is_after(@state, text)
    and @has_run_end(text)
    and are_open(@open, prefixes.strings, text, text.size)
    and are_found(values, prefixes.strings, text)
}

spec fn Tokens.has_run_end(self, text: [u8]) -> Bool {
  @run_end <= text.size
    and every at in @run_end..text.size { text[at] == '.' or not is_run_character(text[at]) }
}

// Of the prefixes that end by `end`, each one whose run is still going has an open one that stands
// for it.
spec fn are_open(open: [Span], prefixes: [Text], text: [u8], end: Int) -> Bool {
  every prefix in prefixes {
    every start: Int {
      if prefix.size > 0
          and appears_at(text, prefix.bytes, start)
          and start + prefix.size <= end
          and is_run(text, start + prefix.size, text.size) {
        any span in open { span.start <= start and span.end <= start + prefix.size }
      }
    }
  }
}

// Each token whose run has ended is inside one of these values.
spec fn are_found(values: [Value], prefixes: [Text], text: [u8]) -> Bool {
  every prefix in prefixes {
    every start: Int, end: Int {
      if is_token(text, prefix.bytes, start, end)
          and not is_run(text, start + prefix.size, text.size) {
        any value in values {
          value.tail_size == 0 and value.start <= start and end <= value.end
        }
      }
    }
  }
}

// Adding values takes nothing away.
pub proof fn keeps_read(
  tokens: Tokens,
  prefixes: Matcher,
  text: [u8],
  values: [Value],
  more: [Value],
) {
  require tokens.has_read(prefixes, text, values), every value in values { more.has(value) }
  claim tokens.has_read(prefixes, text, more)
}

proof fn one_more_byte(text: [u8], byte: u8) {
  claim every prefix: [u8], start: Int {
    if start + prefix.size <= text.size {
      appears_at(text + [byte], prefix, start) == appears_at(text, prefix, start)
    }
  }

  claim every start: Int, end: Int {
    if end <= text.size {
      is_run(text + [byte], start, end) == is_run(text, start, end)
    }
  }

  claim every start in 0..=text.size {
    is_run(text + [byte], start, text.size + 1)
      == (is_run(text, start, text.size) and is_run_character(byte))
  }
}

// No token that hasn't ended by `end` begins before `from`.
pub spec fn Tokens.is_within(self, prefixes: Matcher, from: Int, end: Int) -> Bool {
  prefixes.has_state(@state)
    and from + prefixes.unfinished(@state) <= end
    and every span in @open { from <= span.start and span.end <= end }
}
