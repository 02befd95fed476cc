// Finds the tokens that `prefix` entries match, a byte at a time. A token is a listed prefix and
// the run of characters after it.

part proofs/tokens

import ./cover { Cover, Span, Value }
import ./matcher { Matcher }

const run_characters = ascii_set_where(
  c => c is 'a'..='z' | 'A'..='Z' | '0'..='9' | '-' | '.' | '_' | '~' | '+' | '/' | '='
)

const min_run = 8

pub type Tokens {
  state: matcher.State = matcher.start,
  // The prefixes that the current run comes after. Their tokens will all end together, so each is
  // only kept if it begins before the earlier ones. That leaves a few, whatever a run holds.
  open: List<Span> = [],
  // Where the latest run ends so far, without its trailing periods.
  run_end: Size = 0,
}
  claim every at, span in @open {
    every later in at..@open.size { @open[later].start <= span.start }
  }

spec fn is_run_character(byte: u8) -> Bool {
  byte is 'a'..='z' | 'A'..='Z' | '0'..='9' | '-' | '.' | '_' | '~' | '+' | '/' | '='
}

spec fn is_run(text: [u8], start: Int, end: Int) -> Bool {
  every at in start..end { 0 <= at < text.size and is_run_character(text[at]) }
}

// The text at start..end is this prefix and a run that's long enough. The run may go on.
pub spec fn is_token(text: [u8], prefix: [u8], start: Int, end: Int) -> Bool {
  prefix.size > 0
    and appears_at(text, prefix, start)
    and start + prefix.size + 8 <= end <= text.size
    and is_run(text, start + prefix.size, end)
    and text[end - 1] != '.'
}

pub fn Tokens.new() -> Tokens { Tokens {} }

// Reads the byte at `position`, and covers the longest token that it ends. `before` is the text up
// to that byte.
pub inline fn Tokens.read(
  edit self,
  prefixes: Matcher,
  position: Size,
  byte: u8,
  edit cover: Cover,
  before: ProofOnly<List<u8>>,
) {
  proved require prefixes.is_built() and position == before.size
  proved require @has_read(prefixes, before, cover.found)
    and @is_within(prefixes, cover.frontier, position)
  claim @has_read(prefixes, before + [byte], cover.found)
    and @is_within(prefixes, cover.frontier, position + 1)
  claim cover.extends(old cover, position)

  spec text = before + [byte]
  proof matcher.misses_nothing(prefixes, @state, before, byte)
  proof one_more_byte(before, byte)
  prove run_characters.has(byte) == is_run_character(byte)

  if run_characters.has(byte) {
    if byte != '.' { @run_end = position + 1 }
  } else if not @open.is_empty() {
    if @open.last_where(prefix => prefix.end + min_run <= @run_end) is some(longest) {
      cover.add(Value { start: longest.start, end: @run_end })
    }

    @open.clear()
  }

  prove @has_run_end(text)
  prove are_found(cover.found, prefixes.strings, text)
  prove are_open(@open, prefixes.strings, text, position)

  @state = prefixes.next(@state, byte)
  size = prefixes.matched(@state)
  start = position + 1 - size
  if size > 0 and start < (@open.last()?.start else position + 1) {
    @open.push(Span { start, end: position + 1 })
  }

  prove if size > 0 {
    any span in @open { span.start <= start and span.end <= position + 1 }
  }

  prove are_open(@open, prefixes.strings, text, position + 1)
}

// Returns the first position at which a token may begin that hasn't ended by `end`.
pub fn Tokens.unfinished_from(self, prefixes: Matcher, end: Size) -> Size {
  min(end - prefixes.unfinished(@state), @open.last()?.start else end)
}
