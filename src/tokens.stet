// Finds the tokens that `prefix` entries match, a byte at a time. A token is a listed prefix and
// the run of characters after it.
import ./cover { Cover, Span, Value }
import ./matcher { Matcher }

const run_characters = ascii_set_where(
  c => c is 'a'..='z' | 'A'..='Z' | '0'..='9' | '-' | '.' | '_' | '~' | '+' | '/' | '='
)

const min_run = 8

pub type Tokens {
  state: matcher.State = matcher.start,
  // The prefixes that the current run comes after. Their tokens will all end together, so each is
  // only kept if it begins before the earlier ones. That leaves a few, whatever a run holds.
  open: List<Span> = [],
  // Where the latest run ends so far, without its trailing periods.
  run_end: Size = 0,
}

pub fn Tokens.new() -> Tokens { Tokens {} }

// Reads the byte at `position`, and covers the longest token that it ends.
pub inline fn Tokens.read(
  edit self,
  prefixes: Matcher,
  position: Size,
  byte: u8,
  edit cover: Cover,
) {
  if run_characters.has(byte) {
    if byte != '.' { @run_end = position + 1 }
  } else if not @open.is_empty() {
    if @open.last_where(prefix => prefix.end + min_run <= @run_end) is some(longest) {
      cover.add(Value { start: longest.start, end: @run_end })
    }

    @open.clear()
  }

  @state = prefixes.next(@state, byte)
  size = prefixes.matched(@state)
  start = position + 1 - size
  if size > 0 and start < (@open.last()?.start else position + 1) {
    @open.push(Span { start, end: position + 1 })
  }
}

// Returns the first position at which a token may begin that hasn't ended by `end`.
pub fn Tokens.unfinished_from(self, prefixes: Matcher, end: Size) -> Size {
  min(end - prefixes.unfinished(@state), @open.last()?.start else end)
}
