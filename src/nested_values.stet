// The fields' values that were opened by a quote with two or more backslashes before it, as in JSON
// that's nested more than once. Each runs to the next such quote with exactly as many.
//
// A line can have any number of these open at once, so they're looked up by their quotes. With a
// reader for each, the time would grow faster than the line's size.
import ./cover { Cover, Value }
import ./quotes { NestedQuote }

pub type NestedValues { starts: Map<NestedQuote, Size> = Map() }

pub spec fn NestedValues.is_within(self, from: Int, to: Int) -> Bool {
  every _, start in @starts { from <= start <= to }
}

pub fn NestedValues.new() -> NestedValues { NestedValues {} }

pub inline fn NestedValues.is_empty(self) -> Bool { @starts.is_empty() }

pub fn NestedValues.first_start(self) -> Size? { @starts.values().min() }

// Call this after `read` has had the quote, which may close another value.
pub fn NestedValues.begin(edit self, quote: NestedQuote, start: Size) { @starts[quote] = start }

// Reads the byte at `position`, and covers each value that it ends. `before` is the text up to
// that byte, from at least as far back as `first_start`.
pub fn NestedValues.read(edit self, before: [u8], position: Size, byte: u8, edit cover: Cover) {
  proved require cover.frontier <= position and @is_within(cover.frontier, position)
  claim @is_within(cover.frontier, position) and cover.extends(old cover, position)
  claim every value in cover.found { (old cover.found).has(value) or value.tail_size == 0 }

  if byte is not '"' | '\'' | '\n' { return }
  trailing = count_at_end(before, if byte == '\n' { '\r' } else { '\\' })
  start = if byte == '\n' {
    // The values that aren't closed all end here, so the first one covers the others.
    replace(edit self, NestedValues.new()).first_start()
  } else {
    @starts.swap_remove(NestedQuote { mark: byte, backslashes: trailing })
  }

  end = position - trailing
  if start is some(at) and at < end { cover.add(Value { start: at, end }) }
}

fn count_at_end(text: [u8], byte: u8) -> Size {
  last = text.find_last_where(other => other != byte) else return text.size
  text.size - last - 1
}
