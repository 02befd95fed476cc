// Where a quoted value closes. That depends on how many backslashes came before its opening quote:
//
//     none         "a"  'it''s'  ""a""   a PlainQuote
//     one          \"a\"                 an EscapedQuote
//     two or more  \\\"a\\\"             a NestedQuote, which src/nested_values.stet follows

// One or two quotes opened the value. As many close it, unless they're written twice in a row.
pub type PlainQuote { mark: u8, count: u8, recent: Recent = :quotes(0) } where 1 <= count <= 2

// What has just been read in such a value.
type Recent =
  | quotes(u8)  // this many, leaving out each closing that was written twice
  | backslash
  | backslash_and_quote  // where two quotes stand for one, a backslash escapes both

pub fn PlainQuote.new(mark: u8, count: u8) -> PlainQuote { PlainQuote { mark, count } }

// If this byte shows that the value has been closed, returns how many quotes came after the value.
pub fn PlainQuote.closing_before(self, byte: u8) -> u8? {
  if @recent is :quotes(run) and run >= @count and byte != @mark { run } else { none }
}

pub fn PlainQuote.after(self, byte: u8) -> PlainQuote {
  recent: Recent = match @recent {
    :backslash if byte == @mark and @count == 2 => :backslash_and_quote
    :backslash => :quotes(0)
    // A closing that's written twice is part of the value, so the count starts again after one.
    :quotes(run) if byte == @mark => :quotes((run + 1) % @doubled_closing_size())
    _ if byte == '\\' => :backslash
    else => :quotes(0)
  }

  PlainQuote { ..self, recent }
}

fn PlainQuote.doubled_closing_size(self) -> u8 { 2 * @count }

// The value is in a string that's inside another, so it has been escaped twice. Each backslash of
// its own is written as four, a quote of its own as \\\", and its closing as \".
const own_backslash_size = 4

pub type EscapedQuote {
  mark: u8,
  // How many have just been read, leaving out those that stand for the value's own.
  backslashes: u8 = 0,
}

pub fn EscapedQuote.new(mark: u8) -> EscapedQuote { EscapedQuote { mark } }

pub fn EscapedQuote.is_closed_by(self, byte: u8) -> Bool { byte == @mark and @backslashes == 1 }

pub fn EscapedQuote.after(self, byte: u8) -> EscapedQuote {
  EscapedQuote {
    ..self,
    backslashes: if byte == '\\' { (@backslashes + 1) % own_backslash_size } else { 0 },
  }
}

// It's closed by the next such quote with exactly as many backslashes.
pub data NestedQuote { mark: u8, backslashes: Size }
