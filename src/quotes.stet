// Where a quoted value closes. That depends on how many backslashes came before its opening quote:
//
//     none         "a"  'it''s'  ""a""   a plain Quote
//     one          \"a\"                 an escaped Quote
//     two or more  \\\"a\\\"             a NestedQuote, which src/nested_values.stet follows

// How a value was opened, and what's needed of its latest bytes to know its closing.
pub type Quote = plain(Plain) | escaped(Escaped)

// It's closed by the next such quote with exactly as many backslashes.
pub data NestedQuote { mark: u8, backslashes: Size }

pub fn Quote.of_one(mark: u8) -> Quote { :plain(Plain { mark, count: 1 }) }

pub fn Quote.of_two(mark: u8) -> Quote { :plain(Plain { mark, count: 2 }) }

pub fn Quote.after_backslash(mark: u8) -> Quote { :escaped(Escaped { mark }) }

// If this byte shows that the value has been closed, returns how many bytes ago the value ended.
pub fn Quote.closing_before(self, byte: u8) -> u8? {
  match self {
    :plain(quote) => quote.closing_before(byte)
    :escaped(quote) => quote.closing_before(byte)
  }
}

// Takes in a byte that doesn't show that.
pub fn Quote.after(self, byte: u8) -> Quote {
  match self {
    :plain(quote) => :plain(quote.after(byte))
    :escaped(quote) => :escaped(quote.after(byte))
  }
}

// One or two quotes opened the value. As many close it, unless they're written twice in a row.
data Plain { mark: u8, count: u8, recent: Recent = :quotes(0) } where 1 <= count <= 2

// What has just been read in such a value.
type Recent =
  | quotes(u8)  // this many, leaving out each closing that was written twice
  | backslash
  | backslash_and_quote  // where two quotes stand for one, a backslash escapes both

fn Plain.closing_before(self, byte: u8) -> u8? {
  if @recent is :quotes(run) and run >= @count and byte != @mark { run } else { none }
}

fn Plain.after(self, byte: u8) -> Plain {
  // A closing that's written twice is part of the value, so its last quote starts the count again.
  doubled_closing = 2 * @count
  recent: Recent = match @recent {
    :backslash if byte == @mark and @count == 2 => :backslash_and_quote
    :backslash => :quotes(0)
    :quotes(run) if byte == @mark and run < doubled_closing - 1 => :quotes(run + 1)
    _ if byte == '\\' => :backslash
    else => :quotes(0)
  }

  Plain { ..self, recent }
}

// The value is in a string that's inside another, so it has been escaped twice. Each backslash of
// its own is written as four, a quote of its own as \\\", and its closing as \".
const own_backslash_size = 4

data Escaped {
  mark: u8,
  // How many have just been read, leaving out those that stand for the value's own.
  backslashes: u8 = 0,
}

fn Escaped.closing_before(self, byte: u8) -> u8? {
  if byte == @mark and @backslashes == 1 { 1 } else { none }
}

fn Escaped.after(self, byte: u8) -> Escaped {
  Escaped {
    ..self,
    backslashes: if byte == '\\' { (@backslashes + 1) % own_backslash_size } else { 0 },
  }
}
