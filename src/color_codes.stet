// Lets a reader pass over a color code, which is ESC, [, any digits and semicolons, and m.
part of field_reader

// How much of one has been read.
type Code = outside | after_escape | after_bracket

const escape: u8 = 0x1b
const code_parameters = ascii_set("0123456789;")

// Returns none if a color code can't go on with this byte.
fn Code.after(self, byte: u8) -> Code? {
  match self {
    :after_escape if byte == '[' => :after_bracket
    :after_bracket if code_parameters.has(byte) => :after_bracket
    :after_bracket if byte == 'm' => :outside
    else => none
  }
}

fn Reader.may_be_in_code(self, byte: u8) -> Bool { @code is not :outside or byte == escape }

// Returns the reader after a byte that begins or continues a color code. Returns none for any other
// byte, and wherever a code is just text, as it is between quotes.
fn Reader.read_code(self, position: Size, byte: u8) -> Reader? {
  next = position + 1
  if @code.after(byte) is some(code) { return @with_code(code, next) }
  if byte != escape { return none }
  match @step {
    :after_label(_) | :before_value(_) | :bare => @with_code(:after_escape, next)
    :after_backslashes => Reader { ..self, step: :bare, code: :after_escape }
    else => none
  }
}

// Where a value may begin, a code is held back until it's complete.
fn Reader.with_code(self, code: Code, next: Size) -> Reader {
  shows = @step is :after_label(_) or (@step is :before_value(_) and code is :outside)
  if shows { Reader { ..waiting(@step, next), code } } else { Reader { ..self, code } }
}

// If this byte breaks off what began like a color code, counts that as any other bytes. It's at the
// end of `before`.
fn Reader.without_broken_code(self, before: [u8], position: Size, byte: u8) -> Reader {
  if @code is :outside or @code.after(byte) is not none { return self }
  if @step is :after_label(_) { return waiting(:ended, position) }
  if @step is :before_value(:whole_line) {
    return Reader { step: :rest_of_line, start: @start, end: position }
  }

  (_, some(code)) = before.cut_last(escape) else panic("the code was held back")
  match code.cut(';') {
    (_, some(rest)) => Reader { step: :ended, start: @start, end: position - rest.size - 1 }
    (_, none) => Reader { step: :bare, start: @start, end: position }
  }
}

fn strip_last_code(text: [u8]) -> [u8]? {
  rest = try text.strip_suffix("m")
  bracket = try rest.find_last_where(byte => not code_parameters.has(byte))
  rest[..bracket + 1].strip_suffix([escape, '['])
}

fn strip_codes_at_end(text: [u8]) -> [u8] {
  var rest = text
  while strip_last_code(rest) is some(shorter) { rest = shorter }
  rest
}
