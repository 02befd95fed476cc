// Finds the values that are known by their shape alone. Each position is tried in turn as the start
// of one, and the scan waits at the first position that the text so far doesn't settle.
import ./cover { Cover, Span }
import ./masking_list { Entry, Lengths }

// The shapes that a masking list has.
pub type Shapes { lengths: List<Lengths> }

pub fn Shapes.new(entries: Set<Entry>) -> Shapes {
  Shapes {
    lengths: entries.filter_map(entry => if entry.kind is :digits(lengths) {
      lengths
    } else {
      none
    }),
  }
}

fn Shapes.is_empty(self) -> Bool { @lengths.is_empty() }

// What a text begins with.
type Finding =
  | nothing
  | unsettled  // all of the text looks like the start of a match
  | value(size: Size)

const digits = ascii_set("0123456789")

fn find_digits(text: [u8], listed: [Lengths]) -> Finding {
  size = text.skip(0, digits)
  if size == text.size and listed.any(lengths => size <= lengths.most) { return :unsettled }
  if listed.any(lengths => lengths.least <= size <= lengths.most) { :value(size) } else { :nothing }
}

fn Shapes.find(self, text: [u8], follows_digit: Bool) -> Finding {
  if follows_digit or not text[0].is_digit() { return :nothing }
  find_digits(text, @lengths)
}

pub type Scan {
  // The first position at which a match that hasn't been found yet could begin.
  pub readonly position: Size = 0,
  follows_digit: Bool = false,
}

pub fn Scan.new() -> Scan { Scan {} }

// Goes as far as it can, and covers each match on the way. `rest` is the text from `position` on.
pub fn Scan.read(edit self, shapes: Shapes, rest: [u8], edit cover: Cover) {
  if shapes.is_empty() {
    @position += rest.size
    return
  }

  for at, byte in rest {
    match shapes.find(rest[at..], @follows_digit) {
      :nothing => {}
      :unsettled => return
      :value(size) => cover.add(Span { start: @position, end: @position + size })
    }

    @position += 1
    @follows_digit = byte.is_digit()
  }
}
