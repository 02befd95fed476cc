// Finds the values that are known by their shape alone. Each position is tried in turn as the start
// of one, and the scan waits at the first position that the text so far doesn't settle.
import ./cards
import ./cover { Cover, Value }
import ./ibans
import ./masking_list { Entry, Lengths }

// The shapes that a masking list has.
pub type Shapes { lengths: List<Lengths>, has_cards: Bool, has_ibans: Bool }

pub fn Shapes.new(entries: Set<Entry>) -> Shapes {
  Shapes {
    lengths: entries.filter_map(entry => if entry.kind is :digits(lengths) {
      lengths
    } else {
      none
    }),
    has_cards: entries.any(entry => entry.kind is :card),
    has_ibans: entries.any(entry => entry.kind is :iban),
  }
}

fn Shapes.is_empty(self) -> Bool { @lengths.is_empty() and not @has_cards and not @has_ibans }

// What a text begins with. Only its longest match counts, since the others are inside that one.
type Finding =
  | nothing
  | unsettled  // all of the text looks like the start of a match
  | value(size: Size, has_groups: Bool)

const digits = ascii_set("0123456789")

fn find_digits(text: [u8], listed: [Lengths]) -> Finding {
  size = text.skip(0, digits)
  if size == text.size and listed.any(lengths => size <= lengths.most) { return :unsettled }
  if listed.any(lengths => lengths.least <= size <= lengths.most) { return :value(size, false) }
  :nothing
}

fn find_card(text: [u8]) -> Finding {
  extent = cards.extent(text)
  if extent == text.size { return :unsettled }
  for end in reverse cards.min_digits..extent + 1 {
    if cards.ends_at(text, end) { return :value(end, true) }
  }

  :nothing
}

fn find_iban(text: [u8]) -> Finding {
  extent = ibans.extent(text)
  if extent == text.size { return :unsettled }
  for end in reverse ibans.min_characters..extent + 1 {
    if ibans.ends_at(text, end) { return :value(end, true) }
  }

  :nothing
}

inline fn Shapes.find(self, text: [u8], follows_digit: Bool) -> Finding {
  if @has_ibans and text[0] is 'A'..='Z' { return find_iban(text) }
  if follows_digit or not text[0].is_digit() { return :nothing }

  // A card takes in all of its first run of digits, so no match of `digits` is longer.
  card = if @has_cards { find_card(text) } else { Finding.nothing }
  if card is :nothing { find_digits(text, @lengths) } else { card }
}

pub type Scan {
  // The first position at which a match that hasn't been found yet could begin.
  pub readonly position: Size = 0,
  follows_digit: Bool = false,
}

pub fn Scan.new() -> Scan { Scan {} }

// Goes as far as it can, and covers each match on the way. `rest` is the text from `position` on.
pub fn Scan.read(edit self, shapes: Shapes, rest: [u8], edit cover: Cover) {
  if shapes.is_empty() {
    @position += rest.size
    return
  }

  for at, byte in rest {
    match shapes.find(rest[at..], @follows_digit) {
      :nothing => {}
      :unsettled => return
      :value(size, has_groups) =>
        cover.add(Value { start: @position, end: @position + size, has_groups })
    }

    @position += 1
    @follows_digit = byte.is_digit()
  }
}
