// Finds the values that are known by their shape alone. Each position is tried in turn as the start
// of one, and the scan waits at the first position that the text so far doesn't settle.
import ./cards
import ./cover { Cover, Value }
import ./ibans
import ./masking_list { Entry, Kind, Lengths }

// The shapes that a masking list has.
pub type Shapes { lengths: List<Lengths>, has_cards: Bool, has_ibans: Bool }

pub spec fn Shapes.has(self, kind: Kind) -> Bool {
  match kind {
    :digits(lengths) => @lengths.has(lengths)
    :card => @has_cards
    :iban => @has_ibans
    else => false
  }
}

// The text has this word at `at`, or has a start of it there and then ends.
pub spec fn may_have(text: [u8], word: [u8], at: Int) -> Bool {
  0 <= at
    and every offset in 0..min(word.size, text.size - at) { text[at + offset] == word[offset] }
}

// The word is a match at `at`, or more text could make it one.
pub spec fn Shapes.may_match(self, text: [u8], word: [u8], at: Int) -> Bool {
  may_have(text, word, at)
    and @is_match(word, text.get(at - 1) is some('0'..='9'), text.get(at + word.size))
}

// The word is a match of `card` at `at`, or more text could make it one.
pub spec fn Shapes.may_be_card(self, text: [u8], word: [u8], at: Int) -> Bool {
  @has_cards
    and cards.is_card(word)
    and may_have(text, word, at)
    and text.get(at - 1) is not some('0'..='9')
    and text.get(at + word.size) is not some('0'..='9')
}

spec fn Shapes.is_match(self, word: [u8], follows_digit: Bool, next: u8?) -> Bool {
  is_number = is_digit_run(word, @lengths) or (@has_cards and cards.is_card(word))
  (is_number and not follows_digit and next is not some('0'..='9'))
    or (@has_ibans and ibans.is_iban(word) and next is not some('A'..='Z' | '0'..='9'))
}

// Of the shapes, only `card` matches this word.
pub spec fn Shapes.is_only_card(self, word: [u8]) -> Bool {
  cards.is_card(word) and not is_digit_run(word, @lengths)
}

spec fn is_digit_run(word: [u8], listed: [Lengths]) -> Bool {
  (every byte in word { byte.is_digit() })
    and any lengths in listed { lengths.least <= word.size <= lengths.most }
}

pub fn Shapes.new(entries: Set<Entry>) -> Shapes {
  claim every entry in entries {
    if entry.kind is :digits(_) | :card | :iban { result.has(entry.kind) }
  }

  Shapes {
    lengths: entries.filter_map(entry => if entry.kind is :digits(lengths) {
      lengths
    } else {
      none
    }),
    has_cards: entries.any(entry => entry.kind is :card),
    has_ibans: entries.any(entry => entry.kind is :iban),
  }
}

fn Shapes.is_empty(self) -> Bool { @lengths.is_empty() and not @has_cards and not @has_ibans }

// What a text begins with. Only its longest match counts, since the others are inside that one.
type Finding =
  | nothing
  | unsettled  // all of the text looks like the start of a match
  | digits(size: Size)
  | card(size: Size)
  | iban(size: Size)

// Nothing is shown of a match of this size.
spec fn Finding.covers(self, word_size: Int) -> Bool {
  self is :unsettled or (self is :digits(size) | :card(size) | :iban(size) and size >= word_size)
}

spec fn Finding.is_within(self, text: [u8]) -> Bool {
  if self is :digits(size) | :card(size) | :iban(size) { 0 < size <= text.size }
}

const digits = ascii_set("0123456789")

fn find_digits(text: [u8], listed: [Lengths]) -> Finding {
  claim result.is_within(text) and result is :nothing | :unsettled | :digits(_)
  claim every word: [u8] {
    if is_digit_run(word, listed)
        and may_have(text, word, 0)
        and text.get(word.size) is not some('0'..='9') {
      result.covers(word.size)
    }
  }

  size = text.skip(0, digits)
  if size == text.size and listed.any(lengths => size <= lengths.most) { return :unsettled }
  if listed.any(lengths => lengths.least <= size <= lengths.most) { return :digits(size) }
  :nothing
}

fn find_card(text: [u8]) -> Finding {
  claim result.is_within(text) and result is :nothing | :unsettled | :card(_)
  claim if result is :card(size) { size < text.size and not text[size].is_digit() }
  claim every word: [u8] {
    if cards.is_card(word)
        and may_have(text, word, 0)
        and text.get(word.size) is not some('0'..='9') {
      result.covers(word.size)
    }
  }

  extent = cards.extent(text)
  if extent == text.size { return :unsettled }
  for end in reverse cards.min_digits..extent + 1 {
    if cards.ends_at(text, end) { return :card(end) }
  }

  :nothing
}

fn find_iban(text: [u8]) -> Finding {
  claim result.is_within(text) and result is :nothing | :unsettled | :iban(_)
  claim every word: [u8] {
    if ibans.is_iban(word)
        and may_have(text, word, 0)
        and text.get(word.size) is not some('A'..='Z' | '0'..='9') {
      result.covers(word.size)
    }
  }

  extent = ibans.extent(text)
  if extent == text.size { return :unsettled }
  for end in reverse ibans.min_characters..extent + 1 {
    if ibans.ends_at(text, end) { return :iban(end) }
  }

  :nothing
}

inline fn Shapes.find(self, text: [u8], follows_digit: Bool) -> Finding {
  claim result.is_within(text)
  claim if result is :card(size) {
    text[0].is_digit() and size < text.size and not text[size].is_digit()
  }

  claim every word: [u8] {
    if may_have(text, word, 0) and @is_match(word, follows_digit, text.get(word.size)) {
      result.covers(word.size)
    }
  }

  claim every word: [u8] {
    if not follows_digit and @may_be_card(text, word, 0) { result is :unsettled | :card(_) }
  }

  if @has_ibans and text[0] is 'A'..='Z' { return find_iban(text) }
  if follows_digit or not text[0].is_digit() { return :nothing }

  // A card takes in all of its first run of digits, so no match of `digits` is longer.
  card = if @has_cards { find_card(text) } else { Finding.nothing }
  if card is :nothing { find_digits(text, @lengths) } else { card }
}

pub type Scan {
  // The first position at which a match that hasn't been found yet could begin.
  pub readonly position: Size = 0,
  follows_digit: Bool = false,
}

// Every match that begins before `position` is inside one of these values, whatever comes next.
// That value has no tail, unless the match is only a card. A card also ends one that has a tail.
pub spec fn Scan.has_found(self, shapes: Shapes, text: [u8], values: [Value]) -> Bool {
  opaque

  claim if result { @position <= text.size }

  @position <= text.size
    and (shapes.is_empty() or @follows_digit == (text.get(@position - 1) is some('0'..='9')))
    and every at in 0..@position {
      every word: [u8] {
        if shapes.may_match(text, word, at) {
          any value in values {
            value.start <= at
              and at + word.size <= value.end
              and (value.tail_size == 0 or shapes.is_only_card(word))
          }
        }
      }
    }
    and every at in 0..@position {
      every word: [u8] {
        if shapes.may_be_card(text, word, at) { has_card(values, at, at + word.size) }
      }
    }
}

spec fn has_card(values: [Value], start: Int, end: Int) -> Bool {
  any value in values {
    value.tail_size > 0 and value.start == start and value.end == end
  }
}

pub fn Scan.new() -> Scan { Scan {} }

// Goes as far as it can, and covers each match on the way. `rest` is the text from `position` on.
pub fn Scan.read(
  edit self,
  shapes: Shapes,
  rest: [u8],
  edit cover: Cover,
  text: ProofOnly<List<u8>>,
) {
  proved require cover.frontier <= @position and @has_found(shapes, text, cover.found)
  proved require rest == text[@position..]
  claim @position >= old @position and @has_found(shapes, text, cover.found)
  claim cover.extends(old cover, text.size)

  if shapes.is_empty() {
    @position += rest.size
    return
  }

  for at, byte in rest {
    invariant @position == old @position + at and @has_found(shapes, text, cover.found)

    match shapes.find(rest[at..], @follows_digit) {
      :nothing => {}
      :unsettled => return
      :digits(size) => cover.add(Value { start: @position, end: @position + size })
      :iban(size) => cover.add(Value { start: @position, end: @position + size, has_groups: true })
      :card(size) => cover_card(shapes, rest[at..], @position, size, edit cover)
    }

    @position += 1
    @follows_digit = byte.is_digit()
  }
}

// `text` begins at `start` with a card of this size.
fn cover_card(shapes: Shapes, text: [u8], start: Size, size: Size, edit cover: Cover) {
  proved require cover.frontier <= start and size < text.size and not text[size].is_digit()
  claim cover.extends(old cover, start + text.size)
  claim any value in cover.found { value.start == start and value.end == start + size }
  claim every end in 0..=size {
    if cards.is_card(text[..end]) and not text[end].is_digit() {
      has_card(cover.found, start, start + end)
    }
  }

  claim every word: [u8] {
    if is_digit_run(word, shapes.lengths)
        and may_have(text, word, 0)
        and text.get(word.size) is not some('0'..='9') {
      any value in cover.found {
        value.tail_size == 0 and value.start == start and start + word.size <= value.end
      }
    }
  }

  cover.add(card_value(start, text[..size]))

  // A shorter card is inside this one, but it has to keep a tag from showing the wrong ending.
  for end in cards.min_digits..size {
    invariant cover.extends(old cover, start + text.size)
      and has_card(cover.found, start, start + size)

    if cards.ends_at(text, end) { cover.add(card_value(start, text[..end])) }
  }

  // So is a match of `digits`, which has to keep a tag from showing it.
  if find_digits(text, shapes.lengths) is :digits(run) {
    cover.add(Value { start, end: start + run })
  }
}

fn card_value(start: Size, card: [u8]) -> Value {
  Value { start, end: start + card.size, has_groups: true, tail_size: u8(cards.tail_size(card)) }
}
