// The rule for tags. A card is a value that has a *tail*, which is the bytes that its tag would
// show. It gets the tag unless:
//
// 1. a value that isn't a card overlaps the tail, or
// 2. a card that ends somewhere else overlaps any part of it.
import ./cover { Span, Value }

pub type Tails {
  // The tail of the last value that was hidden, until every value that could overlap it is known.
  pub readonly waiting: Span? = none,
  // Of the values so far, no card ends after the first position, and no other after the second.
  pub readonly cards_until: Size = 0,
  pub readonly others_until: Size = 0,
}

pub fn Tails.new() -> Tails { Tails {} }

// Call this for each value in the order of their starts, with the longest first. The earlier ones
// have been hidden as far as `hidden_until`.
pub inline fn Tails.note(edit self, value: Value, hidden_until: Size) {
  is_card = value.tail_size > 0
  if value.end > hidden_until {
    // It gets the next stand-in. Any earlier card that it overlaps ends sooner (rule 2).
    @waiting = if value.start < @cards_until { none } else { value.tail() }
  } else if is_card and value.end < hidden_until {
    // It's inside the value whose tail is waiting, and ends sooner (rule 2).
    @waiting = none
  }

  if is_card {
    @cards_until = max(@cards_until, value.end)
  } else {
    @others_until = max(@others_until, value.end)
  }
}

// Every value that begins before `position` has been noted. If that settles the waiting tail, this
// takes it, and returns it if it may be shown (rule 1).
pub inline fn Tails.take_settled(edit self, position: Size) -> Span? {
  tail = try @waiting
  if position < tail.end { return none }
  @waiting = none
  if @others_until <= tail.start { tail } else { none }
}
