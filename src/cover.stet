// Decides which bytes of a log are shown, given where its sensitive values are. Positions count
// bytes from the start of the text.
import ./tails { Tails }

pub data Span { start: Size, end: Size } where start < end

// A value that can be written in groups, as a card can, gets the stand-in of its unbroken form.
pub data Value {
  start: Size,
  end: Size,
  has_groups: Bool = false,
  // How many of its last bytes a tag may show. That's 0 for all but a card.
  tail_size: u8 = 0,
} where start < end and start + tail_size <= end

pub fn Value.tail(self) -> Span? {
  if @tail_size > 0 { Span { start: @end - @tail_size, end: @end } } else { none }
}

pub type Piece =
  | shown(Span)    // these bytes go in the copy as they are
  | hidden(Value)  // the stand-in for these bytes goes in the copy
  | tail(Span)     // a tag may show these bytes, which end the value that's just been hidden

pub type Cover {
  // The values that have been found and not yet released, in any order.
  pub readonly values: List<Value> = [],
  // Every byte before this position has been shown or hidden.
  pub readonly done: Size = 0,
  pub readonly tails: Tails = Tails.new(),
  // For proofs: every value that was ever added, every piece that was ever released, and the latest
  // frontier.
  pub readonly found: ProofOnly<List<Value>> = proof_only([]),
  pub readonly released: ProofOnly<List<Piece>> = proof_only([]),
  pub readonly frontier: ProofOnly<Size> = proof_only(0),
}
  // No byte of a value was ever shown, even before that value was found.
  claim every piece in @released {
    if piece is :shown(span) {
      span.end <= @frontier and every value in @found { are_apart(span, value) }
    }
  }

  // Nor did a tail ever show one, unless that value has a tail too, and ends no later.
  claim every piece in @released {
    if piece is :tail(span) {
      span.end <= @frontier and every value in @found { allows_tail(span, value) }
    }
  }

  // A value only gets its tail if all those with tails that overlap it end where it does.
  claim every at, piece in @released {
    if piece is :tail(_) {
      every value in @found { agrees_with(value, @released.get(at - 1)) }
    }
  }
  claim if @tails.waiting is not none {
    every value in @found { @values.has(value) or agrees_with(value, @released.last()) }
  }

  // A tail comes straight after the value that it ends.
  claim every at, piece in @released {
    if piece is :tail(span) { is_tail_of(span, @released.get(at - 1)) }
  }
  claim if @tails.waiting is some(span) { is_tail_of(span, @released.last()) }

  // The pieces make up the whole text as far as `done`, and only values are hidden.
  claim @frontier <= @done == reach(@released, @released.size, 0)
  claim every at, piece in @released { continues(piece, reach(@released, at, 0)) }
  claim every piece in @released {
    if piece is :hidden(value) { @found.has(value) }
  }

  claim every value in @found { is_behind(value, @done, @tails) or @values.has(value) }
  claim every value in @values { @frontier <= value.start and @found.has(value) }

pub spec fn are_apart(span: Span, value: Value) -> Bool {
  span.end <= value.start or value.end <= span.start
}

pub spec fn allows_tail(span: Span, value: Value) -> Bool {
  are_apart(span, value) or (value.tail_size > 0 and value.end <= span.end)
}

spec fn is_tail_of(span: Span, piece: Piece?) -> Bool {
  piece is some(:hidden(value)) and span.start + value.tail_size == span.end == value.end
}

spec fn agrees_with(value: Value, piece: Piece?) -> Bool {
  if piece is some(:hidden(other)) and value.tail_size > 0 {
    value.end <= other.start or other.end <= value.start or value.end == other.end
  }
}

spec fn is_behind(value: Value, done: Int, tails: Tails) -> Bool {
  value.end <= done
    and value.end <= if value.tail_size > 0 { tails.cards_until } else { tails.others_until }
}

// All that's changed since `before` is that values were added, which end by `end`.
pub spec fn Cover.extends(self, before: Cover, end: Int) -> Bool {
  @released == before.released
    and @frontier == before.frontier
    and @tails.waiting == before.tails.waiting
    and (every value in before.found { @found.has(value) })
    and every value in @found { before.found.has(value) or value.end <= end }
}

pub fn Cover.new() -> Cover { Cover {} }

pub fn Cover.add(edit self, value: Value) {
  proved require value.start >= @frontier
  claim @values == old @values + [value]
    and @done == old @done
    and @tails.waiting == old @tails.waiting
  claim @found == old @found + [value] and @released == old @released and @frontier == old @frontier

  @values.push(value)
  @found = proof_only(@found + [value])
}

// Where the first `count` pieces end, if they began at `from`.
spec fn reach(pieces: [Piece], count: Int, from: Int) -> Int {
  match pieces.get(count - 1) {
    some(:shown(span) | :tail(span)) => span.end
    some(:hidden(value)) => value.end
    none => from
  }
}

spec fn continues(piece: Piece, from: Int) -> Bool {
  match piece {
    :shown(span) => span.start == from < span.end
    :hidden(value) => value.start <= from < value.end
    :tail(span) => span.end == from
  }
}

// Returns the pieces that begin before `frontier`. After that, `add` can't be given a value that
// begins there.
//
// Values that overlap each get their own stand-in, so that a value's stand-in never depends on its
// neighbors. One that's wholly inside another needs none. Of two with the same start and end, one
// that has groups is chosen.
//
// A value's tail comes straight after it, but not until `frontier` has passed its end, and only if
// the rule in src/tails.stet allows it.
pub fn Cover.release(edit self, frontier: Size) -> List<Piece> {
  proved require frontier >= @frontier
  claim @released == old @released + result and @frontier == frontier and @found == old @found

  // No byte of a value is shown, however the values overlap.
  claim every piece in result {
    if piece is :shown(span) {
      every value in old @values { span.end <= value.start or value.end <= span.start }
    }
  }

  // Nothing is shown from the ending that's held back, or from what an earlier call dealt with.
  claim every piece in result {
    if piece is :shown(span) { old @done <= span.start < span.end <= frontier }
  }

  // A value is only forgotten once it's behind us, so no later call can show it either.
  claim @done >= old @done and @done >= frontier
  claim every value in old @values { value.end <= @done or @values.has(value) }

  // Only values are hidden.
  claim every piece in result {
    if piece is :hidden(value) { (old @values).has(value) }
  }

  // A tail that wasn't already waiting is in the text that this call deals with.
  claim every piece in result {
    if piece is :tail(span) {
      span == old @tails.waiting or (old @frontier <= span.start and span.end <= frontier)
    }
  }

  claim if @tails.waiting is some(span) {
    span == old @tails.waiting
      or any value in old @values { value.start <= span.start and span.end == value.end }
  }

  // The pieces leave no gap, and go forward, so nothing else is dropped or shown twice.
  claim @done == reach(result, result.size, old @done)
  claim every at, piece in result { continues(piece, reach(result, at, old @done)) }

  @values.sort_by(value => (value.start, -value.end, not value.has_groups))
  var pieces = List<Piece>(), released = 0
  while released < @values.size and @values[released].start < frontier {
    invariant 0 <= released <= @values.size and @done >= old @done
    invariant @done == reach(pieces, pieces.size, old @done)
    invariant every at in 0..released { is_behind(@values[at], @done, @tails) }

    invariant @tails.others_until >= old @tails.others_until
      and @tails.cards_until >= old @tails.cards_until
    invariant if @tails.waiting is some(span) {
      span.end == @done and is_tail_of(span, (@released + pieces).last())
    }

    invariant if @tails.waiting is not none {
      spec last = (@released + pieces).last()
      (every value in @found { @values.has(value) or agrees_with(value, last) })
        and every at in 0..released { agrees_with(@values[at], last) }
    }

    invariant every at, piece in pieces {
      if piece is :tail(_) {
        every value in @found {
          agrees_with(value, (@released + pieces).get(@released.size + at - 1))
        }
      }
    }

    invariant every piece in pieces {
      if piece is :shown(span) {
        old @done <= span.start < span.end <= frontier
          and every value in @values { are_apart(span, value) }
      }
    }

    invariant every at, piece in pieces {
      if piece is :tail(span) {
        span.end <= frontier
          and is_tail_of(span, (@released + pieces).get(@released.size + at - 1))
          and every value in @found { allows_tail(span, value) }
      }
    }

    value = @values[released]
    released += 1
    if @tails.take_settled(value.start) is some(tail) { pieces.push(:tail(tail)) }
    @tails.note(value, @done)
    if value.end <= @done { continue }
    if @done < value.start { pieces.push(:shown(Span { start: @done, end: value.start })) }
    pieces.push(:hidden(value))
    @done = value.end
  }

  @values = copy @values[released..]
  if @tails.take_settled(frontier) is some(tail) { pieces.push(:tail(tail)) }
  if @done < frontier {
    pieces.push(:shown(Span { start: @done, end: frontier }))
    @done = frontier
  }

  prove every piece in pieces {
    if piece is :tail(span) {
      span.end <= frontier and every value in @found { allows_tail(span, value) }
    }
  }

  @released = proof_only(@released + pieces)
  @frontier = proof_only(frontier)
  pieces
}
