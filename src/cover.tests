fn span(start: Size, end: Size) -> Span { Span { start, end } }

fn value(start: Size, end: Size) -> Value { Value { start, end } }

fn cover_of(values: [Value]) -> Cover {
  var cover = Cover.new()
  for found in values { cover.add(found) }
  cover
}

test "overlapping values are both hidden, and one inside another is not hidden again" {
  var cover = cover_of([value(4, 8), value(3, 4), value(2, 5), value(2, 6), value(4, 8)])
  expect cover.release(9)
    == [:shown(span(0, 2)), :hidden(value(2, 6)), :hidden(value(4, 8)), :shown(span(8, 9))]
}

test "a value at the frontier waits, since a longer one may begin there too" {
  var cover = cover_of([value(2, 4)])
  expect cover.release(2) == [:shown(span(0, 2))]
  cover.add(value(2, 6))
  expect cover.release(6) == [:hidden(value(2, 6))]
}

test "a value that runs past the frontier stays hidden in the next release" {
  var cover = cover_of([value(0, 5)])
  expect cover.release(3) == [:hidden(value(0, 5))]
  expect cover.release(7) == [:shown(span(5, 7))]
}

test "of values with the same start and end, the one that has groups is hidden" {
  card = Value { start: 0, end: 5, has_groups: true }
  var cover = cover_of(each([card, value(0, 5)], [value(0, 5), card]))
  expect cover.release(5) == [:hidden(card)]
}

fn with_tail(start: Size, end: Size) -> Value {
  Value { start, end, has_groups: true, tail_size: 4 }
}

fn tails_of(values: [Value]) -> List<Span> {
  var cover = cover_of(values)
  cover.release(99).filter_map(piece => if piece is :tail(tail) { tail } else { none })
}

test "a tail comes straight after its value" {
  var cover = cover_of([with_tail(1, 9), value(9, 10)])
  expect cover.release(10)
    == [:shown(span(0, 1)), :hidden(with_tail(1, 9)), :tail(span(5, 9)), :hidden(value(9, 10))]
}

test "a tail is left out just when a value that has none overlaps it, or covers its value" {
  start = each(0..14)
  end = each(start + 1..=14)
  is_apart = end <= 6 or 10 <= start
  expect tails_of([with_tail(2, 10), value(start, end)])
    == if is_apart { [span(6, 10)] } else { [] }
}

test "two values that overlap only keep a tail if they end at the same place" {
  start = each(0..14)
  end = each(start + 4..=18)
  is_apart = end <= 4 or 12 <= start
  expect tails_of([with_tail(4, 12), with_tail(start, end)]).size
    == if is_apart { 2 } else if end == 12 { 1 } else { 0 }
}

test "a tail waits until no other value can begin in it" {
  var cover = cover_of([with_tail(0, 10)])
  expect cover.release(1) == [:hidden(with_tail(0, 10))]
  expect cover.release(9).is_empty()
  if each(false, true) {
    expect cover.release(10) == [:tail(span(6, 10))]
  } else {
    cover.add(value(9, 10))
  }

  expect cover.release(11) == [:shown(span(10, 11))]
}
