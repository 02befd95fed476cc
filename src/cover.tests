fn span(start: Size, end: Size) -> Span { Span { start, end } }

fn value(start: Size, end: Size) -> Value { Value { start, end } }

fn cover_of(values: [Value]) -> Cover {
  var cover = Cover.new()
  for found in values { cover.add(found) }
  cover
}

test "overlapping values are both hidden, and one inside another is not hidden again" {
  var cover = cover_of([value(4, 8), value(3, 4), value(2, 5), value(2, 6), value(4, 8)])
  expect cover.release(9)
    == [:shown(span(0, 2)), :hidden(value(2, 6)), :hidden(value(4, 8)), :shown(span(8, 9))]
}

test "a value at the frontier waits, since a longer one may begin there too" {
  var cover = cover_of([value(2, 4)])
  expect cover.release(2) == [:shown(span(0, 2))]
  cover.add(value(2, 6))
  expect cover.release(6) == [:hidden(value(2, 6))]
}

test "a value that runs past the frontier stays hidden in the next release" {
  var cover = cover_of([value(0, 5)])
  expect cover.release(3) == [:hidden(value(0, 5))]
  expect cover.release(7) == [:shown(span(5, 7))]
}

test "of values with the same start and end, the one that has groups is hidden" {
  card = Value { start: 0, end: 5, has_groups: true }
  var cover = cover_of(each([card, value(0, 5)], [value(0, 5), card]))
  expect cover.release(5) == [:hidden(card)]
}
