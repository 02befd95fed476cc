fn span(start: Size, end: Size) -> Span { Span { start, end } }

fn cover_of(values: [Span]) -> Cover {
  var cover = Cover.new()
  for value in values { cover.add(value) }
  cover
}

test "overlapping values are both hidden, and one inside another is not hidden again" {
  var cover = cover_of([span(4, 8), span(3, 4), span(2, 5), span(2, 6), span(4, 8)])
  expect cover.release(9)
    == [:shown(span(0, 2)), :hidden(span(2, 6)), :hidden(span(4, 8)), :shown(span(8, 9))]
}

test "a value at the frontier waits, since a longer one may begin there too" {
  var cover = cover_of([span(2, 4)])
  expect cover.release(2) == [:shown(span(0, 2))]
  cover.add(span(2, 6))
  expect cover.release(6) == [:hidden(span(2, 6))]
}

test "a value that runs past the frontier stays hidden in the next release" {
  var cover = cover_of([span(0, 5)])
  expect cover.release(3) == [:hidden(span(0, 5))]
  expect cover.release(7) == [:shown(span(5, 7))]
}
