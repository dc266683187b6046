fn passages(bounds: [(Int, Int)]) -> Passages {
  Passages(bounds.map(((start, end)) => Span { start, end }))
}

test "spans that overlap, nest, repeat or touch become one passage" {
  joined = passages([(20, 22), (0, 6), (4, 9), (1, 2), (4, 9), (9, 10), (11, 12)])
  expect joined == passages([(0, 10), (11, 12), (20, 22)])
  expect joined.spans.size == 3
  expect joined.characters() == 13
  expect passages([]).characters() == 0
}

test "passages combine by character, up to the last position" {
  last = max_interview_size
  (a, b) = (passages([(0, 10), (20, last)]), passages([(3, 5), (8, 25)]))
  expect a.union(b) == passages([(0, last)])
  expect a.intersection(b) == passages([(3, 5), (8, 10), (20, 25)])
  expect a.difference(b) == passages([(0, 3), (5, 8), (25, last)])
  expect a.difference(a).spans.is_empty()
}
