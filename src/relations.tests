// Whether the passage from 10 to 20 has this relation to the one from `start` to `end`.
fn relates(relation: Relation, start: Position, end: Position) -> Bool {
  candidate = Passages([Span { start: 10, end: 20 }])
  not select(candidate, relation, false, Passages([Span { start, end }])).spans.is_empty()
}

test "a passage contains itself, and is inside itself" {
  expect relates(:containing, 10, 20) and relates(:inside, 10, 20)
  expect relates(:containing, 11, 19) and not relates(:containing, 11, 21)
  expect relates(:inside, 9, 21) and not relates(:inside, 11, 21)
}

test "passages that only touch don't overlap, and are no distance apart" {
  expect relates(:overlapping, 19, 30) and not relates(:overlapping, 20, 30)
  expect relates(:following(0), 5, 10) and relates(:preceding(0), 20, 30)
}

test "a distance counts the characters in between" {
  expect relates(:following(3), 0, 7) and not relates(:following(2), 0, 7)
  expect relates(:preceding(3), 23, 30) and not relates(:preceding(2), 23, 30)
  expect relates(:near(3), 0, 7) and relates(:near(3), 23, 30) and not relates(:near(2), 23, 30)
}

test "an overlapping passage is near, but neither follows nor precedes" {
  expect relates(:near(0), 5, 11)
  expect not relates(:following(99), 5, 11) and not relates(:preceding(99), 19, 30)
}
