fn span(first: Opening, last: Opening) -> Span { Span { first, last } }

expect fewest_places([]).is_empty()

test "spans that only touch share a place, and spans a leaf apart don't" {
  expect fewest_places([span(10, 20), span(0, 10)]) == [10]
  expect fewest_places([span(11, 20), span(0, 10)]) == [10, 20]
}

test "a long span that starts first doesn't hide the short ones inside it" {
  expect fewest_places([span(0, 90), span(40, 45), span(5, 8), span(5, 8)]) == [8, 45]
}
