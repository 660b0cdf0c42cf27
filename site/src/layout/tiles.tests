test "a run ends wherever a position is skipped" {
  expect runs([]).is_empty()
  expect runs([3, 4, 5, 7, 9, 10]) == [Span.between(3, 5), Span.at(7), Span.between(9, 10)]
}
