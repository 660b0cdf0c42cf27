fn exons(strand: Strand, ends: [(Int, Int)]) -> Exons? {
  Exons.of(strand, ends.map(((start, end)) => Span { start, end }))
}

test "the message runs through the exons in the direction of reading" {
  forward = exons(:forward, [(10, 13), (20, 22)]) else panic("in order")
  expect List.filled_by(5, i => forward.position_of(i)) == [10, 11, 12, 20, 21]
  backward = exons(:reverse, [(10, 13), (20, 22)]) else panic("in order")
  expect List.filled_by(5, i => backward.position_of(i)) == [21, 20, 12, 11, 10]
  expect backward.offset_of(12) == 2
  expect backward.offset_of(each(9, 13, 19, 22)) is none
}

test "exons that are missing, touching or out of order are refused" {
  expect exons(:forward, []) is none
  expect exons(:forward, [(10, 13), (13, 15)]) is none
  expect exons(:reverse, [(20, 22), (10, 13)]) is none
}
