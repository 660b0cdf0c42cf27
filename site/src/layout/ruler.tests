import ./helpers { showing }

fn labels(frame: Frame) -> List<Int> {
  marks(frame).filter(mark => mark.has_label).map(mark => Int(mark.position))
}

test "labels go up in ones, twos or fives, as there's room" {
  expect labels(showing(1001, 1100)) == List.filled_by(10, i => 1010 + 10 * i)
  expect labels(showing(1001, 1200)) == List.filled_by(10, i => 1020 + 20 * i)
  expect labels(showing(1001, 1400)) == List.filled_by(8, i => 1050 + 50 * i)
}

test "each mark is over its true letter, and labels never collide" (
  first: Position,
  size: u16,
  is_shrunk: Bool,
) {
  frame = showing(first, first + Int(size), shrunk_by: if is_shrunk { 1.0 } else { 0.0 })
  for mark in marks(frame) { expect frame.position_at(mark.x) == mark.position }

  labeled = marks(frame).filter(mark => mark.has_label)
  expect labeled.size >= 2
  for i in 1..labeled.size { expect labeled[i].x - labeled[i - 1].x >= 76.0 }
}
