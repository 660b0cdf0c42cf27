import ../genetics/span { Position }
import ./helpers { showing }

test "a flight starts and ends where it should" (
  a: Position,
  a_size: u16,
  b: Position,
  b_size: u16,
) {
  (from, to) = (showing(a, a + Int(a_size)), showing(b, b + Int(b_size)))
  expect partway(from, to, 0.0).visible() == from.visible()
  expect partway(from, to, 1.0).visible() == to.visible()
}

test "a long flight zooms out on the way" {
  halfway = partway(showing(500_001, 500_100), showing(1_500_001, 1_500_100), 0.5).visible()
  expect halfway.has(600_000) and halfway.has(1_400_000)
}
