import ./helpers { showing }

test "pixels and positions convert both ways" {
  frame = showing(101, 200)
  expect frame.visible() == Span { start: 101, end: 201 } and frame.full_letters().size == 100
  expect frame.x_of(151) == 500.0 and frame.center_of(101) == 5.0
  expect frame.position_at(9.9) == 101 and frame.position_at(10.0) == 102
}

test "a drag moves the letters with it, and a zoom keeps its letter still" {
  frame = showing(101, 200)
  expect frame.moved(300.0, 200.0, 1.0).visible() == Span { start: 81, end: 181 }
  expect frame.moved(200.0, 0.0, 2.0).visible() == Span { start: 111, end: 161 }
  expect frame.moved(205.0, 0.0, 1000.0).position_at(205.0) == 121
}

test "a frame stays on the chromosome and within its zoom" {
  frame = showing(101, 200)
  expect frame.moved(0.0, 9000.0, 1.0).visible() == Span { start: 1, end: 101 }
  expect frame.zoomed(0.0).visible() == whole_chromosome and not frame.zoomed(0.0).can_zoom(0.5)
  expect frame.zoomed(99.0).letter_pixels().round() == 36.0 and not frame.zoomed(99.0).can_zoom(2.0)
  expect frame.around(chromosome_length, 20.0).full_letters().last() == chromosome_length
}

test "shrinking keeps the same letters in view" {
  expect showing(29_000, 70_000, shrunk_by: each(0.0, 0.5, 1.0)).visible()
    == Span { start: 29_000, end: 70_001 }
}

test "any view shows just its own letters at any stage of shrinking, unless they're too few" (
  near: u16,
  far: Position,
  reach: u16,
  stage: u8,
) {
  for middle in [1 + Int(near), far, chromosome_length - Int(near)] {
    (first, last) = (middle - Int(reach), middle + Int(reach))
    wanted = Span.between(max(first, 1), min(last, chromosome_length))
    for shrunk_by in [1.0, F64(stage) / 255.0, 0.0] {
      frame = showing(first, last, shrunk_by: shrunk_by)
      expect frame.visible().within(wanted) == wanted
      if frame.can_zoom(2.0) { expect frame.visible() == wanted }
    }
  }
}

test "the full letters are those in view that aren't shrunk" (start: u16) {
  frame = showing(29_000 + Int(start), 29_100 + Int(start), shrunk_by: 1.0)
  visible = frame.visible()
  expect frame.full_letters().map(position => Int(position))
    == List.filled_by(visible.size(), i => visible.start + i).filter(at => not frame.is_shrunk(at))
}

test "a click anywhere on a letter finds it, at any zoom and stage of shrinking" (
  first: Position,
  size: u16,
  stage: u8,
) {
  for scale in [0, 1, 40] {
    frame = showing(first, first + Int(size) * scale, shrunk_by: F64(stage) / 255.0)
    visible = frame.visible()
    for letter in visible.start..visible.end by max(visible.size() / 50, 1) {
      (left, right) = (frame.x_of(letter), frame.x_of(letter + 1))
      for part in [0.001, 0.5, 0.9999] {
        expect frame.position_at(left + part * (right - left)) == letter
      }
    }
  }
}
