// The ruler's marks are at round true positions, so they bunch up or drop out where a gap is
// shrunk. Each depends only on the room around it, which keeps them from flickering during a drag.
import ../genetics/span { Position, Span, whole_chromosome }
import ./frame { Frame }

const mark_room = 6.0
const label_room = 76.0

pub data Mark { key position: Position, x: F64, has_label: Bool }

pub fn marks(frame: Frame) -> List<Mark> {
  var found = List<Mark>()
  divide(frame, frame.visible(), 0, 1_000_000, edit found)
  found
}

// Marks the ten steps from `start`, and divides again each one that's wide enough.
fn divide(frame: Frame, visible: Span, start: Int, step: Int, edit found: List<Mark>) {
  for digit in 0..10 {
    position = start + digit * step
    if position >= visible.end or position + step <= visible.start { continue }
    has_label = digit > 0 and has_label_at(frame, position, step)
    if digit > 0
        and visible.has(position)
        and (has_label or room(frame, position, step) >= mark_room) {
      found.push(Mark { position, x: frame.center_of(position), has_label })
    }

    if step > 1 and x_of(frame, position + step) - x_of(frame, position) >= 4.0 * mark_room {
      divide(frame, visible, position, step / 10, edit found)
    }
  }
}

// Every step gets a label if there's room. Failing that the even ones do, or else just the fifth.
fn has_label_at(frame: Frame, position: Int, step: Int) -> Bool {
  digit = position / step % 10
  if digit % 2 == 0 { return room(frame, position, 2 * step) >= label_room }
  if room(frame, position, step) >= label_room { return true }
  digit == 5
    and room(frame, position, 5 * step) >= label_room
    and not has_label_at(frame, position - step, step)
    and not has_label_at(frame, position + step, step)
}

// The pixels to the nearer of the two positions that are `reach` away.
fn room(frame: Frame, position: Int, reach: Int) -> F64 {
  x = x_of(frame, position)
  min(x - x_of(frame, position - reach), x_of(frame, position + reach) - x)
}

fn x_of(frame: Frame, position: Int) -> F64 {
  frame.center_of(position.clamp(1, whole_chromosome.last()))
}
