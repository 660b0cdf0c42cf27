import ../genetics/span { Position }
import ./axis { Axis, finds_the_letter }

// The two ends of the measuring tape. It holds true positions, and knows nothing of the drawing.
pub data Measurement { from: Position, to: Position }

// Neighbors are 1 apart.
pub fn Measurement.distance(self) -> Int { (@to - @from).abs() }

// Wherever an axis draws two letters, and whichever parts of them are pointed at, the tape gives
// their true distance. So every axis gives the same answer.
pub proof fn shrinking_keeps_distances(axis: Axis, a: Position, b: Position, on_a: Int, on_b: Int) {
  require axis.place_of(a) <= on_a < axis.place_of(a + 1)
  require axis.place_of(b) <= on_b < axis.place_of(b + 1)
  claim Measurement { from: axis.position_at(on_a), to: axis.position_at(on_b) }.distance()
    == max(a, b) - min(a, b)

  finds_the_letter(axis, a, on_a)
  finds_the_letter(axis, b, on_b)
}
