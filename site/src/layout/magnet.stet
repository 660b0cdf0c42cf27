// Where letters are too small to point at, the tape catches on the first or last letter of an exon.
// That goes by true positions, and never by how far the gaps are shrunk just now.
import ../genetics/span { Position, Span, chromosome_length }
import ./axis { Axis }
import ./frame { Frame, Stretch }
import ./shrink { find_folds, shrink }

const reach_pixels = 6.0

pub type Magnet { ends: List<Position>, open: Frozen<Axis>, shrunk: Frozen<Axis> }

// It takes every exon, from left to right.
pub fn Magnet.new(exons: [Span]) -> Magnet {
  var ends = List<Position>()
  for exon in exons {
    ends.push(exon.start)
    ends.push(exon.last())
  }

  Magnet { ends, open: Frozen.of(Axis()), shrunk: Frozen.of(shrink(find_folds(exons), 1.0)) }
}

// Where the tape's end goes for a click at `x`.
pub fn Magnet.letter_near(
  self,
  axis: Frozen<Axis>,
  stretch: Stretch,
  width: F64,
  x: F64,
) -> Position {
  @pull(Frame(axis, stretch, width).position_at(x), @reach(stretch, width))
}

// How many letters away an exon's end catches. A letter that can be read has to be taken as it's
// clicked, so nothing catches in a view whose letters the switch would make readable.
fn Magnet.reach(self, stretch: Stretch, width: F64) -> Int {
  open = Frame(@open, stretch, width)
  if open.detail() != :genes or Frame(@shrunk, stretch, width).detail() == :letters { return 0 }
  (reach_pixels / open.letter_pixels()).round().to_int_clamped(0, chromosome_length)
}

fn Magnet.pull(self, position: Position, reach: Int) -> Position {
  match @ends.min_by(end => (end - position).abs()) {
    some(end) if (end - position).abs() <= reach => end
    else => position
  }
}
