// Where letters are too small to point at, the tape catches on the first or last letter of an exon.
// That goes by true positions, and never by how far the gaps are shrunk just now.
import ../genetics/span { Position, Span, chromosome_length }
import ./axis { Axis }
import ./frame { Frame, Stretch, finds_the_clicked_letter, is_ordinary }
import ./shrink { find_folds, shrink }

const open_reach_pixels = 6.0
const shrunk_reach_pixels = 32.0

pub type Magnet { ends: List<Position>, open: Frozen<Axis>, shrunk: Frozen<Axis> }

// It takes every exon, from left to right.
pub fn Magnet.new(exons: [Span]) -> Magnet {
  claim every exon in exons {
    result.ends.has(exon.start) and result.ends.has(exon.end - 1)
  }

  claim every end in result.ends {
    any exon in exons { end == exon.start or end == exon.end - 1 }
  }

  var ends = List<Position>()
  for exon in exons {
    ends.push(exon.start)
    ends.push(exon.last())
  }

  Magnet { ends, open: Frozen.of(Axis()), shrunk: Frozen.of(shrink(find_folds(exons), 1.0)) }
}

// Where the tape's end goes for a click at `x`.
pub fn Magnet.letter_near(
  self,
  axis: Frozen<Axis>,
  stretch: Stretch,
  width: F64,
  x: F64,
) -> Position {
  spec clicked = Frame(axis, stretch, width).position_at(x)
  spec shrunk = Frame(@shrunk, stretch, width)
  spec reach = @reach(stretch, width)
  claim result == clicked or shrunk.pixels_between(result, clicked) <= 32.0
  claim result == clicked or (@ends.has(result) and (result - clicked).abs() <= reach)
  claim every end in @ends {
    if catches(end, clicked, reach, shrunk) {
      @ends.has(result) and (result - clicked).abs() <= (end - clicked).abs()
    }
  }

  position = Frame(axis, stretch, width).position_at(x)
  @pull(position, @reach(stretch, width), Frame(@shrunk, stretch, width))
}

// How many letters away an exon's end catches. A letter that can be read has to be taken as it's
// clicked, so nothing catches in a view whose letters the switch would make readable.
fn Magnet.reach(self, stretch: Stretch, width: F64) -> Int {
  open = Frame(@open, stretch, width)
  if open.detail() != :genes or Frame(@shrunk, stretch, width).detail() == :letters { return 0 }
  (open_reach_pixels / open.letter_pixels()).round().to_int_clamped(0, chromosome_length)
}

// Shrinking the gaps widens the exons, so a few letters may then be a long way on the screen.
fn catches(end: Position, position: Position, reach: Int, shrunk: Frame) -> Bool {
  (end - position).abs() <= reach and shrunk.pixels_between(end, position) <= shrunk_reach_pixels
}

fn Magnet.pull(self, position: Position, reach: Int, shrunk: Frame) -> Position {
  // The tape only ever moves to an exon's end that's in reach, and then to the nearest.
  claim result == position or (@ends.has(result) and catches(result, position, reach, shrunk))
  claim every end in @ends {
    if catches(end, position, reach, shrunk) {
      @ends.has(result) and (result - position).abs() <= (end - position).abs()
    }
  }

  in_reach = @ends.filter(end => catches(end, position, reach, shrunk))
  in_reach.min_by(end => (end - position).abs()) else position
}

// Two axes draw the same view, with the gaps shrunk by any two amounts. A click anywhere on the
// same letter puts the tape's end at the same position in both, so a tape has the same length in
// both.
pub proof fn shrinking_keeps_the_ends(
  magnet: Magnet,
  stretch: Stretch,
  width: F64,
  letter: Position,
  axis: Frozen<Axis>,
  x: F64,
  other_axis: Frozen<Axis>,
  other_x: F64,
) {
  require is_ordinary(stretch, width)
  require Frame(axis, stretch, width).is_on(x, letter)
  require Frame(other_axis, stretch, width).is_on(other_x, letter)
  claim magnet.letter_near(axis, stretch, width, x)
    == magnet.letter_near(other_axis, stretch, width, other_x)

  // Both clicks find the letter, and nothing after that depends on the axis.
  finds_the_clicked_letter(axis, stretch, width, x, letter)
  finds_the_clicked_letter(other_axis, stretch, width, other_x, letter)
}

// The tape never jumps away from a letter that can be read, with the gaps open or shrunk.
pub proof fn takes_a_readable_letter(
  magnet: Magnet,
  is_shrunk: Bool,
  stretch: Stretch,
  width: F64,
  x: F64,
) {
  require is_ordinary(stretch, width)

  spec shown = if is_shrunk { magnet.shrunk } else { magnet.open }
  spec drawn = Frame(shown, stretch, width)
  claim if drawn.detail() == :letters and magnet.letter_near(shown, stretch, width, x) returns end {
    end == drawn.position_at(x)
  }
}
