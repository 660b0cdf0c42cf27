// The axis lays the chromosome along a line, on which each letter has a place and a width. Those
// are whole numbers and a letter is never narrower than 1, so however far the gaps are shrunk,
// every place still belongs to exactly one letter.
import ../genetics/span { Edge, Position, Span }

// The width of a letter that isn't shrunk.
pub const full_width = 1000

pub type Width = Int where 1 <= it <= full_width

// The letters from `start` up to the next piece all have this width.
data Piece { start: Edge, place: Int, width: Width } where 0 <= place <= start * full_width

pub type Axis { pieces: List<Piece> }
  claim @pieces.size > 0 and @pieces[0].start == 1 and @pieces[0].place == 0
  claim every j in 0..@pieces.size {
    every i in 0..j {
      @pieces[i].start < @pieces[j].start and @pieces[i].place < @pieces[j].place
    }
  }
  claim every i in 1..@pieces.size {
    @pieces[i].place == @pieces[i - 1].place_of(@pieces[i].start)
  }

fn Piece.place_of(self, edge: Edge) -> Int { @place + (edge - @start) * @width }

// An axis that's true to scale.
pub fn Axis.new() -> Axis {
  Axis { pieces: [Piece { start: 1, place: 0, width: full_width }] }
}

// Narrows a span's letters. It has to be to the right of every span that's been narrowed so far.
pub fn Axis.narrow(edit self, span: Span, width: Width) {
  @add_piece(span.start, width)
  @add_piece(span.end, full_width)
}

fn Axis.add_piece(edit self, start: Edge, width: Width) {
  require start > @pieces[@pieces.size - 1].start

  place = @pieces[@pieces.size - 1].place_of(start)
  @pieces.push(Piece { start, place, width })
}

// Where the left edge of a letter is.
pub fn Axis.place_of(self, edge: Edge) -> Int {
  claim 0 <= result <= edge * full_width

  @pieces[@pieces.partition_point(piece => piece.start <= edge) - 1].place_of(edge)
}

// The true position of the letter that's drawn at a place.
pub fn Axis.position_at(self, place: Int) -> Int {
  require place >= 0

  piece = @pieces[@pieces.partition_point(other => other.place <= place) - 1]
  piece.start + (place - piece.place) / piece.width
}

// Every letter takes up some room, and pointing anywhere in that room gives its true position.
pub proof fn finds_the_letter(axis: Axis, position: Position, place: Int) {
  claim axis.place_of(position) < axis.place_of(position + 1)
  claim if axis.place_of(position) <= place < axis.place_of(position + 1) {
    axis.position_at(place) == position
  }
}

// Letters are drawn in their true order.
pub proof fn keeps_order(axis: Axis, left: Edge, right: Edge) {
  require left <= right
  claim axis.place_of(right) - axis.place_of(left) >= right - left
  decreases right - left

  if left < right { keeps_order(axis, left + 1, right) }
}
