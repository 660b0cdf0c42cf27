// A triplet is drawn as one tile, or as two if its letters don't lie together.
import ../genetics/span { Position, Span }

pub data Tile { span: Span, number: Int }

// The tiles for those of the positions that are in a triplet. The positions must be in order.
pub fn tiles(positions: [Position], triplet_on: fn(Int) -> Int?) -> List<Tile> {
  var found = List<Tile>()
  for position in positions {
    number = triplet_on(position) else continue
    if found.last() is some(last) and last.number == number and last.span.end == position {
      found[found.size - 1].span.end += 1
    } else {
      found.push(Tile { span: Span.at(position), number })
    }
  }

  found
}

// Each run of positions that lie together. The positions must be in order.
pub fn runs(positions: [Position]) -> List<Span> {
  var found = List<Span>()
  for position in positions {
    if found.last()?.end == position {
      found[found.size - 1].end += 1
    } else {
      found.push(Span.at(position))
    }
  }

  found
}
