// A triplet is drawn as one tile, or as two if it's split between exons.
import ../genetics/span { Position, Span }
import ../genetics/version { Version, triplet_of }

pub data Tile { span: Span, number: Int }

// The tiles for those of the positions that code for the protein. The positions must be in order.
pub fn tiles(version: Version, positions: [Position]) -> List<Tile> {
  var found = List<Tile>()
  for position in positions {
    number = triplet_of(version.to_coding(position) else continue)
    if found.last() is some(last) and last.number == number and last.span.end == position {
      found[found.size - 1].span.end += 1
    } else {
      found.push(Tile { span: Span.at(position), number })
    }
  }

  found
}
