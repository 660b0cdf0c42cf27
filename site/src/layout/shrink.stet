// Which gaps shrink, and by how much.
import ../genetics/span { Span, whole_chromosome }
import ./axis { Axis, Width, full_width }

// These letters at each end of a gap keep their size, so that its splice signals can be clicked.
const margin = 8
const longest_short_gap = 100

// The middle of each long gap, given every exon from left to right. The stretches between genes and
// at the chromosome's ends count as gaps too.
pub fn find_folds(exons: [Span]) -> List<Span> {
  starts = [whole_chromosome.start] + exons.map(exon => exon.end)
  ends = exons.map(exon => exon.start) + [whole_chromosome.end]
  var folds = List<Span>()
  for i, start in starts {
    if ends[i] - start > longest_short_gap {
      folds.push(Span { start: start + margin, end: ends[i] - margin })
    }
  }

  folds
}

// `amount` goes from 0, which is true to scale, to 1, which is fully shrunk.
pub fn shrink(folds: [Span], amount: F64) -> Axis {
  var axis = Axis()
  for fold in folds {
    width = F64(full_width) * (1.0 - amount) + F64(narrowest(fold)) * amount
    axis.narrow(fold, width.round().to_int_clamped(1, full_width))
  }

  axis
}

// A shrunk fold takes the room of 16 letters, and one more for each 200 that it has.
fn narrowest(fold: Span) -> Width { full_width * 16 / fold.size() + full_width / 200 }
