import ../genetics/invent { moth }
import ./frame { Frame, Stretch }
import ./shrink { find_folds, shrink }

pub const moth_exons = moth.genes.flat_map(gene => gene.exon_spans())
pub const moth_folds = find_folds(moth_exons)

// The letters from `first` to `last` of the moth's chromosome, across 1,000 pixels.
pub fn showing(first: Int, last: Int, shrunk_by: F64 = 0.0) -> Frame {
  axis = Frozen.of(shrink(moth_folds, shrunk_by))
  Frame(axis, Stretch { from: F64(first), to: F64(last + 1) }, 1000.0)
}
