// An insertion or a deletion, which geneticists call an indel, and what it breaks.
import ./bases { Base }
import ./exons { Exons }
import ./span { Edge, Position, Span, chromosome_length }
import ./version { Version }

// It takes out the letters from `start` up to `end`, or else puts `letters` in at `start`. Those
// are the forward strand's, from left to right.
pub data Indel { start: Edge, end: Edge, letters: List<Base> }
  where start <= end and (start == end) == (letters.size > 0)

pub fn Indel.deleting(span: Span) -> Indel {
  Indel { start: span.start, end: span.end, letters: [] }
}

pub fn Indel.inserting(edge: Edge, take letters: List<Base>) -> Indel {
  require letters.size > 0

  Indel { start: edge, end: edge, letters }
}

pub fn Indel.is_insertion(self) -> Bool { @start == @end }

// The number of letters that it deletes or inserts.
pub fn Indel.size(self) -> Int { @end - @start + @letters.size }

// Letters inserted at the chromosome's right end have none to their right.
pub fn Indel.nearest_letter(self) -> Position { min(@start, chromosome_length) }

pub fn Indel.deletes(self, position: Int) -> Bool { @start <= position < @end }

// Whether it deletes any of the span's letters, or inserts between two of them.
pub fn Indel.touches(self, span: Span) -> Bool { @start < span.end and span.start < @end }

// Whether it inserts letters in an exon, or between an exon and its gap.
pub fn Indel.joins(self, exons: Exons) -> Bool {
  @is_insertion() and @touches(exons.extent()) and (exons.has(@start - 1) or exons.has(@start))
}

// The signals are the two letters at each end of the gap that follows the exon at `index`.
pub fn Indel.breaks_signal(self, exons: Exons, index: Int) -> Bool {
  require 0 <= index < exons.spans.size - 1

  gap = Span { start: exons.spans[index].end, end: exons.spans[index + 1].start }
  @touches(gap) and (@start < gap.start + 2 or gap.end - 2 < @end)
}

fn Indel.breaks_triplet(self, version: Version, number: Int) -> Bool {
  positions = version.triplet_positions(number)
  if positions.any(position => @deletes(position)) { return true }
  @touches(Span.between(positions[0], positions[2])) and @joins(@splice(version.exons))
}

pub fn Indel.breaks_stop(self, version: Version) -> Bool {
  @breaks_triplet(version, version.protein_size() + 1)
}

pub fn Indel.breaks_anything(self, version: Version) -> Bool {
  @splice(version.exons) != version.exons or @breaks_triplet(version, 1) or @breaks_stop(version)
}

// The pieces that are joined into the message, which include each gap whose signal is broken.
pub fn Indel.splice(self, usual: Exons) -> Exons {
  var joined = copy usual
  for gap in reverse 0..usual.spans.size - 1 {
    if @breaks_signal(usual, gap) { joined = joined.keeping_gap(gap) }
  }

  joined
}
