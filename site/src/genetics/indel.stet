// An insertion or a deletion, which geneticists call an indel, and what it breaks.
import ./bases { Base }
import ./exons { Exons }
import ./span { Edge, Position, Span, chromosome_length }
import ./version { Version }

pub const most_letters = 30

// It takes out the letters from `start` up to `end`, or else puts `letters` in at `start`. Those
// are the forward strand's, from left to right.
pub data Indel { start: Edge, end: Edge, letters: List<Base> }
  where start <= end and (start == end) == (letters.size > 0) and letters.size <= most_letters

pub fn Indel.deleting(span: Span) -> Indel {
  Indel { start: span.start, end: span.end, letters: [] }
}

pub fn Indel.inserting(edge: Edge, take letters: List<Base>) -> Indel {
  require 1 <= letters.size <= most_letters

  Indel { start: edge, end: edge, letters }
}

pub fn Indel.is_insertion(self) -> Bool { @start == @end }

// The number of letters that it deletes or inserts.
pub fn Indel.size(self) -> Int { @end - @start + @letters.size }

// Letters inserted at the chromosome's right end have none to their right.
pub fn Indel.nearest_letter(self) -> Position { min(@start, chromosome_length) }

pub fn Indel.deletes(self, position: Int) -> Bool { @start <= position < @end }

// Whether it deletes any of the span's letters, or inserts between two of them.
pub fn Indel.touches(self, span: Span) -> Bool { @start < span.end and span.start < @end }

// Whether it inserts letters in an exon, or between an exon and its gap.
pub fn Indel.joins(self, exons: Exons) -> Bool {
  @is_insertion() and @touches(exons.extent()) and (exons.has(@start - 1) or exons.has(@start))
}

// The signals are the two letters at each end of the gap that follows the exon at `index`.
pub fn Indel.breaks_signal(self, exons: Exons, index: Int) -> Bool {
  require 0 <= index < exons.spans.size - 1

  spec first = exons.spans[index].end
  spec last = exons.spans[index + 1].start - 1
  claim if @is_insertion() {
    result == (first < last and (@start == first + 1 or @start == last))
  } else {
    result == any position in @start..@end { exons.is_signal(index, position) }
  }

  gap = Span { start: exons.spans[index].end, end: exons.spans[index + 1].start }

  // If a deletion takes any of a signal, that includes its first or its last letter in the gap.
  prove if @touches(gap) and not @is_insertion() {
    (@start < gap.start + 2 or gap.end - 2 < @end)
      == (exons.is_signal(index, max(@start, first)) or exons.is_signal(index, min(@end - 1, last)))
  }

  @touches(gap) and (@start < gap.start + 2 or gap.end - 2 < @end)
}

fn Indel.breaks_triplet(self, version: Version, number: Int) -> Bool {
  positions = version.triplet_positions(number)
  if positions.any(position => @deletes(position)) { return true }
  @touches(Span.between(positions[0], positions[2])) and @joins(@splice(version.exons))
}

pub fn Indel.breaks_stop(self, version: Version) -> Bool {
  @breaks_triplet(version, version.protein_size() + 1)
}

// Whether any gap stays in the message, because one of its splice signals is broken.
pub fn Indel.leaves_a_gap_in(self, version: Version) -> Bool {
  @splice(version.exons) != version.exons
}

pub fn Indel.breaks_anything(self, version: Version) -> Bool {
  @leaves_a_gap_in(version) or @breaks_triplet(version, 1) or @breaks_stop(version)
}

// The pieces that are joined into the message, which include each gap whose signal is broken.
pub fn Indel.splice(self, usual: Exons) -> Exons {
  claim never panics
  claim result.strand == usual.strand and result.extent() == usual.extent()
  claim every position: Int {
    result.has(position)
      == (usual.has(position) or any gap in 0..usual.spans.size - 1 {
        @breaks_signal(usual, gap) and usual.is_in_gap(gap, position)
      })
  }

  claim if every gap in 0..usual.spans.size - 1 { not @breaks_signal(usual, gap) } {
    result == usual
  }

  var joined = copy usual
  for gap in reverse 0..usual.spans.size - 1 {
    invariant every i in 0..gap {
      joined.spans[i].end == usual.spans[i].end
        and joined.spans[i + 1].start == usual.spans[i + 1].start
    }

    invariant every position: Int {
      joined.has(position)
        == (usual.has(position) or any done in gap..usual.spans.size - 1 {
          @breaks_signal(usual, done) and usual.is_in_gap(done, position)
        })
    }

    if @breaks_signal(usual, gap) { joined = joined.keeping_gap(gap) }
  }

  joined
}
