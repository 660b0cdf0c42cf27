// Exons are joined into a message. This converts between a position on the chromosome and an offset
// in that message, which counts from 0 in the direction of reading.
import ./bases { Strand }
import ./span { Position, Span, are_in_order, chromosome_length }

pub type Exons {
  pub readonly strand: Strand,
  pub readonly spans: List<Span>,  // These go from left to right, whichever way they're read.
  pub readonly size: Int,          // The number of letters in the message.
}
  claim @spans.size > 0 and are_in_order(@spans)
  claim @size == @spans.sum(exon => exon.size())
  claim @spans.size <= @size <= chromosome_length

pub fn Exons.of(strand: Strand, take spans: List<Span>) -> Exons? {
  claim (result is none) == ((old spans).is_empty() or not are_in_order(old spans))
  claim if result is some(exons) { exons.strand == strand and exons.spans == old spans }

  if spans.is_empty() or not are_in_order(spans) { return none }
  prove every count in 1..=spans.size {
    0 <= spans[..count].sum(exon => exon.size()) < spans[count - 1].end
  }

  size = spans.sum(exon => exon.size())
  Exons { strand, spans, size }
}

pub fn Exons.has(self, position: Int) -> Bool { @spans.any(exon => exon.has(position)) }

// From the first exon to the last, with the gaps between.
pub fn Exons.extent(self) -> Span {
  Span { start: @spans[0].start, end: @spans[@spans.size - 1].end }
}

// The gaps between the exons, from left to right.
pub fn Exons.gaps(self) -> List<Span> {
  claim never panics
  claim result.size == @spans.size - 1
  claim every i in 0..result.size {
    result[i].start == @spans[i].end and result[i].end == @spans[i + 1].start
  }

  List.filled_by(@spans.size - 1, i => Span { start: @spans[i].end, end: @spans[i + 1].start })
}

// Whether a letter lies between the exon at `index` and the next.
pub spec fn Exons.is_in_gap(self, index: Int, position: Int) -> Bool {
  0 <= index < @spans.size - 1 and @spans[index].end <= position < @spans[index + 1].start
}

// Whether it's one of the first two or the last two letters of that gap.
pub spec fn Exons.is_signal(self, index: Int, position: Int) -> Bool {
  @is_in_gap(index, position)
    and (position - @spans[index].last() <= 2 or @spans[index + 1].start - position <= 2)
}

// The exons as they'd be if the gap after the one at `index` weren't cut out.
pub fn Exons.keeping_gap(self, index: Int) -> Exons {
  require 0 <= index < @spans.size - 1
  claim never panics
  claim result.strand == @strand
  claim result.size == @size + @spans[index + 1].start - @spans[index].end
  claim every position: Int {
    result.has(position) == (@has(position) or @is_in_gap(index, position))
  }

  claim result.spans.size == @spans.size - 1 and result.extent() == @extent()
  claim every i in 0..index {
    result.spans[i].end == @spans[i].end and result.spans[i + 1].start == @spans[i + 1].start
  }

  var spans = copy @spans
  spans[index].end = @spans[index + 1].end
  spans.remove(index + 1)
  Exons.of(@strand, spans) else panic("joining two exons keeps them all in order")
}

// What an offset means: the number of letters of exons that are read before this one.
pub spec fn Exons.read_before(self, position: Int) -> Int {
  left = letters_left_of(@spans, position)
  if @strand == :forward { left } else { @size - 1 - left }
}

spec fn letters_left_of(spans: [Span], position: Int) -> Int {
  spans.sum(exon => min(max(position, exon.start), exon.end) - exon.start)
}

// The number of letters of exons that lie to the left of a position.
pub fn Exons.count_left_of(self, position: Int) -> Int {
  @spans.sum(exon => min(max(position, exon.start), exon.end) - exon.start)
}

pub fn Exons.offset_of(self, position: Int) -> Int? {
  claim (result is not none) == @has(position)
  claim if result is some(offset) { offset == @read_before(position) and 0 <= offset < @size }

  if not @has(position) { return none }
  @flip(@count_left_of(position))
}

pub fn Exons.position_of(self, offset: Int) -> Int {
  require 0 <= offset < @size
  claim @has(result) and @read_before(result) == offset

  nth_from_left(@spans, @flip(offset))
}

// Turns a count from the left into a count in the direction of reading, and back.
fn Exons.flip(self, count: Int) -> Int {
  if @strand == :forward { count } else { @size - 1 - count }
}

fn nth_from_left(spans: [Span], count: Int) -> Int {
  proved require are_in_order(spans) and 0 <= count < spans.sum(exon => exon.size())
  claim spans.any(exon => exon.has(result)) and letters_left_of(spans, result) == count

  first = spans[0]
  if count < first.size() { return first.start + count }
  nth_from_left(spans[1..], count - first.size())
}

// The message keeps the chromosome's order on the forward strand, and reverses it on the other. So
// no two letters share an offset.
pub proof fn keeps_order(exons: Exons, a: Int, b: Int) {
  claim if exons.has(a) and exons.has(b) {
    is_read_first = if exons.strand == :forward { a < b } else { a > b }
    (exons.read_before(a) < exons.read_before(b)) == is_read_first
      and (exons.read_before(a) == exons.read_before(b)) == (a == b)
  }
}

// A letter of an exon is among those that are counted just if it's to the left of the edge.
pub proof fn counts_one_side(exons: Exons, position: Int, edge: Int) {
  claim if exons.has(position) {
    (exons.count_left_of(position) < exons.count_left_of(edge)) == (position < edge)
  }
}

// A step to the right counts one more letter just if it passes a letter of an exon.
pub proof fn counts_each_letter(exons: Exons, position: Position) {
  claim exons.count_left_of(position + 1)
    == exons.count_left_of(position) + if exons.has(position) { 1 } else { 0 }
}

// So two letters are never further apart in the message than on the chromosome.
pub proof fn joining_never_stretches(exons: Exons, left: Position, right: Position) {
  require left <= right
  claim 0 <= exons.count_left_of(right) - exons.count_left_of(left) <= right - left

  if left < right {
    joining_never_stretches(exons, left, right - 1)
    counts_each_letter(exons, right - 1)
  }
}

// A gap that stays in moves just those letters of the message that are read after it.
pub proof fn kept_gap_moves_the_rest(exons: Exons, index: Int, position: Int) {
  require 0 <= index < exons.spans.size - 1 and exons.has(position)

  spec gap_start = exons.spans[index].end
  spec gap_size = exons.spans[index + 1].start - gap_start
  spec is_read_later = (position >= gap_start) == (exons.strand == :forward)
  claim exons.keeping_gap(index).read_before(position)
    == exons.read_before(position) + if is_read_later { gap_size } else { 0 }
}
