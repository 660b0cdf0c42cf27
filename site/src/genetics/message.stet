// A version's message after a change: its joined pieces, less any letters that are deleted, and
// with any that are inserted. Offsets count from 0 in the direction of reading.
import ./bases { Base, partner }
import ./exons { Exons, counts_one_side }
import ./indel { Indel, most_letters }

part proofs/message

// Where a letter of the message comes from. An inserted letter has no position, so it's known by
// its index among those that are inserted.
pub type Spot = usual(position: Int) | inserted(index: Int)

pub type Message {
  pub readonly joined: Exons,
  pub readonly at: Int = 0,  // The offset at which letters are deleted or inserted.
  pub readonly deleted: Int = 0,
  pub readonly inserted: List<Base> = [],  // These are as the version reads them.
  edge: Int = 0,                           // Where they go in on the chromosome.
}
  claim 0 <= @at <= @at + @deleted <= @joined.size and @inserted.size <= most_letters

pub fn Message.of(joined: Exons) -> Message { Message { joined } }

pub fn Message.after(indel: Indel, usual: Exons) -> Message {
  claim result.joined == indel.splice(usual)
  claim result.inserted.is_empty() == not indel.joins(result.joined)

  joined = indel.splice(usual)
  (left, right) = (joined.count_left_of(indel.start), joined.count_left_of(indel.end))
  Message {
    at: if joined.strand == :forward { left } else { joined.size - right },
    deleted: right - left,
    inserted: if indel.joins(joined) { joined.strand.read_all(indel.letters) } else { [] },
    edge: indel.start,
    joined,
  }
}

pub fn Message.size(self) -> Int { @joined.size - @deleted + @inserted.size }

pub fn Message.spot(self, offset: Int) -> Spot {
  require 0 <= offset < @size()

  if offset < @at { return :usual(@joined.position_of(offset)) }
  if offset < @at + @inserted.size { return :inserted(offset - @at) }
  :usual(@joined.position_of(offset - @inserted.size + @deleted))
}

// Where a letter of the joined pieces is in the message. One that's deleted lies where it was.
pub fn Message.place_of(self, position: Int) -> Int {
  offset = @joined.offset_of(position) else panic("a change never cuts out an exon")
  if offset < @at { offset } else { max(offset - @deleted, @at) + @inserted.size }
}

pub fn Message.has(self, position: Int) -> Bool {
  @joined.offset_of(position) is some(offset) and not (@at <= offset < @at + @deleted)
}

// Whether a gap is cut out between the letters at two offsets.
pub fn Message.is_cut_between(self, a: Int, b: Int) -> Bool { @piece_at(a) != @piece_at(b) }

fn Message.piece_at(self, offset: Int) -> Int {
  position = if @spot(offset) is :usual(found) { found } else { @edge }
  @joined.spans.count(piece => piece.start <= position)
}
