// The chromosome's letters. Most of them follow from their position, so only the few that were
// written on purpose take any room.
import ./bases { Base, Strand, partner }
import ./exons { Exons }

pub type Dna { written: Map<Int, Base> }

pub fn Dna.new() -> Dna { Dna { written: Map() } }

pub fn Dna.letter(self, strand: Strand, position: Int) -> Base {
  strand.read(@written.get(position) else filler(position))
}

pub fn Dna.write(edit self, strand: Strand, position: Int, base: Base) {
  claim @letter(strand, position) == base
  claim every other: Int {
    other == position or @letter(strand, other) == (old self).letter(strand, other)
  }

  @written[position] = strand.read(base)
}

// The letters of the exons, joined in the order that they're read.
pub fn Dna.join(self, exons: Exons) -> List<Base> {
  claim result.size == exons.size
  claim every offset in 0..exons.size {
    result[offset] == @letter(exons.strand, exons.position_of(offset))
  }

  List.filled_by(exons.size, offset => @letter(exons.strand, exons.position_of(offset)))
}

// This scrambles the position with the last step of MurmurHash3.
fn filler(position: Int) -> Base {
  var bits = u32.wrap(position)
  bits = (bits ^ (bits >> 16)) *% 0x85ebca6b
  bits = (bits ^ (bits >> 13)) *% 0xc2b2ae35
  Base.all[Int(bits >> 30)]
}

pub proof fn strands_are_partners(dna: Dna, position: Int) {
  claim dna.letter(:reverse, position) == partner(dna.letter(:forward, position))
}
