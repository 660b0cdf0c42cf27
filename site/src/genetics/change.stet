// What changing one letter does to a version's protein.
import ./bases { Base, Strand }
import ./code { Amino, amino_at, translate }
import ./dna { Dna }
import ./exons { Exons }
import ./version { Version, triplet_of }

// `to` is the forward strand's new letter. The reverse strand gets its partner.
pub data Change { position: Int, to: Base }

pub fn Change.letter(self, dna: Dna, strand: Strand, position: Int) -> Base {
  if position == @position { strand.read(@to) } else { dna.letter(strand, position) }
}

// These go from the mildest to the worst.
pub table Verdict | label: Str {
  unchanged       | "Unchanged"
  altered         | "Altered"
  cut_short       | "Cut short"
}

pub fn compare(before: [Amino], after: [Amino]) -> Verdict {
  // Nobody is told that a protein is unchanged if any of it is different or missing.
  claim (result == :unchanged)
    == (after.size == before.size and every i in 0..before.size { after[i] == before[i] })
  claim (result == :cut_short) == (after.size < before.size)

  if after == before {
    :unchanged
  } else if after.size < before.size {
    :cut_short
  } else {
    :altered
  }
}

// Makes the whole protein again from the changed chromosome. A gap whose splice signal is broken
// stays in the message, and without its ATG a version makes no protein.
pub fn Change.protein(self, dna: Dna, version: Version) -> List<Amino> {
  exons = match version.role_of(@position) {
    :splice_signal(gap) if @to != dna.letter(:forward, @position) => version.exons.keeping_gap(gap)
    else => version.exons
  }

  lead = exons.offset_of(version.to_chromosome(1)) else panic("the start is always in an exon")
  message = @join(dna, exons)
  if amino_at(message[lead..], 0) == :met { translate(message[lead..]) } else { [] }
}

fn Change.join(self, dna: Dna, exons: Exons) -> List<Base> {
  claim result.size == exons.size
  claim every offset in 0..exons.size {
    result[offset] == @letter(dna, exons.strand, exons.position_of(offset))
  }

  List.filled_by(exons.size, offset => @letter(dna, exons.strand, exons.position_of(offset)))
}

// A triplet's letters after the change.
pub fn Change.triplet(self, dna: Dna, version: Version, number: Int) -> List<Base> {
  version.triplet_positions(number).map(position => @letter(dna, version.strand(), position))
}

pub fn Change.amino(self, dna: Dna, version: Version, number: Int) -> Amino {
  amino_at(@triplet(dna, version, number), 0)
}

// This gives the verdict that comparing whole proteins does, but mostly reads just one triplet. So
// it's quick enough to try every change to every letter on the screen.
pub fn Change.quick_verdict(self, dna: Dna, version: Version) -> Verdict {
  match version.role_of(@position) {
    :coding(coding) => {
      number = triplet_of(coding)
      amino = @amino(dna, version, number)
      if amino == version.amino(dna, number) { return :unchanged }
      if amino == :stop or number == 1 { :cut_short } else { :altered }
    }
    :splice_signal(_) => compare(version.protein(dna), @protein(dna, version))
    else => :unchanged
  }
}

// A change is never blamed for a protein that it has nothing to do with.
pub proof fn is_harmless_elsewhere(change: Change, dna: Dna, version: Version) {
  require version.starts_on(dna) and not version.exons.has(change.position)
  require version.role_of(change.position) is not :splice_signal(_)
  claim change.protein(dna, version) == version.protein(dna)

  prove change.join(dna, version.exons) == dna.join(version.exons)
}

// After a change in an exon, each amino acid still comes from its triplet's three letters, even if
// the changed one is on the far side of a gap from the others.
pub proof fn changed_triplet_is_read_as_one(
  change: Change,
  dna: Dna,
  version: Version,
  number: Int,
) {
  require version.exons.has(change.position) and 1 <= number <= version.coding_size / 3
  claim if change.protein(dna, version).get(number - 1) is some(amino) {
    amino == change.amino(dna, version, number)
  }
}
