// What changing one letter does to a version's protein.
import ./bases { Base, Strand, partner }
import ./code { Amino, amino_at, decode, translate }
import ./dna { Dna }
import ./exons { Exons, keeps_order, kept_gap_moves_the_rest }
import ./version { Version, runs_from_start_to_stop, triplet_of }

part proofs/change

// `to` is the forward strand's new letter. The reverse strand gets its partner.
pub data Swap { position: Int, to: Base }

pub fn Swap.letter(self, dna: Dna, strand: Strand, position: Int) -> Base {
  claim if position == @position {
    result == if strand == :forward { @to } else { partner(@to) }
  }

  claim if position != @position { result == dna.letter(strand, position) }

  if position == @position { strand.read(@to) } else { dna.letter(strand, position) }
}

// These go from the mildest to the worst.
pub table Verdict | label: Str {
  unchanged       | "Unchanged"
  altered         | "Altered"
  cut_short       | "Cut short"
}

// `joined` is the message that `after` was read from.
pub fn compare(version: Version, joined: Exons, before: [Amino], after: [Amino]) -> Verdict {
  // Nobody is told that a protein is unchanged if any of it is different or missing.
  claim (result == :unchanged)
    == (after.size == before.size and every i in 0..before.size { after[i] == before[i] })

  if after == before { return :unchanged }
  if after.starts_with(before) { return :altered }

  // An empty protein ends before the usual stop too, and one that meets no stop never does.
  end = offset_in(joined, version, 1) + 3 * after.size
  if end < offset_in(joined, version, version.coding_size - 2) { :cut_short } else { :altered }
}

// Where a coding position is in the version's message, which may have a gap left in.
pub fn offset_in(joined: Exons, version: Version, coding: Int) -> Int {
  joined.offset_of(version.to_chromosome(coding)) else panic("a change never cuts out an exon")
}

pub fn Swap.verdict(self, dna: Dna, version: Version) -> Verdict {
  compare(version, @splice(dna, version), version.protein(dna), @protein(dna, version))
}

// Makes the whole protein again from the changed chromosome. A gap whose splice signal is broken
// stays in the message, and without its ATG a version makes no protein.
pub fn Swap.protein(self, dna: Dna, version: Version) -> List<Amino> {
  spec joined = @splice(dna, version)
  spec start = joined.read_before(version.to_chromosome(1))
  spec triplets = (joined.size - start) / 3
  claim never panics except ["deep recursion"]

  // It runs from the ATG to the first stop or the end of the message, and leaves nothing out.
  claim result.is_empty() == (@read_at(dna, joined, start) != :met)
  claim result.size <= triplets
  claim every i in 0..result.size {
    result[i] == @read_at(dna, joined, start + 3 * i) and result[i] != :stop
  }

  claim if 0 < result.size < triplets { @read_at(dna, joined, start + 3 * result.size) == :stop }

  exons = @splice(dna, version)
  prove triplets >= 1 by {
    // A gap that stays in moves the start by no more than it adds to the message.
    if version.role_of(@position) is :splice_signal(gap) {
      kept_gap_moves_the_rest(version.exons, gap, version.to_chromosome(1))
    }
  }

  lead = offset_in(exons, version, 1)
  message = @join(dna, exons)
  if amino_at(message[lead..], 0) == :met { translate(message[lead..]) } else { [] }
}

// What the three letters from an offset in the message stand for, after the change.
pub spec fn Swap.read_at(self, dna: Dna, exons: Exons, offset: Int) -> Amino {
  decode(
    @letter(dna, exons.strand, exons.position_of(offset)),
    @letter(dna, exons.strand, exons.position_of(offset + 1)),
    @letter(dna, exons.strand, exons.position_of(offset + 2)),
  )
}

// The pieces that are joined into the message, after the change.
pub fn Swap.splice(self, dna: Dna, version: Version) -> Exons {
  spec usual = version.exons
  claim never panics
  claim result.strand == usual.strand
  claim if every gap in 0..usual.spans.size { not @breaks(dna, usual, gap) } { result == usual }
  claim every gap in 0..usual.spans.size {
    if @breaks(dna, usual, gap) { result == usual.keeping_gap(gap) }
  }

  match version.role_of(@position) {
    :splice_signal(gap) if @to != dna.letter(:forward, @position) => version.exons.keeping_gap(gap)
    else => version.exons
  }
}

spec fn Swap.breaks(self, dna: Dna, exons: Exons, gap: Int) -> Bool {
  exons.is_signal(gap, @position) and @to != dna.letter(:forward, @position)
}

fn Swap.join(self, dna: Dna, exons: Exons) -> List<Base> {
  claim result.size == exons.size
  claim every offset in 0..exons.size {
    result[offset] == @letter(dna, exons.strand, exons.position_of(offset))
  }

  List.filled_by(exons.size, offset => @letter(dna, exons.strand, exons.position_of(offset)))
}

// A triplet's letters after the change.
pub fn Swap.triplet(self, dna: Dna, version: Version, number: Int) -> List<Base> {
  version.triplet_positions(number).map(position => @letter(dna, version.strand(), position))
}

pub fn Swap.amino(self, dna: Dna, version: Version, number: Int) -> Amino {
  amino_at(@triplet(dna, version, number), 0)
}

// This gives the verdict that comparing whole proteins does, but mostly reads just one triplet. So
// it's quick enough to try every change to every letter on the screen.
pub fn Swap.quick_verdict(self, dna: Dna, version: Version) -> Verdict {
  match version.role_of(@position) {
    :coding(coding) => {
      number = triplet_of(coding)
      amino = @amino(dna, version, number)
      if amino == version.amino(dna, number) { return :unchanged }
      if amino == :stop or number == 1 { :cut_short } else { :altered }
    }
    :splice_signal(_) => @verdict(dna, version)
    else => :unchanged
  }
}
