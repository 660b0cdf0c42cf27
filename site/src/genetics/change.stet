// What a change does to a version's protein.
import ./bases { Base, Strand, partner }
import ./code { Amino, amino_at, decode, translate }
import ./dna { Dna }
import ./exons { Exons, keeps_order, kept_gap_moves_the_rest }
import ./indel { Indel }
import ./message { Message }
import ./version { Version, runs_from_start_to_stop, triplet_of }

part proofs/change

pub type Change = swap(Swap) | indel(Indel)

// `to` is the forward strand's new letter. The reverse strand gets its partner.
pub data Swap { position: Int, to: Base }

pub fn Swap.letter(self, dna: Dna, strand: Strand, position: Int) -> Base {
  claim if position == @position {
    result == if strand == :forward { @to } else { partner(@to) }
  }

  claim if position != @position { result == dna.letter(strand, position) }

  if position == @position { strand.read(@to) } else { dna.letter(strand, position) }
}

// The letter at a position of the usual chromosome. Only a swap makes that a different one.
pub fn Change.letter(self, dna: Dna, strand: Strand, position: Int) -> Base {
  match self {
    :swap(swap) => swap.letter(dna, strand, position)
    :indel(_) => dna.letter(strand, position)
  }
}

// These go from the mildest to the worst.
pub table Verdict | label: Str {
  unchanged       | "Unchanged"
  altered         | "Altered"
  cut_short       | "Cut short"
}

// `message` is what `after` was read from.
pub fn compare(version: Version, message: Message, before: [Amino], after: [Amino]) -> Verdict {
  // Nobody is told that a protein is unchanged if any of it is different or missing.
  claim (result == :unchanged)
    == (after.size == before.size and every i in 0..before.size { after[i] == before[i] })

  if after == before { return :unchanged }
  if after.starts_with(before) { return :altered }
  if after.is_empty() { return :cut_short }

  end = message.place_of(version.to_chromosome(1)) + 3 * after.size
  usual_stop = message.place_of(version.to_chromosome(version.coding_size - 2))
  meets_stop = end + 3 <= message.size()
  if meets_stop and end < usual_stop { :cut_short } else { :altered }
}

pub fn Change.verdict(self, dna: Dna, version: Version) -> Verdict {
  claim never panics except ["deep recursion"]

  compare(version, @message(dna, version), version.protein(dna), @protein(dna, version))
}

// A gap whose splice signal is broken stays in the message.
pub fn Change.message(self, dna: Dna, version: Version) -> Message {
  claim every position: Int {
    not version.exons.has(position) or result.joined.has(position)
  }

  match self {
    :swap(swap) => Message.of(swap.splice(dna, version))
    :indel(indel) => Message.after(indel, version.exons)
  }
}

// Makes the whole protein again from the changed message. There's none unless the usual start's A
// remains, and still begins ATG.
pub fn Change.protein(self, dna: Dna, version: Version) -> List<Amino> {
  spec changed = @message(dna, version)
  spec start = changed.place_of(version.to_chromosome(1))
  spec triplets = (changed.size() - start) / 3
  claim never panics except ["deep recursion"]

  // It runs from the ATG to the first stop or the end of the message, and leaves nothing out.
  claim (result.size > 0)
    == (changed.has(version.to_chromosome(1))
      and triplets > 0
      and @read_at(dna, changed, start) == :met)
  claim result.size <= triplets
  claim every i in 0..result.size {
    result[i] == @read_at(dna, changed, start + 3 * i) and result[i] != :stop
  }

  claim if 0 < result.size < triplets { @read_at(dna, changed, start + 3 * result.size) == :stop }

  message = @message(dna, version)
  first = version.to_chromosome(1)
  lead = message.place_of(first)
  if not message.has(first) or lead + 3 > message.size() { return [] }
  letters = @join(dna, message)
  if amino_at(letters[lead..], 0) == :met { translate(letters[lead..]) } else { [] }
}

// What the three letters from an offset in the message stand for, after the change.
pub spec fn Change.read_at(self, dna: Dna, message: Message, offset: Int) -> Amino {
  decode(
    @letter_in(dna, message, offset),
    @letter_in(dna, message, offset + 1),
    @letter_in(dna, message, offset + 2),
  )
}

fn Change.letter_in(self, dna: Dna, message: Message, offset: Int) -> Base {
  match message.spot(offset) {
    :usual(position) => @letter(dna, message.joined.strand, position)
    :inserted(index) => message.inserted[index]
  }
}

fn Change.join(self, dna: Dna, message: Message) -> List<Base> {
  claim result.size == message.size()
  claim every offset in 0..message.size() { result[offset] == @letter_in(dna, message, offset) }

  List.filled_by(message.size(), offset => @letter_in(dna, message, offset))
}

// The pieces that are joined into the message, after the change.
pub fn Swap.splice(self, dna: Dna, version: Version) -> Exons {
  spec usual = version.exons
  claim never panics
  claim result.strand == usual.strand
  claim if every gap in 0..usual.spans.size { not @breaks(dna, usual, gap) } { result == usual }
  claim every gap in 0..usual.spans.size {
    if @breaks(dna, usual, gap) { result == usual.keeping_gap(gap) }
  }

  match version.role_of(@position) {
    :splice_signal(gap) if @to != dna.letter(:forward, @position) => version.exons.keeping_gap(gap)
    else => version.exons
  }
}

spec fn Swap.breaks(self, dna: Dna, exons: Exons, gap: Int) -> Bool {
  exons.is_signal(gap, @position) and @to != dna.letter(:forward, @position)
}

// A triplet's letters after the change.
pub fn Swap.triplet(self, dna: Dna, version: Version, number: Int) -> List<Base> {
  version.triplet_positions(number).map(position => @letter(dna, version.strand(), position))
}

pub fn Swap.amino(self, dna: Dna, version: Version, number: Int) -> Amino {
  amino_at(@triplet(dna, version, number), 0)
}

// This gives the verdict that comparing whole proteins does, but mostly reads just one triplet. So
// it's quick enough to try every change to every letter on the screen.
pub fn Swap.quick_verdict(self, dna: Dna, version: Version) -> Verdict {
  match version.role_of(@position) {
    :coding(coding) => {
      number = triplet_of(coding)
      amino = @amino(dna, version, number)
      if amino == version.amino(dna, number) { return :unchanged }
      if amino == :stop or number == 1 { :cut_short } else { :altered }
    }
    :splice_signal(_) => Change.swap(self).verdict(dna, version)
    else => :unchanged
  }
}
