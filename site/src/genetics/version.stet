// A version of a gene is a choice of its exons. The letters that code for its protein are numbered
// from 1, beginning at the A of ATG. Those numbers are its coding positions, written as c.1.
import ./bases { Base, Strand }
import ./code { Amino, amino_at, decode, translate }
import ./dna { Dna }
import ./exons { Exons, keeps_order }
import ./span { Span }

pub type Version {
  pub readonly name: Text,
  pub readonly exons: Exons,
  pub readonly lead: Size,         // The number of letters in the message before ATG.
  pub readonly coding_size: Size,  // This includes the stop triplet.
}
  claim @coding_size >= 3 and @coding_size % 3 == 0 and @lead + @coding_size <= @exons.size

// Reads the joined exons from their first ATG. It's none if there's no ATG, or no stop after it.
pub fn Version.find(name: Str, take exons: Exons, dna: Dna) -> Version? {
  claim if result is some(found) { found.exons == old exons and found.works_on(dna) }
  claim if result is some(found) {
    every at in 0..found.lead { not is_start(dna.join(found.exons), at) }
  }

  message = dna.join(exons)
  lead = try find_start(message)
  coding_size = 3 * (translate(message[lead..]).size + 1)
  if lead + coding_size > exons.size { return none }
  Version { name, exons, lead, coding_size }
}

fn find_start(message: [Base]) -> Size? {
  claim if result is some(at) { is_start(message, at) }
  claim every at in 0..(result else message.size) { not is_start(message, at) }

  for at in 0..message.size - 2 {
    if decode(message[at], message[at + 1], message[at + 2]) == :met { return at }
  }

  none
}

spec fn is_start(message: [Base], at: Int) -> Bool {
  0 <= at < message.size - 2
    and message[at] == :a
    and message[at + 1] == :t
    and message[at + 2] == :g
}

pub fn Version.strand(self) -> Strand { @exons.strand }

// The number of amino acids in the protein.
pub fn Version.protein_size(self) -> Int { @coding_size / 3 - 1 }

pub fn Version.to_chromosome(self, coding: Int) -> Int {
  require 1 <= coding <= @coding_size
  claim never panics except ["deep recursion"]

  @exons.position_of(@lead + coding - 1)
}

pub fn Version.to_coding(self, position: Int) -> Int? {
  claim never panics

  coding = (try @exons.offset_of(position)) - @lead + 1
  if 1 <= coding <= @coding_size { coding } else { none }
}

// These two go by the direction of reading, and hold of letters outside the exons too.
pub spec fn Version.is_before_start(self, position: Int) -> Bool {
  start = @to_chromosome(1)
  if @strand() == :forward { position < start } else { position > start }
}

pub spec fn Version.is_after_stop(self, position: Int) -> Bool {
  stop = @to_chromosome(@coding_size)
  if @strand() == :forward { position > stop } else { position < stop }
}

// What a letter is to a version. A gap is known by its index from the left.
pub type Role =
  | outside
  | in_gap
  | splice_signal(gap: Int)  // One of the two letters at either end of a gap, which mark the cut.
  | before_start
  | coding(Int)
  | after_stop

pub fn Version.role_of(self, position: Int) -> Role {
  spec is_in_exon = @exons.has(position)
  claim never panics
  claim (result == :outside) == not @exons.extent().has(position)
  claim (result == :before_start) == (is_in_exon and @is_before_start(position))
  claim (result == :after_stop) == (is_in_exon and @is_after_stop(position))
  claim every coding: Int {
    (result == :coding(coding)) == (@to_coding(position) == coding)
  }

  claim every gap: Int {
    (result == :splice_signal(gap)) == @exons.is_signal(gap, position)
  }

  // Offsets in the message are in the same order as letters in the direction of reading.
  proof keeps_order(@exons, position, @to_chromosome(1))
  proof keeps_order(@exons, @to_chromosome(@coding_size), position)
  if @to_coding(position) is some(coding) { return :coding(coding) }
  if @exons.offset_of(position) is some(offset) {
    return if offset < @lead { :before_start } else { :after_stop }
  }

  gaps = @exons.gaps()
  index = gaps.find_where(gap => gap.has(position)) else return :outside
  if gaps[index].start + 2 <= position < gaps[index].end - 2 {
    :in_gap
  } else {
    :splice_signal(index)
  }
}

// The number of the triplet that a coding position is in. Triplets count from 1 too.
pub fn triplet_of(coding: Int) -> Int { (coding + 2) / 3 }

// Where a triplet's letters are on the chromosome, in the order that they're read.
pub fn Version.triplet_positions(self, number: Int) -> [Int; 3] {
  [@to_chromosome(3 * number - 2), @to_chromosome(3 * number - 1), @to_chromosome(3 * number)]
}

pub fn Version.is_split(self, number: Int) -> Bool {
  [first, _, third] = @triplet_positions(number)
  (third - first).abs() != 2
}

// From the start to the stop, with the gaps between.
pub fn Version.coding_extent(self) -> Span {
  Span.between(@to_chromosome(1), @to_chromosome(@coding_size))
}

// What a triplet stands for, going by its three letters on the chromosome.
pub fn Version.amino(self, dna: Dna, number: Int) -> Amino {
  [first, second, third] = @triplet_positions(number)
  strand = @strand()
  decode(dna.letter(strand, first), dna.letter(strand, second), dna.letter(strand, third))
}

pub fn Version.protein(self, dna: Dna) -> List<Amino> { translate(dna.join(@exons)[@lead..]) }

// Whether the version has an ATG where it starts, on this DNA.
pub spec fn Version.starts_on(self, dna: Dna) -> Bool {
  amino_at(dna.join(@exons)[@lead..], 0) == :met
}

// Whether it also has its first stop where it ends, as it does on the DNA that it was found on.
pub spec fn Version.works_on(self, dna: Dna) -> Bool {
  @starts_on(dna) and @protein(dna).size == @protein_size()
}

// A coding position leads to a letter of an exon, which leads back to it. That's the letter which
// the joined message has there, whichever way the gene is read.
pub proof fn coding_round_trips(version: Version, dna: Dna, coding: Int) {
  require 1 <= coding <= version.coding_size

  spec position = version.to_chromosome(coding)
  claim version.exons.has(position) and version.to_coding(position) == coding
  claim dna.join(version.exons)[version.lead + coding - 1] == dna.letter(version.strand(), position)
}

pub proof fn chromosome_round_trips(version: Version, position: Int) {
  claim if version.to_coding(position) is some(coding) { version.to_chromosome(coding) == position }

  // Both letters have the same offset in the message, so they're the same letter.
  if version.to_coding(position) is some(coding) {
    keeps_order(version.exons, position, version.to_chromosome(coding))
  }
}

// Reading always goes on to the very next letter of an exon, however long a gap comes first. So no
// letter is dropped or read twice where two exons are joined.
pub proof fn skips_only_gaps(version: Version, coding: Int, other: Int) {
  require 1 <= coding < version.coding_size

  spec here = version.to_chromosome(coding)
  spec next = version.to_chromosome(coding + 1)
  claim if version.strand() == :forward { here < next } else { next < here }
  claim if min(here, next) < other < max(here, next) { not version.exons.has(other) }
}

// Each amino acid of the protein comes from its triplet's three letters, wherever those are.
pub proof fn triplet_is_read_as_one(version: Version, dna: Dna, number: Int) {
  require 1 <= number <= version.coding_size / 3
  claim if version.protein(dna).get(number - 1) is some(amino) {
    amino == version.amino(dna, number)
  }
}

// The usual protein has an amino acid for every triplet from the ATG up to the stop.
pub proof fn runs_from_start_to_stop(version: Version, dna: Dna) {
  require version.works_on(dna)

  spec protein = version.protein(dna)
  claim version.amino(dna, 1) == :met and version.amino(dna, protein.size + 1) == :stop
  claim every i in 0..protein.size {
    protein[i] == version.amino(dna, i + 1) and protein[i] != :stop
  }
}
