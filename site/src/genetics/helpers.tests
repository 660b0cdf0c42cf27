import ./bases { Base, Strand }
import ./chromosome { Chromosome, Gene }
import ./code { Amino }
import ./dna { Dna }
import ./exons { Exons }
import ./indel { Indel }
import ./span { Span }
import ./version { Version }

pub fn letters(text: Str) -> List<Base> {
  text.lower_ascii().bytes.map(byte => Base.from_name("{Char(byte)}") else panic("not a base"))
}

pub fn written(protein: [Amino]) -> Text { protein.map(amino => amino.letter).join("") }

// A gene that's small enough to work out by hand. Exons are in capitals, and they join into
// CC ATG TG|G AAA T|AC TAA GGC TGA, which makes the protein MWKY.
pub const small_gene = "CCATGTGgtccagGAAATgtaagACTAAGGCTGA"

// The position of the letter at `index` in the text that `lay_out` was given.
pub fn at(strand: Strand, index: Int) -> Int { 100 + strand.step * index }

// Writes a gene along a strand from position 100. Its exons are the runs of capitals.
pub fn lay_out(text: Str, strand: Strand) -> (Dna, Exons) {
  var dna = Dna(), positions = List<Int>(), spans = List<Span>()
  for index, base in letters(text) {
    dna.write(strand, at(strand, index), base)
    if text[index] is 'A'..='Z' { positions.push(at(strand, index)) }
  }

  for position in positions.sorted() {
    if spans.last()?.end == position {
      spans[spans.size - 1].end += 1
    } else {
      spans.push(Span { start: position, end: position + 1 })
    }
  }

  (dna, Exons.of(strand, spans) else panic("there are no exons"))
}

pub fn sample(text: Str, strand: Strand) -> (Dna, Version) {
  (dna, exons) = lay_out(text, strand)
  version = Version.find("TEST1.1", exons, dna) else panic("there's no protein")
  (dna, version)
}

pub fn chromosome_of(text: Str, strand: Strand) -> Chromosome {
  (dna, version) = sample(text, strand)
  gene = Gene { name: "TEST1", job: "", versions: [version] }
  Chromosome { dna, genes: [gene], centromere: Span.at(1) }
}

// These two go along the strand, from the letter at `index` in the text that `lay_out` was given.
pub fn deletion(strand: Strand, index: Int, count: Int) -> Indel {
  Indel.deleting(Span.between(at(strand, index), at(strand, index + count - 1)))
}

pub fn insertion(strand: Strand, index: Int, text: Str) -> Indel {
  Indel.inserting(max(at(strand, index), at(strand, index + 1)), strand.read_all(letters(text)))
}

// The two letters at each end of a gap, from left to right.
pub fn signal_letters(gap: Span) -> List<Int> {
  [gap.start, gap.start + 1, gap.end - 2, gap.end - 1]
}

// The plain models read their triplets with this, and not with the page's genetic code.
pub fn model_protein(message: Str) -> Text {
  var protein = ""
  for first in 0..message.size - 2 by 3 {
    var row = 0
    for letter in message.bytes[first..first + 3] {
      row = 4 * row + ("TCAG".find(letter) else panic("not a base"))
    }

    amino = "FFLLSSSSYY**CC*WLLLLPPPPHHQQRRRRIIIMTTTTNNKKSSRRVVVVAAAADDEEGGGG"[row]
    if amino == '*' { break }
    protein.push(amino)
  }

  protein
}
