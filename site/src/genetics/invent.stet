// Makes up chromosome 7 of the lantern moth. This runs at build time, so everyone gets the same
// one.
import random { Rng }
import ./bases { Base, Strand }
import ./chromosome { Chromosome, Gene }
import ./code { decode }
import ./dna { Dna }
import ./exons { Exons }
import ./span { Span }
import ./version { Version }

pub const moth = invent(7)

// Genes crowd together in some districts, and are far apart in others.
data District { start: Int, end: Int, spacing: Int }

const districts = [
  District { start: 30_000, end: 240_000, spacing: 22_000 },
  District { start: 240_000, end: 520_000, spacing: 3_000 },
  District { start: 520_000, end: 860_000, spacing: 30_000 },
  District { start: 1_020_000, end: 1_300_000, spacing: 14_000 },
  District { start: 1_300_000, end: 1_650_000, spacing: 60_000 },
  District { start: 1_650_000, end: 1_800_000, spacing: 9_000 },
  District { start: 1_800_000, end: 2_000_000, spacing: 1_800 },
  District { start: 2_000_000, end: 2_350_000, spacing: 18_000 },
]

const centromere = Span { start: 900_001, end: 1_000_001 }

table Family | job: Str {
  glow       | "Lights the lantern"
  wing       | "Patterns the wings"
  dusk       | "Keeps the body clock"
  silk       | "Spins the cocoon"
  fuzz       | "Grows the warm coat"
  moon       | "Steers by moonlight"
  echo       | "Hears hunting bats"
  sip        | "Digests nectar"
  whiff      | "Picks up scents"
  molt       | "Times each molt"
  frost      | "Keeps out the cold"
  flit       | "Powers flight"
}

fn invent(seed: Int) -> Chromosome {
  var rng = random.new(seed), dna = Dna(), genes = List<Gene>(), next_start = 1
  for district in districts {
    next_start = max(next_start, district.start)
    while next_start < district.end {
      family = Family.all[rng.below(Family.all.size)]
      name = "{family.name.upper_ascii()}{genes.count(gene => gene.job == family.job) + 1}"
      exons = draw_exons(edit rng, next_start)
      carve(edit rng, edit dna, exons)
      genes.push(Gene {
        name,
        job: family.job,
        versions: draw_versions(edit rng, dna, name, exons),
      })

      next_start = exons.extent().end + district.spacing / 3 + rng.below(district.spacing * 4 / 3)
    }
  }

  Chromosome { dna, genes, centromere }
}

fn draw_exons(edit rng: Rng, first_start: Int) -> Exons {
  count = rng.between(3, 7)
  var spans = List<Span>(), start = first_start
  for index in 0..count {
    // The outer exons also hold the letters before the start and after the stop.
    size = rng.between(45, 150) + if index == 0 or index == count - 1 { 60 } else { 0 }
    spans.push(Span { start, end: start + size })
    start += size + if rng.below(8) == 0 { rng.between(70, 100) } else { rng.between(400, 2800) }
  }

  Exons.of(Strand.all[rng.below(2)], spans) else panic("they were drawn in order")
}

// Writes just the letters that it takes to make these exons a working gene.
fn carve(edit rng: Rng, edit dna: Dna, exons: Exons) {
  lead = rng.between(20, 60)
  stop = lead + (exons.size - rng.between(40, 70) - lead) / 3 * 3
  var message = dna.join(exons)
  put(edit message, lead, [:a, :t, :g])
  put(edit message, stop, stop_triplets[rng.below(3)])
  put(edit message, exons.size - backstop.size, backstop)

  // A C in the middle spoils a start or a stop that comes too soon, and can't make another.
  for at in 0..stop {
    amino = decode(message[at], message[at + 1], message[at + 2])
    is_too_soon = if at < lead { amino == :met } else { amino == :stop and (at - lead) % 3 == 0 }
    if is_too_soon { message[at + 1] = :c }
  }

  for offset, base in message {
    position = exons.position_of(offset)
    if dna.letter(exons.strand, position) != base { dna.write(exons.strand, position, base) }
  }

  for gap in exons.gaps() { mark_gap(edit dna, exons.strand, gap) }
}

const stop_triplets: [[Base; 3]; 3] = [[:t, :a, :a], [:t, :a, :g], [:t, :g, :a]]

// This has a stop whichever letter the triplets start from, so reading runs off the end only if a
// change spoils one of these.
const backstop: [Base; 11] = [:t, :a, :a, :c, :t, :g, :a, :c, :t, :a, :g]

fn put(edit message: List<Base>, at: Int, bases: [Base]) {
  for index, base in bases { message[at + index] = base }
}

// A gap begins with GT and ends with AG, in the direction of reading.
fn mark_gap(edit dna: Dna, strand: Strand, gap: Span) {
  (first, last) = if strand == :forward { (gap.start, gap.last()) } else { (gap.last(), gap.start) }
  dna.write(strand, first, :g)
  dna.write(strand, first + strand.step, :t)
  dna.write(strand, last - strand.step, :a)
  dna.write(strand, last, :g)
}

// Tries leaving out each exon but the rightmost, and keeps those that still make a fair protein.
// One may start at a later ATG, or go out of step and read the same letters as other triplets.
fn draw_versions(edit rng: Rng, dna: Dna, name: Str, exons: Exons) -> List<Version> {
  full = Version.find("{name}.1", exons, dna) else panic("the gene was carved to work")
  wanted = [1, 2, 2, 3, 3, 3][rng.below(6)]
  var versions: List<Version> = [full], order = List.filled_by(exons.spans.size - 1, i => i)
  rng.shuffle(edit order)
  for skipped in order {
    if versions.size == wanted { break }
    kept = exons.spans.filter(exon => exon != exons.spans[skipped])
    fewer = Exons.of(exons.strand, kept) else panic("the rest are still in order")
    version = Version.find("{name}.{versions.size + 1}", fewer, dna) else continue
    if version.protein_size() * 5 >= full.protein_size() * 2 { versions.push(version) }
  }

  versions
}
