// Works out where someone wants to go from what they type.
import ./chromosome { Chromosome }
import ./dna { Dna }
import ./naming { Name }
import ./request { Request }
import ./span { Position, Span, read_position }
import ./version { Version }

pub type Destination = gene(Text) | letter(Position) | range(Span) | change(Position, Request)

pub data Found { title: Text, detail: Text, destination: Destination }

// The query may be a position, a range, a gene's name or job, a version's whole name, a coding
// position such as "GLOW6.2 c.50", or a change's name such as "GLOW6:c.229del". With no gene or
// version before them, the last two are in the gene called `nearby`.
pub fn search(chromosome: Chromosome, query: Str, nearby: Str) -> List<Found> {
  if read_position(query) is some(position) {
    detail = chromosome.gene_at(position)?.name else "Between genes"
    return [
      Found { title: "Letter {position.with_commas()}", detail, destination: :letter(position) },
    ]
  }

  if Span.read(query) is some(span) {
    return [Found { title: span.label(), detail: "Show this range", destination: :range(span) }]
  }

  wanted = query.trim().upper_ascii()
  if wanted.is_empty() { return [] }
  (before, after) = wanted.cut_text("C.")
  rest = (after else return find_genes(chromosome, wanted)).trim()
  owner = if before.is_blank() {
    nearby
  } else {
    (before.trim().strip_suffix(":") else before).trim()
  }

  versions = versions_called(chromosome, owner)
  if rest.parse_digits(10) is some(coding) {
    return versions.filter_map(version => find_coding(chromosome.dna, version, coding))
  }

  name = Name.read(rest) else return []
  versions.filter_map(version => find_change(chromosome.dna, version, name))
}

fn find_genes(chromosome: Chromosome, wanted: Str) -> List<Found> {
  var found = List<Found>()
  for gene in chromosome.genes {
    has_version = gene.versions.any(version => version.name == wanted)
    if has_version or gene.name.contains(wanted) or gene.job.upper_ascii().contains(wanted) {
      found.push(Found { title: gene.name, detail: gene.job, destination: :gene(gene.name) })
    }
  }

  found.sorted_by(gene => not gene.title.starts_with(wanted))
}

// The name may be a gene's or a version's.
fn versions_called(chromosome: Chromosome, name: Str) -> List<Version> {
  chromosome.genes.flat_map(gene => {
    gene.versions.filter(version => name == gene.name or name == version.name)
  })
}

fn find_coding(dna: Dna, version: Version, coding: Int) -> Found? {
  if not (1 <= coding <= version.coding_size) { return none }
  position = version.to_chromosome(coding)
  Found {
    title: "{version.name} c.{coding}",
    detail: describe_letter(dna, version, position),
    destination: :letter(position),
  }
}

fn find_change(dna: Dna, version: Version, name: Name) -> Found? {
  if not name.fits(dna, version) { return none }
  position = version.to_chromosome(name.first())
  Found {
    title: "{version.name} {name.label()}",
    detail: describe_letter(dna, version, position),
    destination: :change(position, name.request()),
  }
}

fn describe_letter(dna: Dna, version: Version, position: Int) -> Text {
  "{dna.letter(version.strand(), position).letter} at {position.with_commas()}"
}
