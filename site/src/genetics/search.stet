// Works out where someone wants to go from what they type.
import ./chromosome { Chromosome }
import ./span { Position, Span, read_position }

pub type Destination = gene(Text) | letter(Position) | range(Span)

pub data Found { title: Text, detail: Text, destination: Destination }

// The query may be a position, a range, a gene's name or job, a version's whole name, or a coding
// position such as "GLOW6.2 c.50". With no name, a coding position is in the gene called `nearby`.
pub fn search(chromosome: Chromosome, query: Str, nearby: Str) -> List<Found> {
  if read_position(query) is some(position) {
    detail = chromosome.gene_at(position)?.name else "Between genes"
    return [
      Found { title: "Letter {position.with_commas()}", detail, destination: :letter(position) },
    ]
  }

  if Span.read(query) is some(span) {
    return [Found { title: span.label(), detail: "Show this range", destination: :range(span) }]
  }

  wanted = query.trim().upper_ascii()
  if wanted.is_empty() { return [] }
  (name, number) = wanted.cut_text("C.")
  digits = number else return find_genes(chromosome, wanted)
  coding = digits.trim().parse_digits(10) else return []
  find_coding(chromosome, if name.is_blank() { nearby } else { name.trim() }, coding)
}

fn find_genes(chromosome: Chromosome, wanted: Str) -> List<Found> {
  var found = List<Found>()
  for gene in chromosome.genes {
    has_version = gene.versions.any(version => version.name == wanted)
    if has_version or gene.name.contains(wanted) or gene.job.upper_ascii().contains(wanted) {
      found.push(Found { title: gene.name, detail: gene.job, destination: :gene(gene.name) })
    }
  }

  found.sorted_by(gene => not gene.title.starts_with(wanted))
}

fn find_coding(chromosome: Chromosome, name: Str, coding: Int) -> List<Found> {
  var found = List<Found>()
  for gene in chromosome.genes {
    for version in gene.versions {
      if (name == gene.name or name == version.name) and 1 <= coding <= version.coding_size {
        position = version.to_chromosome(coding)
        base = chromosome.dna.letter(version.strand(), position)
        found.push(Found {
          title: "{version.name} c.{coding}",
          detail: "{base.letter} at {position.with_commas()}",
          destination: :letter(position),
        })
      }
    }
  }

  found
}
