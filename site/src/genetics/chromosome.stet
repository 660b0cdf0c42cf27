import ./bases { Strand }
import ./change { Swap, Verdict }
import ./dna { Dna }
import ./span { Span }
import ./version { Version }

// The first version has every exon, and the others each leave some out.
pub data Gene { key name: Text, job: Text, versions: List<Version> } where versions.size > 0

pub fn Gene.strand(self) -> Strand { @versions[0].strand() }

pub fn Gene.extent(self) -> Span { @versions[0].exons.extent() }

pub fn Gene.exon_spans(self) -> [Span] { @versions[0].exons.spans }

pub fn Gene.distance_to(self, position: Int) -> Int {
  (position.clamp(@extent().start, @extent().last()) - position).abs()
}

// Exons are numbered from 1 in the direction of reading, and keep their numbers in every version.
pub fn Gene.exon_number(self, position: Int) -> Int? {
  index = try @exon_spans().find_where(exon => exon.has(position))
  if @strand() == :forward { index + 1 } else { @exon_spans().size - index }
}

pub fn Gene.worst_verdict(self, dna: Dna, swap: Swap) -> Verdict {
  claim (result == :unchanged)
    == every version in @versions { swap.quick_verdict(dna, version) == :unchanged }
  claim (result == :cut_short)
    == any version in @versions { swap.quick_verdict(dna, version) == :cut_short }

  var worst = Verdict.unchanged
  for version in @versions {
    verdict = swap.quick_verdict(dna, version)
    if Int(verdict) > Int(worst) { worst = verdict }
  }

  worst
}

// The genes go from left to right, and don't overlap.
pub data Chromosome { dna: Dna, genes: List<Gene>, centromere: Span }

pub fn Chromosome.gene_at(self, position: Int) -> read Gene? {
  @genes.first_where(gene => gene.extent().has(position))
}

pub fn Chromosome.gene_named(self, name: Str) -> read Gene {
  @genes.first_where(gene => gene.name == name) else panic("no gene has that name")
}

pub fn Chromosome.nearest_gene(self, position: Int) -> read Gene {
  @genes.min_by(gene => gene.distance_to(position)) else panic("there are no genes")
}

// The number of genes whose left end is in the span, so that no gene counts in two neighbors.
pub fn Chromosome.count_genes(self, span: Span) -> Int {
  @genes.count(gene => span.has(gene.extent().start))
}
