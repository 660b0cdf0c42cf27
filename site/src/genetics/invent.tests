import ./bases { spell }
import ./change { Change, Swap, compare }
import ./helpers { signal_letters }

test "genes are in order, run both ways, and stay out of the centromere" {
  for i in 1..moth.genes.size {
    expect moth.genes[i - 1].extent().end < moth.genes[i].extent().start
  }

  expect moth.genes.count(gene => gene.strand() == :forward) >= 40
  expect moth.genes.count(gene => gene.strand() == :reverse) >= 40
  expect not moth.genes.any(gene => gene.extent().overlaps(moth.centromere))
  expect Set.of(moth.genes.map(gene => gene.name)).size == moth.genes.size
}

// This is the `works_on` that the lemmas about a change require.
test "every version runs from ATG to its only stop, and every gap from GT to AG" {
  for gene in moth.genes {
    expect 1 <= gene.versions.size <= 3
    for version in gene.versions {
      aminos = List.filled_by(version.coding_size / 3, i => version.amino(moth.dna, i + 1))
      expect aminos[0] == :met and aminos.find(:stop) == aminos.size - 1
      for gap in version.exons.gaps() {
        forward = spell(signal_letters(gap).map(position => moth.dna.letter(:forward, position)))
        expect forward == if gene.strand() == :forward { "GTAG" } else { "CTAC" }
      }
    }
  }
}

// The page finds a letter's gene by its first version, and calls a change harmless if there's none.
test "every version keeps to its gene's strand and exons, and each of those leads back to the gene" {
  for gene in moth.genes {
    for version in gene.versions {
      expect version.strand() == gene.strand()
      for exon in version.exons.spans {
        expect gene.exon_spans().has(exon)
        expect moth.gene_at(exon.start)?.name == gene.name
          and moth.gene_at(exon.last())?.name == gene.name
      }
    }
  }
}

test "a full version starts in exon 1 and stops in the last" {
  for gene in moth.genes {
    full = gene.versions[0]
    expect gene.exon_number(full.to_chromosome(1)) == 1
    expect gene.exon_number(full.to_chromosome(full.coding_size)) == gene.exon_spans().size
  }
}

test "the quick verdict agrees with the whole protein, in and around the exons of real genes" {
  set_time_limit(2m)
  gene = moth.genes[each(0..moth.genes.size)]
  for exon in gene.exon_spans() {
    for version in gene.versions {
      before = version.protein(moth.dna)
      for position in exon.start - 3..exon.end + 3 {
        for to in Base.all {
          swap = Swap { position, to }
          message = Change.swap(swap).message(moth.dna, version)
          slow = compare(version, message, before, Change.swap(swap).protein(moth.dna, version))
          expect swap.quick_verdict(moth.dna, version) == slow
        }
      }
    }
  }
}
