// Changes that spell the same chromosome get the same answer.
part of repeats

// The claims below rest on `spelled`, so this pins it down. Letters before the change stay put, the
// inserted ones come next, and the rest close up or make room.
pub proof fn spells_the_change(dna: Dna, indel: Indel, position: Position) {
  spec growth = indel.letters.size - (indel.end - indel.start)
  spec usual = dna.letter(:forward, position)
  claim if position < indel.start { spelled(dna, indel, position) == usual }
  claim every i in 0..indel.letters.size {
    spelled(dna, indel, indel.start + i) == indel.letters[i]
  }

  claim if position >= indel.end { spelled(dna, indel, position + growth) == usual }
}

// The two changed chromosomes are as long as each other, and have the same letters throughout.
spec fn spell_the_same(dna: Dna, a: Indel, b: Indel) -> Bool {
  growth = a.letters.size - (a.end - a.start)
  growth == b.letters.size - (b.end - b.start) and every count in 1..=chromosome_length + growth {
    spelled(dna, a, count) == spelled(dna, b, count)
  }
}

// A student is never shown a change that spells another chromosome than the one they asked for.
pub proof fn stand_in_keeps_the_spelling(chromosome: Chromosome, asked: Indel) {
  claim spell_the_same(chromosome.dna, asked, stand_in(chromosome, asked))
}

// None is overlooked, whichever of them the student asks for.
proof fn finds_all_alike(dna: Dna, a: Indel, b: Indel) {
  require spell_the_same(dna, a, b)
  claim all_alike(dna, a) == all_alike(dna, b)

  prove leftmost_start(dna, a) == leftmost_start(dna, b)
  prove rightmost_start(dna, a) == rightmost_start(dna, b)
}

// Asking for the change that's drawn, as a search for a card's name does, draws that same one.
pub proof fn stand_in_stays_put(chromosome: Chromosome, asked: Indel) {
  claim stand_in(chromosome, stand_in(chromosome, asked)) == stand_in(chromosome, asked)

  finds_all_alike(chromosome.dna, asked, stand_in(chromosome, asked))
}

spec fn leaves_signals_whole(gene: Gene, indel: Indel) -> Bool {
  every version in gene.versions {
    every gap in 0..version.exons.spans.size - 1 { not indel.breaks_signal(version.exons, gap) }
  }
}

// No gap stays in any version's message, which a card calls a lost splice site, if the same
// chromosome can be spelled with all the gene's signals whole.
pub proof fn loses_no_signal_needlessly(chromosome: Chromosome, asked: Indel, other: Indel) {
  require spell_the_same(chromosome.dna, asked, other)

  spec used = stand_in(chromosome, asked)
  claim if gene_touched(chromosome, asked) is some(gene) and leaves_signals_whole(gene, other) {
    every version in gene.versions { used.splice(version.exons) == version.exons }
  }

  finds_all_alike(chromosome.dna, asked, other)
  prove all_alike(chromosome.dna, asked).has(other)
}

pub proof fn same_spelling_gives_same_answer(
  chromosome: Chromosome,
  a: Indel,
  b: Indel,
  index: Int,
  version: Version,
) {
  require spell_the_same(chromosome.dna, a, b) and 0 <= index < chromosome.genes.size
  require chromosome.genes[index].extent().start <= version.exons.extent().start
  require version.exons.extent().end <= chromosome.genes[index].extent().end
  require version.starts_on(chromosome.dna)

  spec dna = chromosome.dna
  spec first = Change.indel(stand_in(chromosome, a))
  spec second = Change.indel(stand_in(chromosome, b))
  claim first.protein(dna, version) == second.protein(dna, version)
  claim first.verdict(dna, version) == second.verdict(dna, version)

  finds_all_alike(dna, a, b)
  if gene_touched(chromosome, a) is none {
    // Neither of them moves, but neither changes any protein.
    indel_is_harmless_outside(a, dna, version)
    indel_is_harmless_outside(b, dna, version)
  } else {
    // Both pick from the same list, for the same gene.
    prove stand_in(chromosome, a) == stand_in(chromosome, b)
  }
}
