// Where letters repeat, several deletions or insertions spell the same chromosome. This picks one
// to stand for them all, so that they all get the same answer.
import ./bases { Base }
import ./change { Change, indel_is_harmless_outside }
import ./chromosome { Chromosome, Gene }
import ./dna { Dna }
import ./indel { Indel }
import ./span { Position, chromosome_length }
import ./version { Version }

part proofs/repeats

// The one that's used in place of the one that was asked for. It moves only if one touches a gene.
pub fn stand_in(chromosome: Chromosome, asked: Indel) -> Indel {
  gene = gene_touched(chromosome, asked) else return asked
  pick(gene, all_alike(chromosome.dna, asked))
}

// The rule for repeats. It picks the last, as the gene is read, that breaks nothing. Failing that,
// it picks the last that breaks no splice signal, or else the last of all.
fn pick(gene: Gene, alike: [Indel]) -> Indel {
  require alike.size > 0
  claim alike.has(result)

  // Nobody is told that something broke, if the same chromosome can be spelled without that.
  claim spares(gene, result) == any indel in alike { spares(gene, indel) }
  claim spares_signals(gene, result) == any indel in alike { spares_signals(gene, indel) }

  as_read: List<Indel> = if gene.strand() == :forward { copy alike } else { alike.reversed() }
  as_read.last_where(indel => spares(gene, indel))
    else as_read.last_where(indel => spares_signals(gene, indel))
    else as_read[as_read.size - 1]
}

fn spares(gene: Gene, indel: Indel) -> Bool {
  not gene.versions.any(version => indel.breaks_anything(version))
}

fn spares_signals(gene: Gene, indel: Indel) -> Bool {
  not gene.versions.any(version => indel.leaves_a_gap_in(version))
}

// The gene that this touches, or that one which spells the same chromosome does.
pub fn gene_touched(chromosome: Chromosome, indel: Indel) -> read Gene? {
  alike = all_alike(chromosome.dna, indel)
  chromosome.genes.first_where(gene => alike.any(other => other.touches(gene.extent())))
}

// The changed chromosome's forward strand, with its letters counted afresh from 1.
fn spelled(dna: Dna, indel: Indel, count: Int) -> Base {
  beyond = count - indel.start
  if beyond < 0 { return dna.letter(:forward, count) }
  if beyond < indel.letters.size { return indel.letters[beyond] }
  dna.letter(:forward, indel.end + beyond - indel.letters.size)
}

// It can move left for as long as the two chromosomes still end alike.
fn leftmost_start(dna: Dna, indel: Indel) -> Int {
  claim 1 <= result <= indel.start
  claim every start in result..indel.start { ends_alike(dna, indel, start) }
  claim result == 1 or not ends_alike(dna, indel, result - 1)

  var start: Int = indel.start
  while start > 1 and ends_alike(dna, indel, start - 1) { start -= 1 }

  start
}

fn ends_alike(dna: Dna, indel: Indel, start: Int) -> Bool {
  spelled(dna, indel, start + indel.letters.size)
    == dna.letter(:forward, start + indel.end - indel.start)
}

// It can move right for as long as they still begin alike.
fn rightmost_start(dna: Dna, indel: Indel) -> Int {
  spec last = chromosome_length + 1 - (indel.end - indel.start)
  claim indel.start <= result <= last
  claim every start in indel.start..result { begins_alike(dna, indel, start) }
  claim result == last or not begins_alike(dna, indel, result)

  limit = chromosome_length + 1 - (indel.end - indel.start)
  var start: Int = indel.start
  while start < limit and begins_alike(dna, indel, start) { start += 1 }

  start
}

fn begins_alike(dna: Dna, indel: Indel, start: Int) -> Bool {
  spelled(dna, indel, start) == dna.letter(:forward, start)
}

fn moved_to(dna: Dna, indel: Indel, start: Int) -> Indel {
  letters = List.filled_by(indel.letters.size, i => spelled(dna, indel, start + i))
  Indel { start, end: start + indel.end - indel.start, letters }
}

// All those that spell the same chromosome as this one, itself included, from left to right.
fn all_alike(dna: Dna, indel: Indel) -> List<Indel> {
  claim never panics
  claim terminates
  claim result.has(indel) and every other in result { spell_the_same(dna, indel, other) }

  first = leftmost_start(dna, indel)
  count = rightmost_start(dna, indel) - first + 1
  alike = List.filled_by(count, i => moved_to(dna, indel, first + i))
  prove alike[indel.start - first] == indel
  alike
}
