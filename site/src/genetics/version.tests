import ./bases { spell }
import ./helpers { at, lay_out, sample, small_gene, written }

test "a gene makes the same protein on either strand" {
  (dna, version) = sample(small_gene, each(Strand.forward, Strand.reverse))
  expect spell(dna.join(version.exons)) == "CCATGTGGAAATACTAAGGCTGA"
  expect (version.lead, version.coding_size, version.protein_size()) == (2, 15, 4)
  expect written(version.protein(dna)) == "MWKY"
}

test "the forward strand has CAT where a reverse gene starts" {
  (dna, version) = sample(small_gene, :reverse)
  expect version.triplet_positions(1) == [98, 97, 96]
  expect spell([96, 97, 98].map(position => dna.letter(:forward, position))) == "CAT"
}

test "a triplet may be split after its first letter or its second" {
  strand = each(Strand.forward, Strand.reverse)
  (dna, version) = sample(small_gene, strand)
  expect version.triplet_positions(2) == [at(strand, 5), at(strand, 6), at(strand, 13)]
  expect version.triplet_positions(4) == [at(strand, 17), at(strand, 23), at(strand, 24)]
  expect version.amino(dna, 2) == :trp and version.amino(dna, 4) == :tyr
}

test "only the letters from the start to the stop have coding positions" {
  strand = each(Strand.forward, Strand.reverse)
  (_, version) = sample(small_gene, strand)
  expect version.to_coding(at(strand, 2)) == 1 and version.to_coding(at(strand, 27)) == 15
  expect version.to_coding(at(strand, each(-1, 1, 7, 12, 28, 34))) is none
}

test "exons with no start or no stop aren't a version" {
  (dna, exons) = lay_out(each("A", "CCCAAATAA", "ATGAAATA"), :forward)
  expect Version.find("TEST1.1", exons, dna) is none
}

test "just the two letters at each end of a gap are its splice signals" {
  strand = each(Strand.forward, Strand.reverse)
  (_, version) = sample(small_gene, strand)
  indexes = List.filled_by(small_gene.size, i => i)
  expect indexes.filter(i => version.role_of(at(strand, i)) is :splice_signal(_))
    == [7, 8, 11, 12, 18, 19, 21, 22]
}
