import ./bases { Strand }
import ./change { Swap }
import ./helpers { at, deletion, insertion, sample, small_gene }

// In the small gene, c.1 to c.5 are at indexes 2 to 6, c.6 to c.10 at 13 to 17, and c.11 to c.15
// at 23 to 27.
fn label_in_small_gene(strand: Strand, change: Change) -> Text {
  (dna, version) = sample(small_gene, strand)
  name_of(dna, version, change)?.label() else "none"
}

test "a swap is named with the usual letter first, if it changes a coding letter" {
  strand = each(Strand.forward, Strand.reverse)
  for (index, to, label) in [
    (2, Base.c, "c.1A>C"),
    (13, Base.t, "c.6G>T"),
    (27, Base.g, "c.15A>G"),
    (2, Base.a, "none"),
    (1, Base.a, "none"),
    (7, Base.a, "none"),
    (28, Base.a, "none"),
  ] {
    swap = Swap { position: at(strand, index), to: strand.read(to) }
    expect label_in_small_gene(strand, :swap(swap)) == label
  }
}

test "a deletion is named only if all its letters are coding letters of one exon" {
  strand = each(Strand.forward, Strand.reverse)
  for (index, count, label) in [
    (2, 1, "c.1del"),
    (13, 5, "c.6_10del"),
    (26, 2, "c.14_15del"),
    (1, 2, "none"),
    (6, 2, "none"),
    (12, 2, "none"),
    (6, 8, "none"),  // These run from c.5 to c.6, and take the gap between.
    (27, 2, "none"),
  ] {
    expect label_in_small_gene(strand, :indel(deletion(strand, index, count))) == label
  }
}

test "an insertion is named only if it follows a coding letter other than the last" {
  strand = each(Strand.forward, Strand.reverse)
  for (index, label) in [
    (2, "c.1_2insAAC"),
    (6, "c.5_6insAAC"),
    (26, "c.14_15insAAC"),
    (1, "none"),
    (7, "none"),
    (12, "none"),  // This is just before c.6, on the other side of the gap from c.5.
    (27, "none"),
  ] {
    expect label_in_small_gene(strand, :indel(insertion(strand, index, "AAC"))) == label
  }
}
