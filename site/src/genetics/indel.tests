import ./bases { Strand }
import ./helpers { deletion, insertion, sample, small_gene }

// Its start and its stop are both split.
const split_gene = "CATgtccagGTGGTgtccagAAC"

// Has an x under each letter of the gene for which the test holds.
fn mark(gene: Str, holds: fn(Int) -> Bool) -> Text {
  List.filled_by(gene.size, index => if holds(index) { "x" } else { "." }).join("")
}

test "deleting any letter of a start, a stop or a splice signal breaks it" {
  strand = each(Strand.forward, Strand.reverse)
  (_, version) = sample(split_gene, strand)
  expect mark(split_gene, index => deletion(strand, index, 1).breaks_anything(version))
    == ".xxxx..xxx...xxx..xxxx."
  expect mark(split_gene, index => deletion(strand, index, 2).breaks_stop(version))
    == "............xx.....xxx."
}

test "an insertion breaks only what it would be read in the middle of" {
  strand = each(Strand.forward, Strand.reverse)
  (gene, broken_after) = each(
    (split_gene, ".xxx...xx....xx...xxx.."),
    (small_gene, "..xx...x...x......x..x...xx......."),
  )
  (_, version) = sample(gene, strand)
  expect mark(gene, index => insertion(strand, index, "C").breaks_anything(version)) == broken_after
}

test "letters inserted between an exon and its gap join the exon, but not those beyond the ends" {
  strand = each(Strand.forward, Strand.reverse)
  (_, version) = sample(split_gene, strand)
  expect mark(split_gene, index => insertion(strand, index, "C").joins(version.exons))
    == "xxx.....xxxxxx.....xxx."
  expect not insertion(strand, -1, "C").joins(version.exons)
}

test "a deletion that breaks a signal on each side of an exon leaves both gaps in" {
  strand = each(Strand.forward, Strand.reverse)
  (_, version) = sample(small_gene, strand)
  expect deletion(strand, 12, 7).splice(version.exons).spans == [version.exons.extent()]
  expect deletion(strand, 13, 5).splice(version.exons) == version.exons
}
