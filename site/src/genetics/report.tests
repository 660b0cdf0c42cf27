import ./bases { Base, Strand }
import ./change { Swap }
import ./helpers { at, sample, small_gene }

test "after any swap, the unread part has just the coding letters that are in no triplet" {
  strand = each(Strand.forward, Strand.reverse)
  (dna, version) = sample(small_gene, strand)
  swap = Swap { position: at(strand, each(0..small_gene.size)), to: Base.all[each(0..4)] }
  report = Report(dna, version, Change.swap(swap))
  for coding in 1..=version.coding_size {
    position = version.to_chromosome(coding)
    expect (report.unread_part(version)?.has(position) else false)
      == (report.triplet_on(position) is none)
  }
}
