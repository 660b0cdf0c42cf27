import ./bases { Base }
import ./helpers { at, sample, small_gene }

fn read_out(index: Int, to: Base) -> List<Text> {
  (dna, version) = sample(small_gene, :forward)
  gene = Gene { name: "TEST1", job: "", versions: [version] }
  swap = Swap { position: at(:forward, index), to }
  report = Report(dna, version, Change.swap(swap))
  (from, until) = report.new_part()
  [
    describe_place(gene, version, swap.position),
    explain(dna, version, :swap(swap), report),
    "{describe_length(report)}, new {from}..{until}",
  ]
}

test "each kind of change to a triplet is explained" {
  expect read_out(16, :g) == [
    "Exon 2 · c.9 · triplet 3",
    "Silent: the triplet still means lysine.",
    "4 amino acids, new 4..4",
  ]
  expect read_out(14, :g) == [
    "Exon 2 · c.7 · triplet 3",
    "Missense: lysine 3 becomes glutamic acid.",
    "4 amino acids, new 2..3",
  ]
  expect read_out(13, :a) == [
    "Exon 2 · c.6 · triplet 2",
    "Nonsense: reading stops early, at triplet 2.",
    "1 of 4 amino acids, new 1..1",
  ]
  expect read_out(2, :c) == [
    "Exon 1 · c.1 · triplet 1",
    "Start lost: without ATG, the protein isn't begun.",
    "0 of 4 amino acids, new 0..0",
  ]
  expect read_out(25, :c) == [
    "Exon 3 · c.13 · triplet 5",
    "Stop lost: reading runs on past the usual end. "
      + "Amino acids: 4 kept, 2 new. Reading ends at another stop, at 131.",
    "6 amino acids, up from 4, new 4..6",
  ]
  expect read_out(26, :g)[1] == "Silent: the triplet still means stop."
}

test "so is a change outside the triplets" {
  expect read_out(12, :c) == [
    "A splice signal, which marks the edge of a gap",
    "Splice site lost: the gap's 6 letters stay in the message. "
      + "Amino acids: 4 kept, 2 new. Reading ends at the usual stop.",
    "6 amino acids, up from 4, new 2..4",
  ]
  expect [-1, 0, 9, 28].map(index => read_out(index, :t)[0]) == [
    "Outside this version",
    "Exon 1 · before the start",
    "A gap between exons",
    "Exon 3 · after the stop",
  ]
}
