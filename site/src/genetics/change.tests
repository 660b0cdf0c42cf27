import ./helpers { at, deletion, insertion, sample, signal_letters, small_gene, written }
import ./invent { moth }

// Makes a change just as it's given, with the gene on each strand, and checks that they agree.
fn try_change(gene: Str, make: fn(Strand) -> Change) -> (Text, Verdict) {
  answers = Strand.all.map(strand => {
    (dna, version) = sample(gene, strand)
    change = make(strand)
    (written(change.protein(dna, version)), change.verdict(dna, version))
  })

  expect answers[0] == answers[1]
  answers[0]
}

fn try_swapping(index: Int, to: Base) -> (Text, Verdict) {
  try_change(small_gene, strand => :swap(Swap { position: at(strand, index), to: strand.read(to) }))
}

fn try_deleting(index: Int, count: Int, gene: Str = small_gene) -> (Text, Verdict) {
  try_change(gene, strand => :indel(deletion(strand, index, count)))
}

fn try_inserting(index: Int, text: Str) -> (Text, Verdict) {
  try_change(small_gene, strand => :indel(insertion(strand, index, text)))
}

test "a change to a triplet may be silent, swap an amino acid or make a stop" {
  expect try_swapping(16, :g) == ("MWKY", :unchanged)
  expect try_swapping(14, :g) == ("MWEY", :altered)
  expect try_swapping(14, :t) == ("MW", :cut_short)
}

test "a split triplet is read as one, from either side of its gap" {
  expect try_swapping(6, :a) == ("M", :cut_short)
  expect try_swapping(13, :a) == ("M", :cut_short)
  expect try_swapping(17, :c) == ("MWKH", :altered)
  expect try_swapping(24, :t) == ("MWKY", :unchanged)
}

test "a lost start makes no protein, and a lost stop makes a longer one" {
  expect try_swapping(2, :c) == ("", :cut_short)
  expect try_swapping(25, :c) == ("MWKYQG", :altered)
  expect try_swapping(26, :g) == ("MWKY", :unchanged)
}

test "a gap stays in if its signal is broken" {
  // ATG TGa tcc agG AAA TAC TAA
  expect try_swapping(7, :a) == ("M", :cut_short)

  // ATG TGg tcc acG AAA TAC TAA
  expect try_swapping(12, :c) == ("MWSTKY", :altered)
  expect try_swapping(12, :g) == ("MWKY", :unchanged)
}

test "a letter that isn't read changes nothing" {
  expect try_swapping(each(-5, 0, 9, 10, 28, 40), :t) == ("MWKY", :unchanged)
}

test "the quick verdict agrees with the whole protein, for every change to the small gene" {
  strand = each(Strand.forward, Strand.reverse)
  (dna, version) = sample(small_gene, strand)
  for index in -2..small_gene.size + 2 {
    for to in Base.all {
      swap = Swap { position: at(strand, index), to }
      expect swap.quick_verdict(dna, version) == Change.swap(swap).verdict(dna, version)
    }
  }
}

test "a frameshift is read on across the gaps" {
  // ATG TG|G AAT |ACT AAG GCT GA
  expect try_deleting(14, 1) == ("MWNTKA", :altered)

  // ATG cTG |GAA AT|A CTA AGG CTG A
  expect try_inserting(4, "C") == ("MLEILRL", :altered)
  expect try_inserting(6, "A") == ("M", :cut_short)
}

test "a shorter protein is only altered if it ends at the usual stop, where that was, or at none" {
  expect try_deleting(14, 3) == ("MWY", :altered)
  expect try_deleting(6, 6, gene: "ATGCCCGGGTAATGAC") == ("MP", :altered)
  expect try_deleting(7, 9, gene: "ATGCCCGGGTAATGAC") == ("MP", :altered)

  // This stop begins one letter before the place of the usual one.
  expect try_deleting(7, 6, gene: "ATGCCCTGGTAATGAC") == ("MP", :cut_short)
}

test "a gap that stays in is read as it's changed" {
  // ATG TGg cca gGA AAT |ACT AAG GCT GA
  expect try_deleting(8, 1) == ("MWPGNTKA", :altered)

  // ATG TGg taa
  expect try_inserting(7, "TAA") == ("MW", :cut_short)
  expect try_inserting(8, "TAA") == ("MWKY", :unchanged)
}

test "there's a protein only if the usual A remains and begins ATG" {
  expect try_deleting(1, 3, gene: "CATGATGCCCTAA") == ("", :cut_short)
  expect try_deleting(2, 3, gene: "CATGATGCCCTAA") == ("MP", :altered)
  expect try_deleting(3, 10, gene: "CATGATGCCCTAA") == ("", :cut_short)
  expect try_inserting(2, "C") == ("", :cut_short)
  expect try_deleting(-3, 5) == ("MWKY", :unchanged)
}

// Changes a letter of the moth's chromosome, on the version's own strand.
fn try_on_moth(version: Version, position: Int, to: Base) -> (Text, Verdict) {
  swap = Swap { position, to: version.strand().read(to) }
  (written(Change.swap(swap).protein(moth.dna, version)), swap.quick_verdict(moth.dna, version))
}

test "an early stop cuts a protein short, unless all of the usual one comes before it" {
  // With this gap left in, MOLT1.3 has all of its amino acids and one more before a stop in the
  // gap.
  expect moth.gene_named("MOLT1").versions.map(version => try_on_moth(version, 318_620, :t).1)
    == [:cut_short, :unchanged, :altered]

  // Both proteins are longer. One stops 14 letters before the usual stop, and the other 38 after.
  wing = moth.gene_named("WING1").versions[0]
  expect try_on_moth(wing, 263_672, :c).1 == :cut_short
  expect try_on_moth(wing, 263_729, :a).1 == :altered
}

test "1,086 changes to a splice signal cut a protein short without making it shorter" {
  set_time_limit(2m)
  var count = 0
  for version in moth.genes.flat_map(gene => gene.versions) {
    for position in version.exons.gaps().flat_map(signal_letters) {
      count += Base.all.count(to => {
        (protein, verdict) = try_on_moth(version, position, to)
        verdict == :cut_short and protein.size >= version.protein_size()
      })
    }
  }

  expect count == 1086
}

const split_start = moth.gene_named("DUSK11").versions[1]
const split_stop = moth.gene_named("DUSK1").versions[2]

test "a split start is lost from either side of its gap" {
  expect split_start.triplet_positions(1) == [1_945_048, 1_945_049, 1_947_245]
  expect try_on_moth(split_start, each(1_945_048, 1_945_049, 1_947_245), :c) == ("", :cut_short)
}

test "if the gap in a split start stays in, its own G may complete the ATG" {
  // ATg tgt ttg tca agt aaa ctc agt tag
  expect try_on_moth(split_start, each(1_947_243, 1_947_244), :c) == ("MCLSSKLS", :cut_short)
  expect try_on_moth(split_start, 1_945_051, :c) == ("MRLSSKLS", :cut_short)
  expect try_on_moth(split_start, 1_945_050, :c) == ("", :cut_short)
}

test "a split stop is lost or kept from either side of its gap" {
  expect split_stop.triplet_positions(109) == [132_401, 129_874, 129_873]
  usual = written(split_stop.protein(moth.dna))

  // T|AA AAC AGG GTC TTT TTC TGA
  expect try_on_moth(split_stop, 132_401, :c) == (usual + "QNRVFF", :altered)
  expect try_on_moth(split_stop, 129_874, :c) == (usual + "SNRVFF", :altered)
  expect try_on_moth(split_stop, 129_873, :c) == (usual + "YNRVFF", :altered)
  expect try_on_moth(split_stop, each(129_874, 129_873), :g) == (usual, :unchanged)
}

test "if the gap in a split stop stays in, reading runs into it, unless it spells a stop too" {
  usual = written(split_stop.protein(moth.dna))

  // Tgt gca ata tat aga ccc gta tct cac ttc ggt cag tag
  expect try_on_moth(split_stop, each(129_876, 129_875), :c) == (usual + "CAIYRPVSHFGQ", :altered)
  expect try_on_moth(split_stop, 132_400, :a) == (usual + "YAIYRPVSHFGQ", :altered)
  expect try_on_moth(split_stop, 132_399, :a) == (usual, :unchanged)
}
