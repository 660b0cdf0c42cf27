import ./helpers { at, sample, small_gene, written }
import ./invent { moth }

// Changes the letter at `index` of the small gene, and checks that both strands agree.
fn try_change(index: Int, to: Base) -> (Text, Verdict) {
  answers = Strand.all.map(strand => {
    (dna, version) = sample(small_gene, strand)
    protein = Change { position: at(strand, index), to: strand.read(to) }.protein(dna, version)
    (written(protein), compare(version.protein(dna), protein))
  })

  expect answers[0] == answers[1]
  answers[0]
}

test "a change to a triplet may be silent, swap an amino acid or make a stop" {
  expect try_change(16, :g) == ("MWKY", :unchanged)
  expect try_change(14, :g) == ("MWEY", :altered)
  expect try_change(14, :t) == ("MW", :cut_short)
}

test "a split triplet is read as one, from either side of its gap" {
  expect try_change(6, :a) == ("M", :cut_short)
  expect try_change(13, :a) == ("M", :cut_short)
  expect try_change(17, :c) == ("MWKH", :altered)
  expect try_change(24, :t) == ("MWKY", :unchanged)
}

test "a lost start makes no protein, and a lost stop makes a longer one" {
  expect try_change(2, :c) == ("", :cut_short)
  expect try_change(25, :c) == ("MWKYQG", :altered)
  expect try_change(26, :g) == ("MWKY", :unchanged)
}

test "a gap stays in if its signal is broken" {
  // ATG TGa tcc agG AAA TAC TAA
  expect try_change(7, :a) == ("M", :cut_short)

  // ATG TGg tcc acG AAA TAC TAA
  expect try_change(12, :c) == ("MWSTKY", :altered)
  expect try_change(12, :g) == ("MWKY", :unchanged)
}

test "a letter that isn't read changes nothing" {
  expect try_change(each(-5, 0, 9, 10, 28, 40), :t) == ("MWKY", :unchanged)
}

test "the quick verdict agrees with the whole protein, for every change to the small gene" {
  strand = each(Strand.forward, Strand.reverse)
  (dna, version) = sample(small_gene, strand)
  for index in -2..small_gene.size + 2 {
    for to in Base.all {
      change = Change { position: at(strand, index), to }
      slow = compare(version.protein(dna), change.protein(dna, version))
      expect change.quick_verdict(dna, version) == slow
    }
  }
}

// Changes a letter of the moth's chromosome, on the version's own strand.
fn try_on_moth(version: Version, position: Int, to: Base) -> (Text, Verdict) {
  change = Change { position, to: version.strand().read(to) }
  (written(change.protein(moth.dna, version)), change.quick_verdict(moth.dna, version))
}

const split_start = moth.gene_named("DUSK11").versions[1]
const split_stop = moth.gene_named("DUSK1").versions[2]

test "a split start is lost from either side of its gap" {
  expect split_start.triplet_positions(1) == [1_945_048, 1_945_049, 1_947_245]
  expect try_on_moth(split_start, each(1_945_048, 1_945_049, 1_947_245), :c) == ("", :cut_short)
}

test "if the gap in a split start stays in, its own G may complete the ATG" {
  // ATg tgt ttg tca agt aaa ctc agt tag
  expect try_on_moth(split_start, each(1_947_243, 1_947_244), :c) == ("MCLSSKLS", :cut_short)
  expect try_on_moth(split_start, 1_945_051, :c) == ("MRLSSKLS", :cut_short)
  expect try_on_moth(split_start, 1_945_050, :c) == ("", :cut_short)
}

test "a split stop is lost or kept from either side of its gap" {
  expect split_stop.triplet_positions(109) == [132_401, 129_874, 129_873]
  usual = written(split_stop.protein(moth.dna))

  // T|AA AAC AGG GTC TTT TTC TGA
  expect try_on_moth(split_stop, 132_401, :c) == (usual + "QNRVFF", :altered)
  expect try_on_moth(split_stop, 129_874, :c) == (usual + "SNRVFF", :altered)
  expect try_on_moth(split_stop, 129_873, :c) == (usual + "YNRVFF", :altered)
  expect try_on_moth(split_stop, each(129_874, 129_873), :g) == (usual, :unchanged)
}

test "if the gap in a split stop stays in, reading runs into it, unless it spells a stop too" {
  usual = written(split_stop.protein(moth.dna))

  // Tgt gca ata tat aga ccc gta tct cac ttc ggt cag tag
  expect try_on_moth(split_stop, each(129_876, 129_875), :c) == (usual + "CAIYRPVSHFGQ", :altered)
  expect try_on_moth(split_stop, 132_400, :a) == (usual + "YAIYRPVSHFGQ", :altered)
  expect try_on_moth(split_stop, 132_399, :a) == (usual, :unchanged)
}
