import ./helpers { at, sample, small_gene, written }

// Changes the letter at `index` of the small gene, and checks that both strands agree.
fn try_change(index: Int, to: Base) -> (Text, Verdict) {
  answers = Strand.all.map(strand => {
    (dna, version) = sample(small_gene, strand)
    protein = Change { position: at(strand, index), to: strand.read(to) }.protein(dna, version)
    (written(protein), compare(version.protein(dna), protein))
  })

  expect answers[0] == answers[1]
  answers[0]
}

test "a change to a triplet may be silent, swap an amino acid or make a stop" {
  expect try_change(16, :g) == ("MWKY", :unchanged)
  expect try_change(14, :g) == ("MWEY", :altered)
  expect try_change(14, :t) == ("MW", :cut_short)
}

test "a split triplet is read as one, from either side of its gap" {
  expect try_change(6, :a) == ("M", :cut_short)
  expect try_change(13, :a) == ("M", :cut_short)
  expect try_change(17, :c) == ("MWKH", :altered)
  expect try_change(24, :t) == ("MWKY", :unchanged)
}

test "a lost start makes no protein, and a lost stop makes a longer one" {
  expect try_change(2, :c) == ("", :cut_short)
  expect try_change(25, :c) == ("MWKYQG", :altered)
  expect try_change(26, :g) == ("MWKY", :unchanged)
}

test "a gap stays in if its signal is broken" {
  // ATG TGa tcc agG AAA TAC TAA
  expect try_change(7, :a) == ("M", :cut_short)

  // ATG TGg tcc acG AAA TAC TAA
  expect try_change(12, :c) == ("MWSTKY", :altered)
  expect try_change(12, :g) == ("MWKY", :unchanged)
}

test "a letter that isn't read changes nothing" {
  expect try_change(each(-5, 0, 9, 10, 28, 40), :t) == ("MWKY", :unchanged)
}

test "the quick verdict agrees with the whole protein, for every change to the small gene" {
  strand = each(Strand.forward, Strand.reverse)
  (dna, version) = sample(small_gene, strand)
  for index in -2..small_gene.size + 2 {
    for to in Base.all {
      change = Change { position: at(strand, index), to }
      slow = compare(version.protein(dna), change.protein(dna, version))
      expect change.quick_verdict(dna, version) == slow
    }
  }
}
