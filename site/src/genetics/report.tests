import ./bases { Base, Strand }
import ./helpers { at, sample, small_gene }
import ./invent { moth }

fn read_out(index: Int, to: Base) -> List<Text> {
  (dna, version) = sample(small_gene, :forward)
  gene = Gene { name: "TEST1", job: "", versions: [version] }
  swap = Swap { position: at(:forward, index), to }
  report = Report(dna, version, Change.swap(swap))
  (from, until) = report.new_part()
  [
    describe_place(gene, version, swap.position),
    explain(dna, version, :swap(swap)),
    "{report.length()}, new {from}..{until}",
  ]
}

test "each kind of change to a triplet is explained" {
  expect read_out(16, :g) == [
    "Exon 2 · c.9 · triplet 3",
    "Silent: the triplet still means lysine.",
    "4 amino acids, new 4..4",
  ]
  expect read_out(14, :g) == [
    "Exon 2 · c.7 · triplet 3",
    "Missense: lysine 3 becomes glutamic acid.",
    "4 amino acids, new 2..3",
  ]
  expect read_out(13, :a) == [
    "Exon 2 · c.6 · triplet 2",
    "Nonsense: reading stops early, at triplet 2.",
    "1 of 4 amino acids, new 1..1",
  ]
  expect read_out(2, :c) == [
    "Exon 1 · c.1 · triplet 1",
    "Start lost: without ATG, the protein isn't begun.",
    "0 of 4 amino acids, new 0..0",
  ]
  expect read_out(25, :c) == [
    "Exon 3 · c.13 · triplet 5",
    "Stop lost: reading runs on past the usual end. "
      + "Amino acids: 4 kept, 2 new. Reading ends at another stop, at 131.",
    "6 amino acids, up from 4, new 4..6",
  ]
  expect read_out(26, :g)[1] == "Silent: the triplet still means stop."
}

test "so is a change outside the triplets" {
  expect read_out(12, :c) == [
    "A splice signal, which marks the edge of a gap",
    "Splice site lost: the gap's 6 letters stay in the message. "
      + "Amino acids: 4 kept, 2 new. Reading ends at the usual stop.",
    "6 amino acids, up from 4, new 2..4",
  ]
  expect [-1, 0, 9, 28].map(index => read_out(index, :t)[0]) == [
    "Outside this version",
    "Exon 1 · before the start",
    "A gap between exons",
    "Exon 3 · after the stop",
  ]
}

test "after any swap, the unread part has just the coding letters that are in no triplet" {
  strand = each(Strand.forward, Strand.reverse)
  (dna, version) = sample(small_gene, strand)
  swap = Swap { position: at(strand, each(0..small_gene.size)), to: Base.all[each(0..4)] }
  report = Report(dna, version, Change.swap(swap))
  for coding in 1..=version.coding_size {
    position = version.to_chromosome(coding)
    expect (report.unread_part(version)?.has(position) else false)
      == (report.triplet_on(position) is none)
  }
}

// Walks the chromosome from the start, and gives every third letter of those left in the message.
fn walk(version: Version, changed: Int) -> List<Int> {
  cut_out = version.exons.gaps()
    .filter(gap => not [gap.start, gap.start + 1, gap.end - 2, gap.end - 1].has(changed))
  var position = version.to_chromosome(1), passed = 0, firsts = List<Int>()
  while version.exons.extent().has(position) {
    if not cut_out.any(gap => gap.has(position)) {
      if passed % 3 == 0 { firsts.push(position) }
      passed += 1
    }

    position += version.strand().step
  }

  firsts
}

test "a triplet is shown as kept just if it's still reached in step, and means the same" {
  set_time_limit(2m)
  for version in moth.genes[each(0..moth.genes.size)].versions {
    usual_firsts = walk(version, 0)
    usual = version.protein(moth.dna) + [Amino.stop]
    numbers = Map.of(List.filled_by(usual.size, i => i), i => ((usual_firsts[i], usual[i]), i + 1))
    by_gaps = version.exons.gaps().flat_map(gap => [gap.start - 1, gap.start, gap.last(), gap.end])
    for position in by_gaps + [usual_firsts[0], usual_firsts[usual.size - 1]] {
      firsts = walk(version, position)
      for to in Base.all.filter(base => base != moth.dna.letter(:forward, position)) {
        report = Report(moth.dna, version, Change.swap(Swap { position, to }))
        (from, until) = report.new_part()
        var kept = List<Int>()
        for i, amino in report.after {
          expect report.sources[i].spot == :usual(firsts[i])
          number = numbers.get((firsts[i], amino))
          expect (position, to, i, from <= i < until) == (position, to, i, number is none)
          if number is some(found) { kept.push(found) }
        }

        if firsts.get(report.after.size) == usual_firsts[usual.size - 1] { kept.push(usual.size) }
        expect report.sources.filter_map(source => source.usual_number) == kept
      }
    }
  }
}

// What an explanation should go on to say, if a broken splice signal or a lost stop makes `after`.
fn model_ending(version: Version, changed: Int, before: [Amino], after: [Amino]) -> Text {
  if after == before { return "" }
  if after.is_empty() { return "No protein is begun." }
  (usual_firsts, firsts) = (walk(version, 0), walk(version, changed))
  usual = Set.of(List.filled_by(before.size, i => (usual_firsts[i], before[i])))
  kept = List.filled_by(after.size, i => (firsts[i], after[i])).count(amino => usual.has(amino))
  counts = "Amino acids: {kept} kept, {after.size - kept} new."
  whole = firsts.filter(first => version.exons.extent().has(first + 2 * version.strand().step))
  stop = whole.get(after.size) else return "{counts} The message ends with no stop."
  if stop == usual_firsts[before.size] { return "{counts} Reading ends at the usual stop." }
  is_in_gap = version.exons.gaps().any(gap => gap.has(stop))
  which = if is_in_gap { "a stop in the gap" } else { "another stop" }
  "{counts} Reading ends at {which}, at {stop.with_commas()}."
}

test "every change to a splice signal or a stop says where reading ends, if the protein changes" {
  set_time_limit(2m)
  for version in moth.genes[each(0..moth.genes.size)].versions {
    before = version.protein(moth.dna)
    gaps = version.exons.gaps()
    signals = gaps.flat_map(gap => [gap.start, gap.start + 1, gap.end - 2, gap.end - 1])
    for position in signals + version.triplet_positions(before.size + 1) {
      for to in Base.all {
        swap = Swap { position, to }
        said = explain(moth.dna, version, :swap(swap))
        expect (swap, said.cut_text(". ").1 else "")
          == (
            swap,
            model_ending(version, position, before, Change.swap(swap).protein(moth.dna, version)),
          )
      }
    }
  }
}
