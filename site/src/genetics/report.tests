import ./bases { Base, Strand }
import ./change { Swap }
import ./helpers { at, sample, small_gene }
import ./invent { moth }
import ./wording { explain }

test "after any swap, the unread part has just the coding letters that are in no triplet" {
  strand = each(Strand.forward, Strand.reverse)
  (dna, version) = sample(small_gene, strand)
  swap = Swap { position: at(strand, each(0..small_gene.size)), to: Base.all[each(0..4)] }
  report = Report(dna, version, Change.swap(swap))
  for coding in 1..=version.coding_size {
    position = version.to_chromosome(coding)
    expect (report.unread_part(version)?.has(position) else false)
      == (report.triplet_on(position) is none)
  }
}

// Walks the chromosome from the start, and gives every third letter of those left in the message.
fn walk(version: Version, changed: Int) -> List<Int> {
  cut_out = version.exons.gaps()
    .filter(gap => not [gap.start, gap.start + 1, gap.end - 2, gap.end - 1].has(changed))
  var position = version.to_chromosome(1), passed = 0, firsts = List<Int>()
  while version.exons.extent().has(position) {
    if not cut_out.any(gap => gap.has(position)) {
      if passed % 3 == 0 { firsts.push(position) }
      passed += 1
    }

    position += version.strand().step
  }

  firsts
}

test "a triplet is shown as kept just if it's still reached in step, and means the same" {
  set_time_limit(2m)
  for version in moth.genes[each(0..moth.genes.size)].versions {
    usual_firsts = walk(version, 0)
    usual = version.protein(moth.dna) + [Amino.stop]
    numbers = Map.of(List.filled_by(usual.size, i => i), i => ((usual_firsts[i], usual[i]), i + 1))
    by_gaps = version.exons.gaps().flat_map(gap => [gap.start - 1, gap.start, gap.last(), gap.end])
    for position in by_gaps + [usual_firsts[0], usual_firsts[usual.size - 1]] {
      firsts = walk(version, position)
      for to in Base.all.filter(base => base != moth.dna.letter(:forward, position)) {
        report = Report(moth.dna, version, Change.swap(Swap { position, to }))
        (from, until) = report.new_part()
        var kept = List<Int>()
        for i, amino in report.after {
          expect report.sources[i].spot == :usual(firsts[i])
          number = numbers.get((firsts[i], amino))
          expect (position, to, i, from <= i < until) == (position, to, i, number is none)
          if number is some(found) { kept.push(found) }
        }

        if firsts.get(report.after.size) == usual_firsts[usual.size - 1] { kept.push(usual.size) }
        expect report.sources.filter_map(source => source.usual_number) == kept
      }
    }
  }
}

// What an explanation should go on to say, if a broken splice signal or a lost stop makes `after`.
fn model_ending(version: Version, changed: Int, before: [Amino], after: [Amino]) -> Text {
  if after == before { return "" }
  if after.is_empty() { return "No protein is begun." }
  (usual_firsts, firsts) = (walk(version, 0), walk(version, changed))
  usual = Set.of(List.filled_by(before.size, i => (usual_firsts[i], before[i])))
  kept = List.filled_by(after.size, i => (firsts[i], after[i])).count(amino => usual.has(amino))
  counts = "Amino acids: {kept} kept, {after.size - kept} new."
  whole = firsts.filter(first => version.exons.extent().has(first + 2 * version.strand().step))
  stop = whole.get(after.size) else return "{counts} The message ends with no stop."
  if stop == usual_firsts[before.size] { return "{counts} Reading ends at the usual stop." }
  is_in_gap = version.exons.gaps().any(gap => gap.has(stop))
  which = if is_in_gap { "a stop in the gap" } else { "another stop" }
  "{counts} Reading ends at {which}, at {stop.with_commas()}."
}

test "every change to a splice signal or a stop says where reading ends, if the protein changes" {
  set_time_limit(2m)
  for version in moth.genes[each(0..moth.genes.size)].versions {
    before = version.protein(moth.dna)
    gaps = version.exons.gaps()
    signals = gaps.flat_map(gap => [gap.start, gap.start + 1, gap.end - 2, gap.end - 1])
    for position in signals + version.triplet_positions(before.size + 1) {
      for to in Base.all {
        swap = Swap { position, to }
        report = Report(moth.dna, version, Change.swap(swap))
        said = explain(moth.dna, version, :swap(swap), report)
        expect (swap, said.cut_text(". ").1 else "")
          == (swap, model_ending(version, position, before, report.after))
      }
    }
  }
}
