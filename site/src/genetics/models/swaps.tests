// Plain models of swaps, written from README.md, which share no rules with the page.
import ../bases { Base, Strand }
import ../change { Change, Swap, Verdict }
import ../code { Amino }
import ../dna { Dna }
import ../helpers { model_protein, sample, signal_letters, written }
import ../invent { moth }
import ../report { Report }
import ../version { Version }
import ../wording { explain }

data Reading { protein: Text, stops_early: Bool = false }

// The model of proteins knows a gene as text in the order of reading: an exon, a gap, an exon and
// so on.
fn model_reading(usual: [Text], changed: [Text]) -> Reading {
  var joined = ""
  for i in 0..usual.size by 2 { joined.add(usual[i]) }

  var start = joined.find_bytes("ATG") else panic("there's no start")
  var usual_stop = start + 3 * model_protein(joined[start..]).size
  var message = ""
  for i, piece in changed {
    if i % 2 == 0 {
      message.add(piece)
    } else if not piece.starts_with("GT") or not piece.ends_with("AG") {
      if message.size <= start { start += piece.size }
      if message.size <= usual_stop { usual_stop += piece.size }
      message.add(piece)
    }
  }

  if not message[start..].starts_with("ATG") { return Reading { protein: "" } }
  protein = model_protein(message[start..])
  stop = start + 3 * protein.size
  Reading { protein, stops_early: stop + 3 <= message.size and stop < usual_stop }
}

fn model_verdict(before: Str, after: Reading) -> Verdict {
  if after.protein == before { return :unchanged }
  if after.protein.starts_with(before) { return :altered }
  if after.stops_early or after.protein == "" { :cut_short } else { :altered }
}

fn pieces_of(dna: Dna, version: Version) -> List<Text> {
  edges = version.exons.spans.flat_map(exon => [exon.start, exon.end])
  is_forward = version.strand() == :forward
  pieces = List.filled_by(edges.size - 1, i => {
    letters = List.filled_by(
      edges[i + 1] - edges[i],
      j => dna.letter(version.strand(), edges[i] + j).letter,
    )
    if is_forward { letters.join("") } else { letters.reversed().join("") }
  })

  if is_forward { pieces } else { pieces.reversed() }
}

table fits(word: Str, verdict: Verdict) -> Bool {
  "Outside" or "Intronic" or "Untranslated" or "Silent" | :unchanged => true
  "Missense" or "Stop lost"  | :altered                              => true
  "Nonsense" or "Start lost" | :cut_short                            => true
  "Splice site lost"         | _                                     => true
  _                          | _                                     => false
}

// Makes every change to the chosen letters, and compares the protein, the preview's verdict and the
// explanation's first word with the model.
fn check_with_model(dna: Dna, version: Version, is_chosen: fn(Int) -> Bool) {
  (strand, extent) = (version.strand(), version.exons.extent())
  usual = pieces_of(dna, version)
  before = model_reading(usual, usual).protein
  expect written(version.protein(dna)) == before

  var position: Int = if strand == :forward { extent.start - 1 } else { extent.end }
  for i, piece in usual {
    var changed = copy usual
    for j in 0..piece.size {
      position += strand.step
      if not is_chosen(position) { continue }
      for to in Base.all.filter(base => base.letter != piece[j..j + 1]) {
        changed[i] = "{piece[..j]}{to.letter}{piece[j + 1..]}"
        after = model_reading(usual, changed)
        swap = Swap { position, to: strand.read(to) }
        report = Report(dna, version, Change.swap(swap))
        expect (position, to, written(report.after)) == (position, to, after.protein)

        verdict = swap.quick_verdict(dna, version)
        expect (position, to, verdict) == (position, to, model_verdict(before, after))
        expect fits(explain(dna, version, :swap(swap), report).cut(':').0, verdict)
      }
    }
  }
}

test "every change agrees with the model, wherever a small gene's gap is" {
  // These have each stop. In the first, reading runs off the end if the stop is lost.
  message = each("ATGTGGTAA", "CATATGTACATGTAGGCTGA", "CCATGTGGAAATGAGGCTAAC")
  strand = each(Strand.forward, Strand.reverse)
  for gap in ["gtag", "gtcag", "gtccag", "gtatgag"] {
    for cut in 1..message.size {
      (dna, version) = sample("{message[..cut]}{gap}{message[cut..]}", strand)
      check_with_model(dna, version, _ => true)
    }
  }
}

test "every gene of the moth agrees with the model, at its starts, stops and exons' edges" {
  gene = moth.genes[each(0..moth.genes.size)]
  edges = gene.exon_spans().flat_map(exon => [exon.start, exon.end])
  for version in gene.versions {
    ends = [1, version.coding_size / 3].flat_map(number => version.triplet_positions(number))
    check_with_model(
      moth.dna,
      version,
      position => ends.has(position) or edges.any(edge => edge - 3 <= position < edge + 3),
    )
  }
}

// The model of what's kept goes by positions. This walks the chromosome from the start, and gives
// every third letter of those left in the message.
fn walk(version: Version, changed: Int) -> List<Int> {
  cut_out = version.exons.gaps().filter(gap => not signal_letters(gap).has(changed))
  var position = version.to_chromosome(1), passed = 0, firsts = List<Int>()
  while version.exons.extent().has(position) {
    if not cut_out.any(gap => gap.has(position)) {
      if passed % 3 == 0 { firsts.push(position) }
      passed += 1
    }

    position += version.strand().step
  }

  firsts
}

test "a triplet is shown as kept just if it's still reached in step, and means the same" {
  set_time_limit(2m)
  for version in moth.genes[each(0..moth.genes.size)].versions {
    usual_firsts = walk(version, 0)
    usual = version.protein(moth.dna) + [Amino.stop]
    numbers = Map.of(List.filled_by(usual.size, i => i), i => ((usual_firsts[i], usual[i]), i + 1))
    by_gaps = version.exons.gaps().flat_map(gap => [gap.start - 1, gap.start, gap.last(), gap.end])
    for position in by_gaps + [usual_firsts[0], usual_firsts[usual.size - 1]] {
      firsts = walk(version, position)
      for to in Base.all.filter(base => base != moth.dna.letter(:forward, position)) {
        report = Report(moth.dna, version, Change.swap(Swap { position, to }))
        (from, until) = report.new_part()
        var kept = List<Int>()
        for i, amino in report.after {
          expect report.sources[i].spot == :usual(firsts[i])
          number = numbers.get((firsts[i], amino))
          expect (position, to, i, from <= i < until) == (position, to, i, number is none)
          if number is some(found) { kept.push(found) }
        }

        if firsts.get(report.after.size) == usual_firsts[usual.size - 1] { kept.push(usual.size) }
        expect report.sources.filter_map(source => source.usual_number) == kept
      }
    }
  }
}

// What an explanation should go on to say, if a broken splice signal or a lost stop makes `after`.
fn model_ending(version: Version, changed: Int, before: [Amino], after: [Amino]) -> Text {
  if after == before { return "" }
  if after.is_empty() { return "No protein is begun." }
  (usual_firsts, firsts) = (walk(version, 0), walk(version, changed))
  usual = Set.of(List.filled_by(before.size, i => (usual_firsts[i], before[i])))
  kept = List.filled_by(after.size, i => (firsts[i], after[i])).count(amino => usual.has(amino))
  counts = "Amino acids: {kept} kept, {after.size - kept} new."
  whole = firsts.filter(first => version.exons.extent().has(first + 2 * version.strand().step))
  stop = whole.get(after.size) else return "{counts} The message ends with no stop."
  if stop == usual_firsts[before.size] { return "{counts} Reading ends at the usual stop." }
  is_in_gap = version.exons.gaps().any(gap => gap.has(stop))
  which = if is_in_gap { "a stop in the gap" } else { "another stop" }
  "{counts} Reading ends at {which}, at {stop.with_commas()}."
}

test "every change to a splice signal or a stop says where reading ends, if the protein changes" {
  set_time_limit(2m)
  for version in moth.genes[each(0..moth.genes.size)].versions {
    before = version.protein(moth.dna)
    signals = version.exons.gaps().flat_map(signal_letters)
    for position in signals + version.triplet_positions(before.size + 1) {
      for to in Base.all {
        swap = Swap { position, to }
        report = Report(moth.dna, version, Change.swap(swap))
        said = explain(moth.dna, version, :swap(swap), report)
        expect (swap, said.cut_text(". ").1 else "")
          == (swap, model_ending(version, position, before, report.after))
      }
    }
  }
}
