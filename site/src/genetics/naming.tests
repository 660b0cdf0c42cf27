import ./bases { Strand }
import ./change { Swap }
import ./chromosome { Gene }
import ./helpers { at, deletion, insertion, sample, small_gene }
import ./invent { moth }
import ./repeats { stand_in }
import ./search { search }
import ./wording { describe_place, telling_letter }

// In the small gene, c.1 to c.5 are at indexes 2 to 6, c.6 to c.10 at 13 to 17, and c.11 to c.15
// at 23 to 27.
fn label_in_small_gene(strand: Strand, change: Change) -> Text {
  (dna, version) = sample(small_gene, strand)
  name_of(dna, version, change)?.label() else "none"
}

test "a swap is named with the usual letter first, if it changes a coding letter" {
  strand = each(Strand.forward, Strand.reverse)
  for (index, to, label) in [
    (2, Base.c, "c.1A>C"),
    (13, Base.t, "c.6G>T"),
    (27, Base.g, "c.15A>G"),
    (2, Base.a, "none"),
    (1, Base.a, "none"),
    (7, Base.a, "none"),
    (28, Base.a, "none"),
  ] {
    swap = Swap { position: at(strand, index), to: strand.read(to) }
    expect label_in_small_gene(strand, :swap(swap)) == label
  }
}

test "a deletion is named only if all its letters are coding letters of one exon" {
  strand = each(Strand.forward, Strand.reverse)
  for (index, count, label) in [
    (2, 1, "c.1del"),
    (13, 5, "c.6_10del"),
    (26, 2, "c.14_15del"),
    (1, 2, "none"),
    (6, 2, "none"),
    (12, 2, "none"),
    (6, 8, "none"),  // These run from c.5 to c.6, and take the gap between.
    (27, 2, "none"),
  ] {
    expect label_in_small_gene(strand, :indel(deletion(strand, index, count))) == label
  }
}

test "an insertion is named only if it follows a coding letter other than the last" {
  strand = each(Strand.forward, Strand.reverse)
  for (index, label) in [
    (2, "c.1_2insAAC"),
    (6, "c.5_6insAAC"),
    (26, "c.14_15insAAC"),
    (1, "none"),
    (7, "none"),
    (12, "none"),  // This is just before c.6, on the other side of the gap from c.5.
    (27, "none"),
  ] {
    expect label_in_small_gene(strand, :indel(insertion(strand, index, "AAC"))) == label
  }
}

type Place = Int where 1 <= it <= 2000

test "a name reads back from its text" (
  first: Place,
  usual: Base,
  to: Base,
  count: Count,
  letters: Insert,
) {
  for name in [
    Name.swap(first, usual, to),
    Name.delete(first, count),
    Name.insert(first, letters),
  ] {
    expect Name.read(name.label().upper_ascii()[2..]) == name
  }
}

// The change that's drawn when a student makes the request.
fn drawn(request: Request, position: Int, strand: Strand) -> Change? {
  asked = try request.change(moth.dna, position, strand)
  if asked is :indel(indel) { Change.indel(stand_in(moth, indel)) } else { asked }
}

fn check_card(gene: Gene, version: Version, change: Change) {
  label = (name_of(moth.dna, version, change) else return).label()
  position = match change {
    :swap(swap) => swap.position
    :indel(indel) => telling_letter(version, indel)
  }

  expect describe_place(gene, version, position).contains(" c.")
  [found] = search(moth, "{version.name} {label}", "") else panic("{label} isn't found once")
  :change(first, request) = found.destination else panic("{label} makes no change")
  expect found.title == "{version.name} {label}" and drawn(request, first, gene.strand()) == change
}

test "near any exon's edge, start or stop, searching for a card's name draws the same change" (
  which: u16,
  strand: Strand,
  to: Base,
  count: Count,
  letters: Insert,
) {
  gene = moth.genes[Int(which) % moth.genes.size]
  for span in gene.exon_spans() + gene.versions.map(version => version.coding_extent()) {
    for position in [span.start - 1, span.start, span.last(), span.end] {
      for request in [Request.swap(to), Request.delete(count), Request.insert(letters)] {
        change = drawn(request, position, strand) else continue
        for version in gene.versions { check_card(gene, version, change) }
      }
    }
  }
}
