// A plain model of deletions and insertions, written from README.md, which shares no rules with the
// page. It knows a gene as text in the order of reading, and each letter by its index there.
import ../bases { Base, Strand, spell }
import ../change { Change }
import ../chromosome { Chromosome, Gene }
import ../helpers { chromosome_of, letters, model_protein, written }
import ../invent { moth }
import ../repeats { stand_in }
import ../report { Report }
import ../request { Count, Insert, Request }
import ../span { Span }
import ../wording { explain }

// The text goes on for this many letters on each side of the gene.
const margin = 120

// `edges` are where the first exon begins, then the first gap, and so on to the end.
data Plan { edges: List<Int>, protein: Text, coding: List<Int> }
data Model { first: Int, step: Int, text: Text, plans: List<Plan> }
data Edit { at: Int, cut: Int = 0, added: Text = "" }

fn Model.position(self, index: Int) -> Int { @first + @step * index }

fn model_of(chromosome: Chromosome, gene: Gene) -> Model {
  (strand, extent) = (gene.strand(), gene.extent())
  first = if strand == :forward { extent.start - margin } else { extent.last() + margin }
  size = extent.size() + 2 * margin
  text = spell(List.filled_by(size, i => chromosome.dna.letter(strand, first + strand.step * i)))
  plans = gene.versions.map(version => {
    edges = version.exons.spans.flat_map(exon => [exon.start, exon.end])
    plan_of(
      text,
      edges.map(edge => if strand == :forward { edge - first } else { first + 1 - edge }).sorted(),
    )
  })

  Model { first, step: strand.step, text, plans }
}

fn plan_of(text: Str, edges: [Int]) -> Plan {
  var indexes = List<Int>()
  for i in 0..edges.size by 2 {
    for index in edges[i]..edges[i + 1] { indexes.push(index) }
  }

  message = indexes.map(index => text[index..index + 1]).join("")
  start = message.find_bytes("ATG") else panic("there's no start")
  protein = model_protein(message[start..])
  Plan { edges, coding: indexes[start..start + 3 * protein.size + 3], protein }
}

fn Edit.deletes(self, index: Int) -> Bool { @at <= index < @at + @cut }

fn Edit.disturbs(self, indexes: [Int]) -> Bool {
  indexes.any(index => @deletes(index))
    or (@cut == 0 and indexes[0] < @at <= indexes[indexes.size - 1])
}

// An inserted letter has no index.
data Joined { text: Text = "", indexes: List<Int?> = [], gap_size: Int? = none }

fn join(text: Str, plan: Plan, made: Edit) -> Joined {
  var joined = Joined {}
  last = plan.edges.size - 2
  for i in 0..=last {
    (from, to, is_gap) = (plan.edges[i], plan.edges[i + 1], i % 2 == 1)
    if is_gap and not made.disturbs([from, from + 1]) and not made.disturbs([to - 2, to - 1]) {
      continue
    }

    size_before = joined.text.size
    for index in from..=to {
      is_by_a_gap = not is_gap and ((index == from and i > 0) or (index == to and i < last))
      if index == made.at and (from < index < to or is_by_a_gap) {
        joined.text.add(made.added)
        joined.indexes.grow_by(made.added.size, none)
      }

      if index < to and not made.deletes(index) {
        joined.text.push(text[index])
        joined.indexes.push(index)
      }
    }

    if is_gap {
      joined.gap_size = (joined.gap_size else 0) + joined.text.size - size_before
    }
  }

  joined
}

fn breaks(joined: Joined, made: Edit, triplet: [Int]) -> Bool {
  made.disturbs(triplet) and (made.cut > 0 or joined.indexes.has(none))
}

fn Plan.stop(self) -> [Int] { @coding[@coding.size - 3..] }

fn model_stand_in(model: Model, asked: Edit) -> Edit {
  text = model.text
  changed = "{text[..asked.at]}{asked.added}{text[asked.at + asked.cut..]}"
  var alike = List<Edit>()
  for at in asked.at - 50..=asked.at + 50 {
    added = changed[at..at + asked.added.size]
    if "{text[..at]}{added}{text[at + asked.cut..]}" == changed {
      alike.push(Edit { at, cut: asked.cut, added })
    }
  }

  if alike.all(made => made.at + made.cut <= margin or made.at >= text.size - margin) {
    return asked
  }

  harmless = alike.filter(made => model.plans.all(plan => {
    joined = join(text, plan, made)
    joined.gap_size is none
      and not breaks(joined, made, plan.coding[..3])
      and not breaks(joined, made, plan.stop())
  }))

  spliced = alike.filter(made => model.plans.all(plan => join(text, plan, made).gap_size is none))
  harmless.last() else spliced.last() else alike[alike.size - 1]
}

// `word` begins the reason, and `ending` is all that follows its first sentence.
data Card { protein: Text, verdict: Text, word: Text, ending: Text = "" }

fn model_card(model: Model, plan: Plan, made: Edit, joined: Joined) -> Card {
  start = joined.indexes.find(plan.coding[0]) else joined.text.size
  protein: Text = if joined.text[start..].starts_with("ATG") {
    model_protein(joined.text[start..])
  } else {
    ""
  }

  word = model_word(model, plan, made, joined, protein)
  if protein == plan.protein { return Card { protein, verdict: "Unchanged", word } }
  if protein == "" {
    ending = if word == "Start lost" { "" } else { "No protein is begun." }
    return Card { protein, verdict: "Cut short", word, ending }
  }

  usual = Set.of(List.filled_by(plan.protein.size, i => (plan.coding[3 * i], plan.protein[i])))
  var kept = 0
  for i in 0..protein.size {
    if joined.indexes[start + 3 * i] is some(index) and usual.has((index, protein[i])) { kept += 1 }
  }

  end = start + 3 * protein.size
  (is_early, ending) = model_ending(model, plan, made, joined.indexes[end..])
  verdict = if is_early and not protein.starts_with(plan.protein) { "Cut short" } else { "Altered" }
  Card {
    ending: "Amino acids: {kept} kept, {protein.size - kept} new. {ending}",
    protein,
    verdict,
    word,
  }
}

// Whether a stop comes earlier than the usual one, and the words for it, given the unread letters.
fn model_ending(model: Model, plan: Plan, made: Edit, rest: [Int?]) -> (Bool, Text) {
  usual = plan.stop()[0]
  if rest.size < 3 { return (false, "The message ends with no stop.") }
  index = rest[0] else return (made.at <= usual, "Reading ends at a stop in the inserted letters.")
  if index == usual { return (false, "Reading ends at the usual stop.") }
  is_in_gap = plan.edges.count(edge => edge <= index) % 2 == 0
  which = if is_in_gap { "a stop in the gap" } else { "another stop" }
  (index < usual, "Reading ends at {which}, at {model.position(index).with_commas()}.")
}

fn model_word(model: Model, plan: Plan, made: Edit, joined: Joined, protein: Str) -> Text {
  if joined.gap_size is not none { return "Splice site lost" }
  if protein == "" { return "Start lost" }
  if protein != plan.protein {
    if breaks(joined, made, plan.stop()) { return "Stop lost" }
    return if (made.cut + made.added.size) % 3 == 0 { "In frame" } else { "Frameshift" }
  }

  end = made.at + made.cut
  if end <= plan.edges[0] or made.at >= plan.edges[plan.edges.size - 1] { return "Outside" }
  if joined == join(model.text, plan, Edit { at: 0 }) { return "Intronic" }
  if end <= plan.coding[0] or made.at > plan.stop()[2] { "Untranslated" } else { "Silent" }
}

// The change that a student makes by asking for this edit on the gene's own strand.
fn ask(chromosome: Chromosome, gene: Gene, model: Model, wanted: Edit) -> Change {
  (request, index) = if wanted.cut > 0 {
    (Request.delete(wanted.cut), wanted.at)
  } else {
    (Request.insert(letters(wanted.added)), wanted.at - 1)
  }

  request.change(chromosome.dna, model.position(index), gene.strand()) else panic("it's no swap")
}

fn check(chromosome: Chromosome, gene: Gene, model: Model, asked: Edit) {
  made = model_stand_in(model, asked)
  :indel(indel) = ask(chromosome, gene, model, asked) else panic("it's no swap")
  change = Change.indel(stand_in(chromosome, indel))
  expect (asked, change) == (asked, ask(chromosome, gene, model, made))
  for i, version in gene.versions {
    report = Report(chromosome.dna, version, change)
    said = explain(chromosome.dna, version, change, report)
    card = Card {
      protein: written(report.after),
      verdict: report.verdict.label,
      word: said.cut(':').0,
      ending: said.cut_text(". ").1 else "",
    }

    joined = join(model.text, model.plans[i], made)
    expect (made, card) == (made, model_card(model, model.plans[i], made, joined))
    if joined.gap_size is some(size) { expect said.contains(" {size.with_commas()} letters stay") }

    check_picture(model, model.plans[i], made, joined, report)
    check_fading(model, model.plans[i], joined, card.protein, report.unread_part(version))
  }
}

// The lanes put each triplet over its own letters, and a card's bar has the new ones in one run.
fn check_picture(model: Model, plan: Plan, made: Edit, joined: Joined, report: Report) {
  start = joined.indexes.find(plan.coding[0]) else joined.text.size
  count = if report.after.is_empty() {
    0
  } else {
    min(report.after.size + 1, (joined.text.size - start) / 3)
  }

  for offset, index in joined.indexes {
    number: Int? = if start <= offset < start + 3 * count { (offset - start) / 3 + 1 } else { none }
    expect report.triplet_on(model.position(index else continue)) == number
  }

  for index in made.at..made.at + made.cut {
    expect report.triplet_on(model.position(index)) is none
  }

  (from, until) = report.new_part()
  expect report.sources[from..until].all(source => source.is_new())
}

// From afar, the coding letters that are faded are those beyond the last letter that's read.
fn check_fading(model: Model, plan: Plan, joined: Joined, protein: Str, faded: Span?) {
  var last_read = -1
  if protein != "" {
    start = joined.indexes.find(plan.coding[0]) else panic("the protein begins there")
    count = min(protein.size + 1, (joined.text.size - start) / 3)
    last_read = joined.indexes[..start + 3 * count].filter_map(index => index).last() else -1
  }

  unread = plan.coding.filter(index => index > last_read)
  expect faded == unread.first()
    .map(first => Span.between(model.position(first), model.position(plan.stop()[2])))
}

// Tries deletions and insertions that begin at each index from `from` up to `to`.
fn check_all(chromosome: Chromosome, gene: Gene, model: Model, from: Int, to: Int) {
  for at in from..to {
    for cut in [1, 2, 3, 4, 6, 11, 30] { check(chromosome, gene, model, Edit { at, cut }) }

    for added in [
      "A",
      "C",
      "G",
      "T",
      "GT",
      "AG",
      "TG",
      "TAA",
      "ATG",
      "TGAC",
      model.text[at..at + 30],
    ] {
      check(chromosome, gene, model, Edit { at, added })
    }
  }
}

test "deletions and insertions agree with the model all over a small gene, wherever its gap is" {
  set_time_limit(2m)
  message = each("ATGTGGTAA", "CATATGTACATGTAGGCTGA", "CAATGGGGAAATGATAAGCTAAC")
  (strand, gap) =
    (each(Strand.forward, Strand.reverse), each("gtag", "gttag", "gtatgag", "gtaagCCCgtag"))
  for cut in 1..message.size {
    // The longest gap has an exon inside it, which goes only between two triplets.
    if gap.size == 12 and cut != (message.find_bytes("ATG") else panic("it has one")) + 3 {
      continue
    }

    chromosome = chromosome_of("{message[..cut]}{gap}{message[cut..]}", strand)
    model = model_of(chromosome, chromosome.genes[0])
    check_all(chromosome, chromosome.genes[0], model, margin - 4, model.text.size - margin + 3)
  }
}

// Where each exon, gap, start and stop begins, in any version.
fn landmarks(model: Model) -> List<Int> {
  all = model.plans.flat_map(plan => plan.edges + [plan.coding[0], plan.stop()[0]])
  Map.of(all, index => (index, true)).keys()
}

test "so do those at every landmark of the moth's genes with a split start or a split stop" {
  set_time_limit(2m)
  gene = moth.gene_named(each("DUSK11", "DUSK1"))
  model = model_of(moth, gene)
  for index in landmarks(model) { check_all(moth, gene, model, index - 2, index + 3) }
}

type Offset = Int where -4 <= it <= 4

test "so does any one near a landmark of any gene" (
  which: u16,
  landmark: u8,
  offset: Offset,
  cut: Count,
  added: Insert,
) {
  gene = moth.genes[Int(which) % moth.genes.size]
  model = model_of(moth, gene)
  places = landmarks(model)
  at = places[Int(landmark) % places.size] + offset
  check(moth, gene, model, Edit { at, cut })
  check(moth, gene, model, Edit { at: at - cut, cut })
  check(moth, gene, model, Edit { at, added: spell(added) })
}
