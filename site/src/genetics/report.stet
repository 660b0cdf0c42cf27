// What a change does to one version, in a form for a student to read.
import ./change { Change, Swap, Verdict, compare }
import ./chromosome { Gene }
import ./code { Amino }
import ./dna { Dna }
import ./exons { Exons, keeps_order }
import ./indel { Indel }
import ./message { Message, Spot }
import ./span { Position, Span }
import ./version { Role, Version, triplet_of }

// Where a triplet that's read begins. It has a number if one of the usual protein's triplets begins
// there too, and means the same.
pub data Source { spot: Spot, usual_number: Int? = none }

pub fn Source.is_new(self) -> Bool { @usual_number is none }

// There's a source for each amino acid of `after`, and then one for its stop if it has one.
pub data Report {
  before: List<Amino>,
  after: List<Amino>,
  verdict: Verdict,
  sources: List<Source>,
  message: Message,
  lead: Size,  // The number of letters in the message before the start.
}

pub fn Report.new(dna: Dna, version: Version, change: Change?) -> Report {
  claim result.before == version.protein(dna)
  claim result.after
    == if change is some(made) { made.protein(dna, version) } else { result.before }
  claim result.verdict == if change is some(made) { made.verdict(dna, version) } else { :unchanged }
  claim never panics except ["deep recursion"]

  before = version.protein(dna)
  after = change?.protein(dna, version) else before
  message = change?.message(dna, version) else Message.of(version.exons)
  lead = message.place_of(version.to_chromosome(1))
  sources = find_sources(version, message, lead, before, after)
  Report {
    verdict: compare(version, message, before, after),
    before,
    after,
    sources,
    message,
    lead,
  }
}

// This goes by where each triplet is read, since the two proteins may be spelled alike by chance.
fn find_sources(
  version: Version,
  message: Message,
  lead: Int,
  before: [Amino],
  after: [Amino],
) -> List<Source> {
  if after.is_empty() { return [] }
  count = min(after.size + 1, (message.size() - lead) / 3)
  List.filled_by(count, i => {
    spot = message.spot(lead + 3 * i)
    :usual(position) = spot else return Source { spot }
    coding = version.to_coding(position) else return Source { spot }
    number = triplet_of(coding)
    if coding % 3 != 1 or before.get(number - 1) != after.get(i) { return Source { spot } }
    Source { spot, usual_number: number }
  })
}

// The indexes in the changed protein at which its new amino acids begin and end.
pub fn Report.new_part(self) -> (Int, Int) {
  sources = @sources[..@after.size]
  from = sources.find_where(source => source.is_new()) else sources.size
  (from, from + sources.count(source => source.is_new()))
}

pub fn Report.kept_count(self) -> Int {
  @sources[..@after.size].count(source => not source.is_new())
}

// The number of the triplet in which the letter at an offset of the message is now read, if it is.
pub fn Report.triplet_at(self, offset: Int) -> Int? {
  if @lead <= offset < @lead + 3 * @sources.size { triplet_of(offset - @lead + 1) } else { none }
}

// The same for a letter of the chromosome.
pub fn Report.triplet_on(self, position: Int) -> Int? {
  if @message.has(position) { @triplet_at(@message.place_of(position)) } else { none }
}

pub fn Report.is_split(self, number: Int) -> Bool {
  @message.is_cut_between(@lead + 3 * number - 3, @lead + 3 * number - 1)
}

// The letters of the chromosome that are read in new triplets, from left to right.
pub fn Report.new_letters(self) -> List<Position> {
  var found = List<Position>()
  for i in 0..3 * @sources.size {
    if @sources[i / 3].is_new() and @message.spot(@lead + i) is :usual(position) {
      found.push(position)
    }
  }

  found.sorted()
}

// From the first usual coding letter that reading never reaches to the end of the usual stop. A
// deleted letter counts as lying where it was.
pub fn Report.unread_part(self, version: Version) -> Span? {
  require every coding in 1..=version.coding_size {
    @message.joined.has(version.to_chromosome(coding))
  }

  claim never panics except ["deep recursion"]
  claim if result is some(faded) {
    first = if version.strand() == :forward { faded.start } else { faded.last() }
    version.exons.has(first) and @message.place_of(first) >= @lead + 3 * @sources.size
  }

  claim every coding in 1..=version.coding_size {
    position = version.to_chromosome(coding)
    (result is some(faded) and faded.has(position))
      or @message.place_of(position) < @lead + 3 * @sources.size
  }

  end = @lead + 3 * @sources.size
  for coding in 1..=version.coding_size {
    position = version.to_chromosome(coding)
    if @message.place_of(position) >= end {
      return Span.between(position, version.to_chromosome(version.coding_size))
    }
  }

  none
}

// From afar, a coding letter that's still in the message is faded just if it isn't read.
pub proof fn fades_just_the_unread(dna: Dna, version: Version, change: Change, coding: Int) {
  require 1 <= coding <= version.coding_size

  spec report = Report(dna, version, change)
  spec position = version.to_chromosome(coding)
  claim if report.message.has(position) {
    (report.unread_part(version) is some(faded) and faded.has(position))
      == (report.triplet_on(position) is none)
  }

  // The changed message has the start, this letter and the first that's faded in their usual order.
  keeps_order(version.exons, position, version.to_chromosome(1))
  keeps_order(report.message.joined, position, version.to_chromosome(1))
  prove report.lead <= report.message.place_of(position)
  if report.unread_part(version) is some(faded) {
    spec first = if version.strand() == :forward { faded.start } else { faded.last() }
    keeps_order(report.message.joined, first, position)
  }
}

pub fn Report.length(self) -> Text {
  (was, now) = (@before.size, @after.size)
  if now == was { return "{was} amino acids" }
  if now < was and @before[..now] == @after { return "{now} of {was} amino acids" }
  "{now} amino acids, {if now < was { "down" } else { "up" }} from {was}"
}

pub fn describe_place(gene: Gene, version: Version, position: Int) -> Text {
  match (version.role_of(position), gene.exon_number(position)) {
    (:coding(coding), some(exon)) => "Exon {exon} · c.{coding} · triplet {triplet_of(coding)}"
    (:before_start, some(exon)) => "Exon {exon} · before the start"
    (:after_stop, some(exon)) => "Exon {exon} · after the stop"
    (_, some(exon)) => "Exon {exon}, which this version leaves out"
    (:splice_signal(_), _) => "A splice signal, which marks the edge of a gap"
    (:in_gap, _) => "A gap between exons"
    else => "Outside this version"
  }
}

// The letter that best tells where a deletion or an insertion is in a version. That's the deleted
// letter that matters most, or the neighbor whose part of the version the inserted letters join.
pub fn telling_letter(version: Version, indel: Indel) -> Int {
  var letters = List.filled_by(indel.end - indel.start, i => indel.start + i)
  if indel.is_insertion() { letters = [indel.start - 1, indel.start] }
  if indel.joins(version.exons) { letters.retain(position => version.exons.has(position)) }
  if version.strand() == :reverse { letters.reverse() }
  sign = if indel.is_insertion() { 1 } else { -1 }
  letters.min_by(position => sign * weight(version.role_of(position))) else panic("it has a letter")
}

fn weight(role: Role) -> Int {
  match role {
    :outside => 0
    :in_gap => 1
    :before_start | :after_stop => 2
    :coding(_) => 3
    :splice_signal(_) => 4
  }
}

// Why the protein comes out as it does. It begins with the textbook's word for that.
pub fn explain(dna: Dna, version: Version, change: Change) -> Text {
  match change {
    :swap(swap) => explain_swap(dna, version, swap)
    :indel(indel) => explain_indel(version, indel, Report(dna, version, copy change))
  }
}

const start_lost = "Start lost: without ATG, the protein isn't begun."

fn splice_site_lost(size: Int) -> Text {
  "Splice site lost: the gap's {size.with_commas()} letters stay in the message."
}

fn explain_swap(dna: Dna, version: Version, swap: Swap) -> Text {
  match version.role_of(swap.position) {
    :outside => "Outside: this version doesn't reach the letter."
    :in_gap => "Intronic: the letter is cut out with the rest of its gap."
    :before_start | :after_stop => "Untranslated: the letter is in the message, but isn't read."
    :splice_signal(gap) => {
      reason = splice_site_lost(version.exons.gaps()[gap].size())
      with_ending(reason, version, Report(dna, version, Change.swap(swap)))
    }
    :coding(coding) => {
      number = triplet_of(coding)
      was = version.amino(dna, number)
      reason = explain_triplet(number, was, swap.amino(dna, version, number))
      if was == :stop {
        with_ending(reason, version, Report(dna, version, Change.swap(swap)))
      } else {
        reason
      }
    }
  }
}

fn explain_indel(version: Version, indel: Indel, report: Report) -> Text {
  if indel.splice(version.exons) != version.exons {
    return with_ending(splice_site_lost(count_left_in(version.exons, indel)), version, report)
  }

  if report.after.is_empty() { return start_lost }
  if report.verdict == :unchanged { return explain_harmless(version, indel) }
  deed = "{if indel.is_insertion() { "inserting" } else { "deleting" }} "
    + indel.size().with_noun("letter", "letters")
  reason: Text = if indel.breaks_stop(version) {
    "Stop lost: {deed} breaks the usual stop."
  } else if indel.size() % 3 != 0 {
    "Frameshift: {deed} puts the triplets that follow out of step."
  } else {
    "In frame: {deed} keeps the triplets that follow in step."
  }

  with_ending(reason, version, report)
}

// The number of letters in the gaps that stay in, as they're changed.
fn count_left_in(exons: Exons, indel: Indel) -> Int {
  var count = indel.letters.size
  for index, gap in exons.gaps() {
    if indel.breaks_signal(exons, index) {
      count += gap.size() - (min(gap.end, indel.end) - max(gap.start, indel.start))
    }
  }

  count
}

fn explain_harmless(version: Version, indel: Indel) -> Text {
  exons = version.exons
  if not indel.touches(exons.extent()) {
    "Outside: this version doesn't reach the change."
  } else if not indel.joins(exons) and not exons.spans.any(exon => indel.touches(exon)) {
    "Intronic: the change is cut out with the rest of its gap."
  } else if not indel.touches(version.coding_extent()) {
    "Untranslated: the change is in a part of the message that isn't read."
  } else {
    "Silent: the changed message still spells the same protein."
  }
}

// If the protein has changed, this goes on to say what's left of it and where reading ends.
fn with_ending(reason: Str, version: Version, report: Report) -> Text {
  if report.verdict == :unchanged { return reason }
  if report.after.is_empty() { return "{reason} No protein is begun." }
  ending = match report.sources.get(report.after.size) {
    none => "The message ends with no stop."
    some(stop) if not stop.is_new() => "Reading ends at the usual stop."
    some(stop) => "Reading ends at {describe_stop(version, stop.spot)}."
  }

  kept = report.kept_count()
  "{reason} Amino acids: {kept} kept, {report.after.size - kept} new. {ending}"
}

fn describe_stop(version: Version, spot: Spot) -> Text {
  :usual(position) = spot else return "a stop in the inserted letters"
  which = if version.exons.has(position) { "another stop" } else { "a stop in the gap" }
  "{which}, at {position.with_commas()}"
}

fn explain_triplet(number: Int, was: Amino, now: Amino) -> Text {
  match (was, now) {
    (:stop, :stop) => "Silent: the triplet still means stop."
    _ if was == now => "Silent: the triplet still means {was.title.lower_ascii()}."
    _ if number == 1 => start_lost
    (_, :stop) => "Nonsense: reading stops early, at triplet {number}."
    (:stop, _) => "Stop lost: reading runs on past the usual end."
    else => "Missense: {was.title.lower_ascii()} {number} becomes {now.title.lower_ascii()}."
  }
}
