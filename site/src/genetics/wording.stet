// The sentences on a card.
import ./change { Change, Swap }
import ./chromosome { Gene }
import ./code { Amino }
import ./dna { Dna }
import ./exons { Exons }
import ./indel { Indel }
import ./message { Spot }
import ./report { Report }
import ./version { Role, Version, triplet_of }

pub fn describe_length(report: Report) -> Text {
  (was, now) = (report.before.size, report.after.size)
  if now == was { return "{was} amino acids" }
  if now < was and report.before[..now] == report.after { return "{now} of {was} amino acids" }
  "{now} amino acids, {if now < was { "down" } else { "up" }} from {was}"
}

pub fn describe_place(gene: Gene, version: Version, position: Int) -> Text {
  match (version.role_of(position), gene.exon_number(position)) {
    (:coding(coding), some(exon)) => "Exon {exon} · c.{coding} · triplet {triplet_of(coding)}"
    (:before_start, some(exon)) => "Exon {exon} · before the start"
    (:after_stop, some(exon)) => "Exon {exon} · after the stop"
    (_, some(exon)) => "Exon {exon}, which this version leaves out"
    (:splice_signal(_), _) => "A splice signal, which marks the edge of a gap"
    (:in_gap, _) => "A gap between exons"
    else => "Outside this version"
  }
}

// The letter that best tells where a deletion or an insertion is in a version. In a tie, it's the
// one that's read first.
pub fn telling_letter(version: Version, indel: Indel) -> Int {
  if indel.is_insertion() { host_letter(version, indel) } else { worst_loss(version, indel) }
}

// The deleted letter that matters most.
fn worst_loss(version: Version, deletion: Indel) -> Int {
  deleted = in_reading_order(version, deletion.start, deletion.end)
  deleted.max_by(position => importance(version.role_of(position))) else panic("it takes a letter")
}

// The neighbor whose part of the version the inserted letters join. An exon takes those between it
// and a gap. Where any other two parts meet, they go to the one that matters less.
fn host_letter(version: Version, insertion: Indel) -> Int {
  var neighbors = in_reading_order(version, insertion.start - 1, insertion.start + 1)
  if insertion.joins(version.exons) { neighbors.retain(position => version.exons.has(position)) }
  neighbors.min_by(position => importance(version.role_of(position))) else panic("one is left")
}

fn in_reading_order(version: Version, start: Int, end: Int) -> List<Int> {
  positions = List.filled_by(end - start, i => start + i)
  if version.strand() == :forward { positions } else { positions.reversed() }
}

fn importance(role: Role) -> Int {
  match role {
    :outside => 0
    :in_gap => 1
    :before_start | :after_stop => 2
    :coding(_) => 3
    :splice_signal(_) => 4
  }
}

// Why the protein comes out as it does, given the change's report. It begins with the textbook's
// word for that.
pub fn explain(dna: Dna, version: Version, change: Change, report: Report) -> Text {
  match change {
    :swap(swap) => explain_swap(dna, version, swap, report)
    :indel(indel) => explain_indel(version, indel, report)
  }
}

const start_lost = "Start lost: without ATG, the protein isn't begun."

fn splice_site_lost(size: Int) -> Text {
  "Splice site lost: the gap's {size.with_commas()} letters stay in the message."
}

fn explain_swap(dna: Dna, version: Version, swap: Swap, report: Report) -> Text {
  match version.role_of(swap.position) {
    :outside => "Outside: this version doesn't reach the letter."
    :in_gap => "Intronic: the letter is cut out with the rest of its gap."
    :before_start | :after_stop => "Untranslated: the letter is in the message, but isn't read."
    :splice_signal(gap) => {
      reason = splice_site_lost(version.exons.gaps()[gap].size())
      with_ending(reason, version, report)
    }
    :coding(coding) => {
      number = triplet_of(coding)
      was = version.amino(dna, number)
      reason = explain_triplet(number, was, swap.amino(dna, version, number))
      if was == :stop { with_ending(reason, version, report) } else { reason }
    }
  }
}

fn explain_indel(version: Version, indel: Indel, report: Report) -> Text {
  if indel.leaves_a_gap_in(version) {
    return with_ending(splice_site_lost(count_left_in(version.exons, indel)), version, report)
  }

  if report.after.is_empty() { return start_lost }
  if report.verdict == :unchanged { return explain_harmless(version, indel) }
  deed = "{if indel.is_insertion() { "inserting" } else { "deleting" }} "
    + indel.size().with_noun("letter", "letters")
  reason: Text = if indel.breaks_stop(version) {
    "Stop lost: {deed} breaks the usual stop."
  } else if indel.size() % 3 != 0 {
    "Frameshift: {deed} puts the triplets that follow out of step."
  } else {
    "In frame: {deed} keeps the triplets that follow in step."
  }

  with_ending(reason, version, report)
}

// The number of letters in the gaps that stay in, as they're changed.
fn count_left_in(exons: Exons, indel: Indel) -> Int {
  var count = indel.letters.size
  for index, gap in exons.gaps() {
    if indel.breaks_signal(exons, index) {
      count += gap.size() - (min(gap.end, indel.end) - max(gap.start, indel.start))
    }
  }

  count
}

fn explain_harmless(version: Version, indel: Indel) -> Text {
  exons = version.exons
  if not indel.touches(exons.extent()) {
    "Outside: this version doesn't reach the change."
  } else if not indel.joins(exons) and not exons.spans.any(exon => indel.touches(exon)) {
    "Intronic: the change is cut out with the rest of its gap."
  } else if not indel.touches(version.coding_extent()) {
    "Untranslated: the change is in a part of the message that isn't read."
  } else {
    "Silent: the changed message still spells the same protein."
  }
}

// If the protein has changed, this goes on to say what's left of it and where reading ends.
fn with_ending(reason: Str, version: Version, report: Report) -> Text {
  if report.verdict == :unchanged { return reason }
  if report.after.is_empty() { return "{reason} No protein is begun." }
  ending = match report.sources.get(report.after.size) {
    none => "The message ends with no stop."
    some(stop) if not stop.is_new() => "Reading ends at the usual stop."
    some(stop) => "Reading ends at {describe_stop(version, stop.spot)}."
  }

  "{reason} Amino acids: {report.kept_count()} kept, {report.new_count()} new. {ending}"
}

fn describe_stop(version: Version, spot: Spot) -> Text {
  :usual(position) = spot else return "a stop in the inserted letters"
  which = if version.exons.has(position) { "another stop" } else { "a stop in the gap" }
  "{which}, at {position.with_commas()}"
}

fn explain_triplet(number: Int, was: Amino, now: Amino) -> Text {
  match (was, now) {
    (:stop, :stop) => "Silent: the triplet still means stop."
    _ if was == now => "Silent: the triplet still means {was.title.lower_ascii()}."
    _ if number == 1 => start_lost
    (_, :stop) => "Nonsense: reading stops early, at triplet {number}."
    (:stop, _) => "Stop lost: reading runs on past the usual end."
    else => "Missense: {was.title.lower_ascii()} {number} becomes {now.title.lower_ascii()}."
  }
}
