// The sentences on a card.
import ./change { Change, Swap }
import ./chromosome { Gene }
import ./code { Amino }
import ./dna { Dna }
import ./exons { Exons }
import ./indel { Indel }
import ./message { Spot }
import ./report { Report }
import ./version { Role, Version, triplet_of }

pub fn describe_length(report: Report) -> Text {
  (was, now) = (report.before.size, report.after.size)
  if now == was { return "{was} amino acids" }
  if now < was and report.before[..now] == report.after { return "{now} of {was} amino acids" }
  "{now} amino acids, {if now < was { "down" } else { "up" }} from {was}"
}

pub fn describe_place(gene: Gene, version: Version, position: Int) -> Text {
  match (version.role_of(position), gene.exon_number(position)) {
    (:coding(coding), some(exon)) => "Exon {exon} · c.{coding} · triplet {triplet_of(coding)}"
    (:before_start, some(exon)) => "Exon {exon} · before the start"
    (:after_stop, some(exon)) => "Exon {exon} · after the stop"
    (_, some(exon)) => "Exon {exon}, which this version leaves out"
    (:splice_signal(_), _) => "A splice signal, which marks the edge of a gap"
    (:in_gap, _) => "A gap between exons"
    else => "Outside this version"
  }
}

// The letter that best tells where a deletion or an insertion is in a version. That's the deleted
// letter that matters most, or the neighbor whose part of the version the inserted letters join.
pub fn telling_letter(version: Version, indel: Indel) -> Int {
  var letters = List.filled_by(indel.end - indel.start, i => indel.start + i)
  if indel.is_insertion() { letters = [indel.start - 1, indel.start] }
  if indel.joins(version.exons) { letters.retain(position => version.exons.has(position)) }
  if version.strand() == :reverse { letters.reverse() }
  sign = if indel.is_insertion() { 1 } else { -1 }
  letters.min_by(position => sign * weight(version.role_of(position))) else panic("it has a letter")
}

fn weight(role: Role) -> Int {
  match role {
    :outside => 0
    :in_gap => 1
    :before_start | :after_stop => 2
    :coding(_) => 3
    :splice_signal(_) => 4
  }
}

// Why the protein comes out as it does. It begins with the textbook's word for that.
pub fn explain(dna: Dna, version: Version, change: Change) -> Text {
  match change {
    :swap(swap) => explain_swap(dna, version, swap)
    :indel(indel) => explain_indel(version, indel, Report(dna, version, copy change))
  }
}

const start_lost = "Start lost: without ATG, the protein isn't begun."

fn splice_site_lost(size: Int) -> Text {
  "Splice site lost: the gap's {size.with_commas()} letters stay in the message."
}

fn explain_swap(dna: Dna, version: Version, swap: Swap) -> Text {
  match version.role_of(swap.position) {
    :outside => "Outside: this version doesn't reach the letter."
    :in_gap => "Intronic: the letter is cut out with the rest of its gap."
    :before_start | :after_stop => "Untranslated: the letter is in the message, but isn't read."
    :splice_signal(gap) => {
      reason = splice_site_lost(version.exons.gaps()[gap].size())
      with_ending(reason, version, Report(dna, version, Change.swap(swap)))
    }
    :coding(coding) => {
      number = triplet_of(coding)
      was = version.amino(dna, number)
      reason = explain_triplet(number, was, swap.amino(dna, version, number))
      if was == :stop {
        with_ending(reason, version, Report(dna, version, Change.swap(swap)))
      } else {
        reason
      }
    }
  }
}

fn explain_indel(version: Version, indel: Indel, report: Report) -> Text {
  if indel.splice(version.exons) != version.exons {
    return with_ending(splice_site_lost(count_left_in(version.exons, indel)), version, report)
  }

  if report.after.is_empty() { return start_lost }
  if report.verdict == :unchanged { return explain_harmless(version, indel) }
  deed = "{if indel.is_insertion() { "inserting" } else { "deleting" }} "
    + indel.size().with_noun("letter", "letters")
  reason: Text = if indel.breaks_stop(version) {
    "Stop lost: {deed} breaks the usual stop."
  } else if indel.size() % 3 != 0 {
    "Frameshift: {deed} puts the triplets that follow out of step."
  } else {
    "In frame: {deed} keeps the triplets that follow in step."
  }

  with_ending(reason, version, report)
}

// The number of letters in the gaps that stay in, as they're changed.
fn count_left_in(exons: Exons, indel: Indel) -> Int {
  var count = indel.letters.size
  for index, gap in exons.gaps() {
    if indel.breaks_signal(exons, index) {
      count += gap.size() - (min(gap.end, indel.end) - max(gap.start, indel.start))
    }
  }

  count
}

fn explain_harmless(version: Version, indel: Indel) -> Text {
  exons = version.exons
  if not indel.touches(exons.extent()) {
    "Outside: this version doesn't reach the change."
  } else if not indel.joins(exons) and not exons.spans.any(exon => indel.touches(exon)) {
    "Intronic: the change is cut out with the rest of its gap."
  } else if not indel.touches(version.coding_extent()) {
    "Untranslated: the change is in a part of the message that isn't read."
  } else {
    "Silent: the changed message still spells the same protein."
  }
}

// If the protein has changed, this goes on to say what's left of it and where reading ends.
fn with_ending(reason: Str, version: Version, report: Report) -> Text {
  if report.verdict == :unchanged { return reason }
  if report.after.is_empty() { return "{reason} No protein is begun." }
  ending = match report.sources.get(report.after.size) {
    none => "The message ends with no stop."
    some(stop) if not stop.is_new() => "Reading ends at the usual stop."
    some(stop) => "Reading ends at {describe_stop(version, stop.spot)}."
  }

  kept = report.kept_count()
  "{reason} Amino acids: {kept} kept, {report.after.size - kept} new. {ending}"
}

fn describe_stop(version: Version, spot: Spot) -> Text {
  :usual(position) = spot else return "a stop in the inserted letters"
  which = if version.exons.has(position) { "another stop" } else { "a stop in the gap" }
  "{which}, at {position.with_commas()}"
}

fn explain_triplet(number: Int, was: Amino, now: Amino) -> Text {
  match (was, now) {
    (:stop, :stop) => "Silent: the triplet still means stop."
    _ if was == now => "Silent: the triplet still means {was.title.lower_ascii()}."
    _ if number == 1 => start_lost
    (_, :stop) => "Nonsense: reading stops early, at triplet {number}."
    (:stop, _) => "Stop lost: reading runs on past the usual end."
    else => "Missense: {was.title.lower_ascii()} {number} becomes {now.title.lower_ascii()}."
  }
}
