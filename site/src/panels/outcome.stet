// A card that says what the chosen letter is to one version, and what changing it does.
import ../genetics/bases { Base }
import ../genetics/chromosome { Gene }
import ../genetics/code { amino_at }
import ../genetics/invent { moth }
import ../genetics/naming { name_of }
import ../genetics/report { Report }
import ../genetics/version { Version, triplet_of }
import ../genetics/wording { describe_length, describe_place, explain, telling_letter }
import ../state/choice

pub view Outcome(gene: Gene, version: Version, chosen: Int) {
  live report = Report(moth.dna, version, choice.change)

  position = if choice.change is some(:indel(indel)) {
    telling_letter(version, indel)
  } else {
    chosen
  }

  <article
    class="outcome {gene.strand().name} {@report.verdict.name}"
    class.changed={choice.change is not none}
  >
    <header>
      <h3>{version.name}</h3>
      if choice.change is not none { <strong class="verdict">{@report.verdict.label}</strong> }
    </header>
    <div class="where">
      <p class="place muted">{describe_place(gene, version, position)}</p>
      if choice.change is some(change) and name_of(moth.dna, version, change) is some(name) {
        <p class="change-name spelled">{name.label()}</p>
      }
    </div>
    if choice.change is not some(:indel(_)) and version.to_coding(position) is some(coding) {
      <Triplets version={version} number={triplet_of(coding)} chosen={position}/>
    }
    if choice.change is some(change) {
      <p class="reason">{explain(moth.dna, version, change, @report)}</p>
    }
    <footer>
      <ProteinBar report={@report}/><span class="length muted">{describe_length(@report)}</span>
    </footer>
  </article>
}

// The triplet as it was and as it is, in the order that it's read.
view Triplets(version: Version, number: Int, chosen: Int) {
  positions = version.triplet_positions(number)
  was = positions.map(position => moth.dna.letter(version.strand(), position))
  now = positions.map(position => choice.base_at(version.strand(), position))

  <p class="triplets">
    <Triplet bases={was} positions={positions} chosen={chosen}/>
    if now != was {
      <span class="muted">"→"</span>
      <Triplet bases={now} positions={positions} chosen={chosen}/>
    }
  </p>
  if version.is_split(number) {
    gap = (positions[2] - positions[0]).abs() - 2
    <p class="bridge muted">"Read as one across a gap of {gap.with_commas()} letters."</p>
  }
}

view Triplet(bases: [Base], positions: [Int], chosen: Int) {
  <span class="spelling">
    for i, base in bases key i {
      if i > 0 and (positions[i] - positions[i - 1]).abs() > 1 { "⋯" }
      <b class="base-{base.name}" class.chosen={positions[i] == chosen}>{base.letter}</b>
    }
    " {amino_at(bases, 0).short}"
  </span>
}

// The protein from its first amino acid to its last, with the parts that are new or lost.
view ProteinBar(report: Report) {
  (from, until) = report.new_part()

  <div class="protein-bar" aria-hidden="true">
    if from > 0 { <i class="kept" style.flex-grow={from}></i> }
    if until > from { <i class="new" style.flex-grow={until - from}></i> }
    if report.after.size > until {
      <i class="kept" style.flex-grow={report.after.size - until}></i>
    }
    if report.verdict == :cut_short {
      <i class="lost" style.flex-grow={report.lost_count()}></i>
    }
  </div>
}
