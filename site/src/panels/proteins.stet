// The whole protein of each version of the gene in view, as the change leaves it.
import ../genetics/code { Amino, Chemistry }
import ../genetics/invent { moth }
import ../genetics/message { Spot }
import ../genetics/report { Report }
import ../genetics/version { Version }
import ../genetics/wording { describe_length }
import ../state/camera
import ../state/choice

type Fate = kept | new | lost

// `spot` is the first letter of its triplet. One that's lost has its number in the usual protein.
data Bead { amino: Amino, number: Int, fate: Fate, spot: Spot }

// The usual amino acids that aren't kept go just before the next one that is.
fn beads(version: Version, report: Report) -> List<Bead> {
  var found = List<Bead>(), passed = 0
  for i, amino in report.after {
    source = report.sources[i]
    if source.usual_number is some(number) {
      found.append(lost_beads(version, report, passed, number - 1))
      passed = number
    }

    fate: Fate = if source.is_new() { :new } else { :kept }
    found.push(Bead { amino, number: i + 1, fate, spot: source.spot })
  }

  found + lost_beads(version, report, passed, report.before.size)
}

fn lost_beads(version: Version, report: Report, from: Int, until: Int) -> List<Bead> {
  List.filled_by(until - from, i => {
    number = from + i + 1
    spot = Spot.usual(version.triplet_positions(number)[0])
    Bead { amino: report.before[number - 1], number, fate: :lost, spot }
  })
}

// Choosing an amino acid's letter would undo the change, if there is one.
fn show_source(bead: Bead) {
  position = match (bead.spot, choice.change) {
    (:usual(first), _) => first
    (:inserted(_), some(:indel(indel))) => indel.nearest_letter()
    else => panic("only an insertion adds letters")
  }

  if choice.change is none { choice.visit(position) } else { camera.show_letter(position) }
}

pub view Proteins() {
  live gene = moth.nearest_gene(camera.middle)

  <p class="legend muted">
    "Click an amino acid to go to its triplet."
    for chemistry in Chemistry.all {
      if chemistry != :stop {
        <span class="amino {chemistry.name}">{chemistry.label}</span>
      }
    }
  </p>
  for version in @gene.versions key version.name { <Protein version={version}/> }
}

fn tally(report: Report) -> Text {
  "{report.kept_count()} kept, {report.new_count()} new, {report.lost_count()} struck out"
}

view Protein(version: Version) {
  live report = Report(moth.dna, version, choice.change)

  <section class="protein {version.strand().name}">
    <h3>
      {version.name} " " <small class="muted">{describe_length(@report)}</small>
      if @report.verdict != :unchanged {
        <small class="tally muted">{tally(@report)}</small>
      }
    </h3>
    <div class="beads">
      // Tab would stop at hundreds of these. From the keyboard, the search finds a coding position.
      for i, bead in beads(version, @report) key i {
        <button
          class="plain amino {bead.amino.chemistry.name} {bead.fate.name}"
          class.tenth={bead.number % 10 == 0}
          tabindex="-1"
          data-tip="{bead.amino.title} {bead.number}"
          on.click={show_source(bead)}
        >
          {bead.amino.letter}
        </button>
      }
    </div>
  </section>
}
