// The whole protein of each version of the gene in view, as the change leaves it.
import ../genetics/code { Amino, Chemistry }
import ../genetics/invent { moth }
import ../genetics/report { Report }
import ../genetics/version { Version }
import ../state/camera
import ../state/choice

type Fate = kept | new | lost

// `number` is the triplet that it usually comes from. A new amino acid has none.
data Bead { amino: Amino, fate: Fate, number: Int? = none }

fn beads(report: Report) -> List<Bead> {
  (from, until) = report.new_part()
  growth = report.after.size - report.before.size
  List.filled_by(max(report.before.size, report.after.size), i => {
    amino = report.after.get(i)
      else return Bead { amino: report.before[i], fate: :lost, number: i + 1 }
    if from <= i < until { return Bead { amino, fate: :new } }
    Bead { amino, fate: :kept, number: if i < from { i + 1 } else { i + 1 - growth } }
  })
}

fn show_source(version: Version, bead: Bead) {
  if bead.number is some(number) {
    choice.visit(version.triplet_positions(number)[0])
  } else if choice.letter is some(letter) {
    camera.show_letter(letter.position)
  }
}

pub view Proteins() {
  live gene = moth.nearest_gene(camera.middle)

  <p class="legend muted">
    "Click an amino acid to go to its triplet."
    for chemistry in Chemistry.all {
      if chemistry != :stop {
        <span class="amino {chemistry.name}">{chemistry.label}</span>
      }
    }
  </p>
  for version in @gene.versions key version.name { <Protein version={version}/> }
}

view Protein(version: Version) {
  live report = Report(moth.dna, version, choice.change)

  <section class="protein {version.strand().name}">
    <h3>{version.name} " " <small class="muted">{@report.length()}</small></h3>
    <div class="beads">
      // Tab would stop at hundreds of these. From the keyboard, the search finds a coding position.
      for i, bead in beads(@report) key i {
        <button
          class="plain amino {bead.amino.chemistry.name} {bead.fate.name}"
          tabindex="-1"
          data-tip="{bead.amino.title} {i + 1}"
          on.click={show_source(version, bead)}
        >
          {bead.amino.letter}
        </button>
      }
    </div>
  </section>
}
