// The whole protein of each version of the gene in view, as the change leaves it.
import ../genetics/code { Amino, Chemistry }
import ../genetics/invent { moth }
import ../genetics/message { Spot }
import ../genetics/report { Report }
import ../genetics/version { Version }
import ../state/camera
import ../state/choice

type Fate = kept | new | lost

// `spot` is the first letter of its triplet.
data Bead { amino: Amino, fate: Fate, spot: Spot }

fn beads(version: Version, report: Report) -> List<Bead> {
  List.filled_by(max(report.before.size, report.after.size), i => {
    if report.after.get(i) is some(amino) {
      source = report.sources[i]
      Bead { amino, fate: if source.is_new() { :new } else { :kept }, spot: source.spot }
    } else {
      Bead {
        amino: report.before[i],
        fate: :lost,
        spot: :usual(version.triplet_positions(i + 1)[0]),
      }
    }
  })
}

// Choosing an amino acid's letter would undo the change, if there is one.
fn show_source(bead: Bead) {
  position = match bead.spot {
    :usual(first) => first
    :inserted(_) => choice.indel?.nearest_letter() else panic("only an insertion adds letters")
  }

  if choice.change is none { choice.visit(position) } else { camera.show_letter(position) }
}

pub view Proteins() {
  live gene = moth.nearest_gene(camera.middle)

  <p class="legend muted">
    "Click an amino acid to go to its triplet."
    for chemistry in Chemistry.all {
      if chemistry != :stop {
        <span class="amino {chemistry.name}">{chemistry.label}</span>
      }
    }
  </p>
  for version in @gene.versions key version.name { <Protein version={version}/> }
}

view Protein(version: Version) {
  live report = Report(moth.dna, version, choice.change)

  <section class="protein {version.strand().name}">
    <h3>{version.name} " " <small class="muted">{@report.length()}</small></h3>
    <div class="beads">
      // Tab would stop at hundreds of these. From the keyboard, the search finds a coding position.
      for i, bead in beads(version, @report) key i {
        <button
          class="plain amino {bead.amino.chemistry.name} {bead.fate.name}"
          tabindex="-1"
          data-tip="{bead.amino.title} {i + 1}"
          on.click={show_source(bead)}
        >
          {bead.amino.letter}
        </button>
      }
    </div>
  </section>
}
