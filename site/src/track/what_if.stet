// Under each letter of a gene is a square for each letter that it could become, in the color of the
// worst that would happen to any version. It shows at a glance how forgiving third letters are.
import ../genetics/bases { Base }
import ../genetics/change { Swap, Verdict }
import ../genetics/invent { moth }
import ../genetics/span { Position, Span }
import ../state/camera
import ./shapes { Bar, Caption, across }

live rows_top = shapes.band_top + 22.0
const row_height = 15.0

fn row_top(base: Base) -> F64 { @rows_top + F64(Int(base)) * row_height }

// The new letter whose row is at this height.
pub fn row_at(y: F64) -> Base? {
  Base.all.first_where(base => 0.0 <= y - row_top(base) < row_height)
}

// Each letter that the gene's own strand could have in place of this one, with its verdict.
fn try_all(position: Position) -> List<(Base, Verdict)> {
  gene = moth.gene_at(position) else return []
  others = Base.all.filter(base => base != moth.dna.letter(gene.strand(), position))
  others.map(
    base => (base, gene.worst_verdict(moth.dna, Swap { position, to: gene.strand().read(base) }))
  )
}

pub view WhatIf() {
  <g class="what-if">
    <Caption top={shapes.band_top}>
      if camera.width < 700.0 {
        "If changed:"
      } else {
        "Click a square to try it. The worst that each new letter does to a protein:"
      }
      for verdict in Verdict.all {
        <tspan class="{verdict.name}" dx="10">"■ {verdict.label.lower_ascii()}"</tspan>
      }
    </Caption>
    for position in camera.letters { <Column position={position}/> }
  </g>
}

view Column(position: Position) {
  live tries = try_all(position)

  place = across(camera.frame, Span.at(position))

  for (base, verdict) in @tries key base {
    <g class="square {verdict.name}">
      <Bar place={place} top={row_top(base)} tall={row_height} rx="3"/>
      <text x={place.middle()} y={row_top(base) + 11.0}>{base.letter}</text>
    </g>
  }
}
