// The two strands. From afar they carry the genes as arrows, and close up they show their letters.
import ../genetics/bases { Base, Strand }
import ../genetics/span { Span }
import ../state/camera
import ../state/choice
import ./shapes { Bar, Label, across, strand_height, strand_top }

pub view Strands() {
  for strand in Strand.all {
    y = strand_top(strand) + strand_height / 2.0
    <g class="strand {strand.name}">
      <line x1="0" x2={camera.width} y1={y} y2={y}/>
      match camera.detail {
        :density | :genes => <GeneArrows strand={strand}/>
        :triplets => <Stripes strand={strand}/>
        :letters => <Letters strand={strand}/>
      }
    </g>
  }
}

view GeneArrows(strand: Strand) {
  top = strand_top(strand)

  for gene in camera.genes {
    if gene.strand() != strand { continue }
    place = across(camera.frame, gene.extent())
    <g class="gene">
      <path d={place.arrow(strand, top, strand_height)}/>
      <Label
        place={place}
        y={top + 15.0}
        choices={[" {gene.name} · {gene.job} ", " {gene.name} "]}
      />
    </g>
  }
}

// Letters that are too small to read are just their colors.
view Stripes(strand: Strand) {
  for base in Base.all {
    boxes = camera.letters
      .filter(position => choice.base_at(strand, position) == base)
      .map(
        position => across(camera.frame, Span.at(position)).box(strand_top(strand), strand_height)
      )
    <path class="stripes base-{base.name}" d={boxes.join("")}/>
  }
}

view Letters(strand: Strand) {
  top = strand_top(strand)

  for position in camera.letters {
    base = choice.base_at(strand, position)
    place = across(camera.frame, Span.at(position))
    <g class="letter base-{base.name}">
      <Bar place={place} top={top} tall={strand_height} rx="4"/>
      <text x={place.middle()} y={top + 15.5}>{base.letter}</text>
    </g>
  }
}
