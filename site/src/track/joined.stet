// Ribbons carry a gene's exons down into its message, where they're joined with no gaps.
import ../genetics/exons { Exons }
import ../genetics/span { Position }
import ../state/camera
import ./shapes { Across, Bar, across }

live bar_top = shapes.band_top + 42.0
const bar_height = 20.0

// The gene that's drawn joined. Close up, the what-if squares take its place.
live shown = if camera.detail is :genes | :triplets { camera.main_gene } else { none }

// Where an exon is in the bar.
fn slot(exons: Exons, index: Int) -> Across {
  bar_width = min(camera.width - 24.0, 760.0)
  per_letter = bar_width / F64(exons.size)
  before = exons.spans[..index].sum(exon => exon.size())
  left = (camera.width - bar_width) / 2.0 + F64(before) * per_letter
  Across { left, right: left + F64(exons.spans[index].size()) * per_letter }
}

// The letter at a point of the track, if that's on the bar.
pub fn position_at(x: F64, y: F64) -> Position? {
  if y < @bar_top or y > @bar_top + bar_height { return none }
  exons = (try @shown).versions[0].exons
  for index, exon in exons.spans {
    place = slot(exons, index)
    if place.left <= x < place.right {
      letters_in = (x - place.left) / place.width() * F64(exon.size())
      return exon.start + letters_in.floor().to_int_clamped(0, exon.size() - 1)
    }
  }

  none
}

pub view Joined() {
  gene = @shown else return
  exons = gene.versions[0].exons

  <g class="joined {gene.strand().name}">
    for index, exon in exons.spans key index {
      place = slot(exons, index)
      number = gene.exon_number(exon.start) else panic("it's one of the gene's exons")
      if exon.overlaps(camera.visible) { <path d={ribbon(across(camera.frame, exon), place)}/> }
      <Bar place={place} top={@bar_top} tall={bar_height} rx="3"/>
      <text x={place.middle()} y={@bar_top + 14.0}>
        {place.fitting(["exon {number}", "{number}"])}
      </text>
    }
  </g>
  <text class="landmark" x={camera.width / 2.0} y={@bar_top + bar_height + 16.0}>
    "The exons of {gene.versions[0].name}, joined: {exons.size.with_commas()} letters"
  </text>
}

fn ribbon(from: Across, to: Across) -> Text {
  (top, bend) = (shapes.lanes_top + 20.0, (shapes.band_top + @bar_top) / 2.0)
  "M{from.left} {top}V{shapes.band_top}C{from.left} {bend} {to.left} {bend} {to.left} {@bar_top}H{to.right}"
    + "C{to.right} {bend} {from.right} {bend} {from.right} {shapes.band_top}V{top}z"
}
