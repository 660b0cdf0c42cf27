// Ribbons carry a gene's exons down into its message, where they're joined with no gaps.
import ../genetics/chromosome { Gene }
import ../state/camera
import ./shapes { Across, Bar, across, band_top, lanes_top }

const bar_top = band_top + 42.0
const bar_height = 20.0

pub view Joined(gene: Gene) {
  exons = gene.versions[0].exons
  bar_width = min(camera.width - 24.0, 760.0)
  per_letter = bar_width / F64(exons.size)

  <g class="joined {gene.strand().name}">
    for index, exon in exons.spans key index {
      left = (camera.width - bar_width) / 2.0
        + F64(exons.spans[..index].sum(other => other.size())) * per_letter
      place = Across { left, right: left + F64(exon.size()) * per_letter }
      number = gene.exon_number(exon.start) else panic("it's one of the gene's exons")
      if exon.overlaps(camera.visible) { <path d={ribbon(across(camera.frame, exon), place)}/> }
      <Bar place={place} top={bar_top} tall={bar_height} rx="3"/>
      <text x={place.middle()} y={bar_top + 14.0}>
        {place.fitting(["exon {number}", "{number}"])}
      </text>
    }
  </g>
  <text class="landmark" x={camera.width / 2.0} y={bar_top + bar_height + 16.0}>
    "The exons of {gene.versions[0].name}, joined: {exons.size.with_commas()} letters"
  </text>
}

fn ribbon(from: Across, to: Across) -> Text {
  (top, bend) = (lanes_top + 20.0, (band_top + bar_top) / 2.0)
  "M{from.left} {top}V{band_top}C{from.left} {bend} {to.left} {bend} {to.left} {bar_top}H{to.right}"
    + "C{to.right} {bend} {from.right} {bend} {from.right} {band_top}V{top}z"
}
