// From afar, the track counts the genes in each equal part of the chromosome.
import ../genetics/invent { moth }
import ../genetics/span { Span, chromosome_length }
import ../state/camera
import ./shapes { Bar, Caption, Label, across }

const bin_size = 50_000
live floor = shapes.track_height - 10.0
const tallest_bar = 184.0

// `share` compares the count with the highest one.
pub data Bin { span: Span, count: Int, share: F64 }

pub const bins = count_bins()

fn count_bins() -> List<Bin> {
  spans = List.filled_by(
    chromosome_length / bin_size,
    i => Span.between(i * bin_size + 1, (i + 1) * bin_size),
  )
  most = spans.map(span => moth.count_genes(span)).max() else panic("there are no bins")
  spans.map(span => {
    count = moth.count_genes(span)
    Bin { span, count, share: F64(count) / F64(most) }
  })
}

pub view Density() {
  centromere = across(camera.frame, moth.centromere)

  <Caption top={shapes.lanes_top}>"Genes in each {bin_size.with_commas()} letters"</Caption>
  <Label class="landmark" place={centromere} y={@floor - 6.0} choices={["centromere"]}/>
  for bin in bins key bin.span.start {
    if bin.count == 0 or not bin.span.overlaps(camera.visible) { continue }
    place = across(camera.frame, bin.span)
    top = @floor - bin.share * tallest_bar
    <g class="bin">
      <Bar
        place={place}
        top={top}
        tall={@floor - top}
        rx="4"
        fill-opacity={0.35 + 0.65 * bin.share}
      />
      <Label place={place} y={top - 5.0} choices={["{bin.count}"]}/>
    </g>
  }
}
