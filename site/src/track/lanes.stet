// Each version of a gene has a lane, where its exons are boxes on a line.
import ../genetics/change { Change }
import ../genetics/invent { moth }
import ../genetics/report { Report }
import ../genetics/span { Span }
import ../genetics/version { Version }
import ../layout/tiles { Tile, tiles }
import ../state/camera
import ../state/choice
import ./shapes { Across, Bar, Label, across, lane_height, lanes_top }

// These are measured from the top of a lane.
const box_top = 18.0
const box_height = 24.0
const line_y = 30.0

pub view Lanes() {
  for gene in camera.genes {
    for index, version in gene.versions key index {
      <g
        class="lane {gene.strand().name}"
        transform="translate(0 {lanes_top + F64(index) * lane_height})"
      >
        if version.exons.extent().overlaps(camera.visible) { <Lane version={version}/> }
      </g>
    }
  }
}

view Lane(version: Version) {
  live change = change_to_gene(version)
  live report = @change.map(found => Report(moth.dna, version, copy found))

  whole = across(camera.frame, version.exons.extent())
  room = Across { left: max(whole.left, 12.0), right: min(whole.right, camera.width) }
  length = @report?.length() else "{version.protein_size()} amino acids"

  <text class="name" x={room.left} y="12">
    {room.fitting(["{version.name} {version.strand().arrow} {length}", "{version.name}"])}
  </text>
  for index, gap in version.exons.gaps() key index {
    if not gap.overlaps(camera.visible) { continue }
    if @report is some(report) and report.message.joined.has(gap.start) {
      <Bar class="retained" place={across(camera.frame, gap)} top={line_y - 5.0} tall={10.0}/>
    }
    <Gap gap={gap} step={F64(version.strand().step)}/>
  }
  for exon in version.exons.spans key exon.start {
    if exon.overlaps(camera.visible) { <Exon exon={exon} coding={version.coding_extent()}/> }
  }
  for tile in tiles(version, camera.letters) key tile.span.start {
    <Triplet version={version} tile={tile} is_kept={@report?.keeps(tile.number) else true}/>
  }
}

fn change_to_gene(version: Version) -> Change? {
  gene = try choice.gene
  if gene.extent().overlaps(version.exons.extent()) { choice.change } else { none }
}

// A gap shows its true length, and arrowheads that point the way of reading.
view Gap(gap: Span, step: F64) {
  place = across(camera.frame, gap)
  count = ((place.width() + 24.0) / 44.0).floor().to_int_clamped(0, 100)
  heads = List.filled_by(count, i => {
    x = place.left + (F64(i) + 0.5) * place.width() / F64(count)
    "M{x - 2.0 * step} {line_y - 3.5}l{4.0 * step} 3.5l{-4.0 * step} 3.5"
  })

  <g class="gap">
    <path d="M{place.left} {line_y}H{place.right}{heads.join("")}"/>
    <Label place={place} y={line_y + 15.0} choices={[gap.size().with_commas()]}/>
  </g>
}

// The part that codes for the protein is taller. Close up, its triplets take its place.
view Exon(exon: Span, coding: Span) {
  <Bar class="exon" place={across(camera.frame, exon)} top={line_y - 5.0} tall={10.0}/>
  if exon.within(coding) is some(part) {
    <Bar
      class="coding"
      class.tiled={not camera.letters.is_empty()}
      place={across(camera.frame, part)}
      top={box_top}
      tall={box_height}
      rx="2"
    />
  }
}

view Triplet(version: Version, tile: Tile, is_kept: Bool) {
  live usual = version.amino(moth.dna, tile.number)
  live amino = if choice.change is some(:swap(swap)) {
    swap.amino(moth.dna, version, tile.number)
  } else {
    @usual
  }

  place = across(camera.frame, tile.span)

  <g
    class="triplet"
    class.even={tile.number % 2 == 0}
    class.first={tile.number == 1 and @amino == :met}
    class.swapped={@amino != @usual}
    class.unread={not is_kept and @amino == @usual}
    class.last={@amino == :stop}
    class.parted={version.is_split(tile.number)}
  >
    <Bar place={place} top={box_top} tall={box_height} rx="3"/>
    <Label
      place={place}
      y={line_y + 4.0}
      choices={["{@amino.short} {tile.number}", "{@amino.short}", "{@amino.letter}"]}
    />
  </g>
}
