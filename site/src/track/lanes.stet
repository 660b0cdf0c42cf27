// Each version of a gene has a lane, where its exons are boxes on a line.
import ../genetics/invent { moth }
import ../genetics/report { Report }
import ../genetics/span { Span }
import ../genetics/version { Version }
import ../layout/tiles { Tile, tiles }
import ../state/camera
import ../state/choice
import ./shapes { Across, Bar, across, lane_height, lanes_top }

// These are measured from the top of a lane.
const box_top = 18.0
const box_height = 24.0
const line_y = 30.0

pub view Lanes() {
  for gene in camera.genes {
    for index, version in gene.versions key index {
      <g
        class="lane {gene.strand().name}"
        transform="translate(0 {lanes_top + F64(index) * lane_height})"
      >
        if version.exons.extent().overlaps(camera.visible) { <Lane version={version}/> }
      </g>
    }
  }
}

// How many of the usual triplets are still read, counting the stop.
fn triplets_read(version: Version) -> Int {
  change = choice.change else return version.coding_size / 3
  if change.quick_verdict(moth.dna, version) != :cut_short { return version.coding_size / 3 }
  (kept, _) = Report(moth.dna, version, change).new_part()
  if version.exons.has(change.position) { kept + 1 } else { kept }
}

view Lane(version: Version) {
  live read_count = triplets_read(version)

  whole = across(camera.frame, version.exons.extent())
  room = Across { left: max(whole.left, 12.0), right: min(whole.right, camera.width) }
  arrow = version.strand().arrow

  <text class="name" x={room.left} y="12">
    {room.fitting([
      "{version.name} {arrow} {version.protein_size()} amino acids",
      "{version.name}",
    ])}
  </text>
  for gap in version.exons.gaps() key gap.start {
    if gap.overlaps(camera.visible) { <Gap gap={gap} step={F64(version.strand().step)}/> }
  }
  for exon in version.exons.spans key exon.start {
    if exon.overlaps(camera.visible) { <Exon exon={exon} coding={version.coding_extent()}/> }
  }
  for tile in tiles(version, camera.letters) key tile.span.start {
    <Triplet version={version} tile={tile} is_read={tile.number <= @read_count}/>
  }
}

// A gap shows its true length, and arrowheads that point the way of reading.
view Gap(gap: Span, step: F64) {
  place = across(camera.frame, gap)
  count = ((place.width() + 24.0) / 44.0).floor().to_int_clamped(0, 100)
  heads = List.filled_by(count, i => {
    x = place.left + (F64(i) + 0.5) * place.width() / F64(count)
    "M{x - 2.0 * step} {line_y - 3.5}l{4.0 * step} 3.5l{-4.0 * step} 3.5"
  })

  <g class="gap">
    <path d="M{place.left} {line_y}H{place.right}{heads.join("")}"/>
    <text x={place.middle()} y={line_y + 15.0}>{place.fitting([gap.size().with_commas()])}</text>
  </g>
}

// The part that codes for the protein is taller. Close up, its triplets take its place.
view Exon(exon: Span, coding: Span) {
  <Bar class="exon" place={across(camera.frame, exon)} top={line_y - 5.0} tall={10.0}/>
  if exon.within(coding) is some(part) {
    <Bar
      class="coding"
      class.tiled={not camera.letters.is_empty()}
      place={across(camera.frame, part)}
      top={box_top}
      tall={box_height}
      rx="2"
    />
  }
}

view Triplet(version: Version, tile: Tile, is_read: Bool) {
  live usual = version.amino(moth.dna, tile.number)
  live amino = choice.change?.amino(moth.dna, version, tile.number) else @usual

  place = across(camera.frame, tile.span)

  <g
    class="triplet"
    class.even={tile.number % 2 == 0}
    class.first={tile.number == 1 and @amino == :met}
    class.swapped={@amino != @usual}
    class.unread={not is_read}
    class.last={@amino == :stop}
    class.parted={version.is_split(tile.number)}
  >
    <Bar place={place} top={box_top} tall={box_height} rx="3"/>
    <text x={place.middle()} y={line_y + 4.0}>
      {place.fitting(["{@amino.short} {tile.number}", "{@amino.short}", "{@amino.letter}"])}
    </text>
  </g>
}
