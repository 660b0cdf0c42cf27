// Each version of a gene has a lane, where its exons are boxes on a line.
import ../genetics/code { Amino }
import ../genetics/invent { moth }
import ../genetics/report { Report }
import ../genetics/span { Span }
import ../genetics/version { Version, triplet_of }
import ../genetics/wording { describe_length }
import ../layout/tiles { runs, tiles }
import ../state/camera
import ../state/choice
import ./indels { Tray }
import ./shapes { Across, Bar, Label, across }

// A lane has two rows of boxes. The raised row, for the triplets of inserted letters, is at the top
// of the lane. The main row is lower by `shapes.raised_height`. These are measured within a row.
const box_top = 18.0
const box_height = 24.0
const line_y = 30.0

fn lane_top(index: Int) -> F64 { shapes.lanes_top + F64(index) * shapes.lane_height }

pub view Lanes() {
  for gene in camera.genes {
    for index, version in gene.versions key index {
      <g class="lane {gene.strand().name}" transform="translate(0 {lane_top(index)})">
        if version.exons.extent().overlaps(camera.visible) { <Lane version={version}/> }
      </g>
    }
  }
}

fn is_changed(version: Version) -> Bool {
  choice.change is not none
    and choice.gene is some(gene)
    and gene.extent().overlaps(version.exons.extent())
}

// All that a lane shows of a change comes from this.
fn report_on(version: Version) -> Report {
  Report(moth.dna, version, if is_changed(version) { choice.change } else { none })
}

view Lane(version: Version) {
  // From afar, a lane with no change never reads this, so it isn't worked out.
  live report = report_on(version)
  live changed: Report? = if is_changed(version) { @report } else { none }

  <Heading version={version} report={@changed}/>
  <MainRow><Pieces version={version} report={@changed}/></MainRow>
  if not camera.letters.is_empty() { <Triplets version={version} report={@report}/> }
}

view MainRow(children: view()) {
  <g transform="translate(0 {shapes.raised_height})">children()</g>
}

view Pieces(version: Version, report: Report?) {
  live new_runs = runs(report?.new_letters() else [])
  live unread = report?.unread_part(version)

  for index, gap in version.exons.gaps() key index {
    if not gap.overlaps(camera.visible) { continue }
    stays_in = report is some(changed) and changed.message.joined.has(gap.start)
    <Gap gap={gap} step={F64(version.strand().step)} stays_in={stays_in}/>
  }
  for exon in version.exons.spans key exon.start {
    if exon.overlaps(camera.visible) {
      <Exon exon={exon} coding={version.coding_extent()} unread={@unread}/>
    }
  }

  // These show how far the new reading goes from afar, or in a gap that's shrunk.
  for run in @new_runs key run.start {
    if run.overlaps(camera.visible) {
      <Bar
        class="new-run"
        place={across(camera.frame, run)}
        top={box_top}
        tall={box_height}
        rx="3"
      />
    }
  }
}

// Where there's little room, the verdict is the last thing to go but the name.
view Heading(version: Version, report: Report?) {
  whole = across(camera.frame, version.exons.extent())
  room = Across { left: max(whole.left, 12.0), right: min(whole.right, camera.width) }
  length = report.map(describe_length) else "{version.protein_size()} amino acids"
  names: List<Text> = ["{version.name} {version.strand().arrow} {length}", "{version.name}"]

  <text class="name" x={room.left} y="12">
    if report?.verdict is some(verdict)
        and names.first_where(name => room.fits("{name} · {verdict.label}")) is some(name) {
      "{name} · " <tspan class="{verdict.name}">{verdict.label}</tspan>
    } else {
      {room.fitting(names)}
    }
  </text>
}

// A gap shows its true length, and arrowheads that point the way of reading.
view Gap(gap: Span, step: F64, stays_in: Bool) {
  place = across(camera.frame, gap)
  count = ((place.width() + 24.0) / 44.0).floor().to_int_clamped(0, 100)
  heads = List.filled_by(count, i => {
    x = place.left + (F64(i) + 0.5) * place.width() / F64(count)
    "M{x - 2.0 * step} {line_y - 3.5}l{4.0 * step} 3.5l{-4.0 * step} 3.5"
  })

  if stays_in {
    <Bar class="retained" place={place} top={line_y - 5.0} tall={10.0}/>
  }
  <g class="gap">
    <path d="M{place.left} {line_y}H{place.right}{heads.join("")}"/>
    // Triplets may be drawn in a gap that stays in, so its length goes below them.
    <Label
      place={place}
      y={line_y + if stays_in { 21.0 } else { 15.0 }}
      choices={[gap.size().with_commas()]}
    />
  </g>
}

// The part that codes for the protein is taller, and is faded where reading never reaches it. Close
// up, its triplets take its place.
view Exon(exon: Span, coding: Span, unread: Span?) {
  <Bar class="exon" place={across(camera.frame, exon)} top={line_y - 5.0} tall={10.0}/>
  if exon.within(coding) is some(part) {
    <Bar
      class="coding"
      class.tiled={not camera.letters.is_empty()}
      place={across(camera.frame, part)}
      top={box_top}
      tall={box_height}
      rx="2"
    />
  }
  if camera.letters.is_empty() and unread?.within(exon) is some(part) {
    <Bar class="fade" place={across(camera.frame, part)} top={box_top} tall={box_height} rx="2"/>
  }
}

type Fate = kept | new | unread

// What a triplet's tiles show.
data Face { number: Int, amino: Amino, fate: Fate, is_split: Bool }

fn read_faces(report: Report) -> List<Face> {
  List.filled_by(report.sources.size, i => Face {
    number: i + 1,
    amino: report.after.get(i) else Amino.stop,
    fate: if report.sources[i].is_new() { :new } else { :kept },
    is_split: report.is_split(i + 1),
  })
}

fn unread_face(version: Version, number: Int) -> Face {
  amino = version.amino(moth.dna, number)
  Face { number, amino, fate: :unread, is_split: version.is_split(number) }
}

// The usual triplet of a letter that's still in the message, but isn't read.
fn unread_on(version: Version, report: Report, position: Int) -> Int? {
  if report.triplet_on(position) is not none or not report.message.has(position) { return none }
  triplet_of(try version.to_coding(position))
}

// The triplets as they're now read, and then the usual ones that reading never reaches.
view Triplets(version: Version, report: Report) {
  live faces = read_faces(report)

  // This comes first, so that its line goes behind the label of a triplet that it falls within.
  if indels.tray is some(tray) {
    <RaisedRow report={report} faces={@faces} tray={tray}/>
  }
  <MainRow>
    for tile in tiles(camera.letters, position => report.triplet_on(position)) key tile.span.start {
      <Triplet face={@faces[tile.number - 1]} place={across(camera.frame, tile.span)}/>
    }
    if is_changed(version) {
      unread = tiles(camera.letters, position => unread_on(version, report, position))
      for tile in unread key tile.span.start {
        <Triplet face={unread_face(version, tile.number)} place={across(camera.frame, tile.span)}/>
      }
    }
  </MainRow>
}

// A triplet that has inserted letters is drawn in line with their columns in the tray.
data Raised { key number: Int, place: Across }

// These go from left to right.
fn raised_triplets(report: Report, tray: Tray) -> List<Raised> {
  message = report.message
  count = message.inserted.size
  var found = List<Raised>()
  for column in 0..count {
    index = if message.joined.strand == :forward { column } else { count - 1 - column }
    number = report.triplet_at(message.at + index) else continue
    place = tray.column(column)
    if found.last()?.number == number {
      found[found.size - 1].place.right = place.right
    } else {
      found.push(Raised { number, place })
    }
  }

  found
}

view RaisedRow(report: Report, faces: [Face], tray: Tray) {
  found = raised_triplets(report, tray)

  if found.is_empty() { return }
  <g class="raised">
    for raised in found {
      <Triplet face={faces[raised.number - 1]} place={raised.place}/>
    }
    <path d="M{tray.x} {box_top + box_height}v{shapes.raised_height + 4.0}"/>
  </g>
}

pub fn is_on_raised_triplet(x: F64, y: F64) -> Bool {
  (some(tray), some(gene)) = (indels.tray, choice.gene) else return false
  if camera.letters.is_empty() { return false }
  for index, version in gene.versions {
    if 0.0 <= y - lane_top(index) - box_top <= box_height {
      return raised_triplets(report_on(version), tray).any(raised => raised.place.has(x))
    }
  }

  false
}

view Triplet(face: Face, place: Across) {
  Face { number, amino, fate, is_split } = face

  <g
    class="triplet"
    class.even={number % 2 == 0}
    class.first={number == 1}
    class.new={fate == :new}
    class.unread={fate == :unread}
    class.last={amino == :stop}
    class.parted={is_split}
  >
    <Bar place={place} top={box_top} tall={box_height} rx="3"/>
    <Label
      place={place}
      y={line_y + 4.0}
      choices={["{amino.short} {number}", "{amino.short}", "{amino.letter}"]}
    />
  </g>
}
