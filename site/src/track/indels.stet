// Deleted letters are struck out where they are. Inserted ones have no positions, so they hang
// below the strands, on a line that runs between their two neighbors.
import ../genetics/bases { Strand }
import ../genetics/indel { Indel }
import ../genetics/span { Span }
import ../state/camera
import ../state/choice
import ./shapes { Across, Bar, across, ruler_bottom, strand_height, strand_top }

const tray_top = 94.0
const row_height = 18.0
const widest_letter = 28.0
const margin = 4.0

// Where the inserted letters are drawn, with `x` the place at which they go in.
pub type Tray { pub readonly x: F64, whole: Across, count: Int }

// There's one while the place of an insertion is in view. All of it stays on the screen.
pub live tray: Tray? = if choice.change is some(:indel(indel)) and indel.is_insertion() {
  lay_out(camera.frame.x_of(indel.start), indel.size(), camera.width)
} else {
  none
}

fn lay_out(x: F64, count: Int, track_width: F64) -> Tray? {
  if not (0.0 <= x.round() <= track_width) { return none }
  width = min(F64(count) * widest_letter, track_width - 2.0 * margin)
  left = (x - width / 2.0).clamp(margin, track_width - margin - width)
  Tray { x, whole: Across { left, right: left + width }, count }
}

// Each inserted letter has a column. They count from 0, at the left.
pub fn Tray.column(self, index: Int) -> Across {
  each_width = @whole.width() / F64(@count)
  Across {
    left: @whole.left + F64(index) * each_width,
    right: @whole.left + F64(index + 1) * each_width,
  }
}

pub fn is_on_tray(x: F64, y: F64) -> Bool {
  shown = @tray else return false
  shown.whole.has(x) and 0.0 <= y - tray_top <= 2.0 * row_height
}

pub view IndelMarks() {
  some(:indel(indel)) = choice.change else return

  if not indel.is_insertion() {
    <Deleted span={Span { start: indel.start, end: indel.end }}/>
  } else if @tray is some(shown) {
    <Inserted indel={indel} shown={shown}/>
  }
}

view Deleted(span: Span) {
  if not span.overlaps(camera.visible) { return }

  place = across(camera.frame, span)

  for strand in Strand.all {
    y = strand_top(strand) + strand_height / 2.0
    <g class="deleted {strand.name}">
      <Bar place={place} top={strand_top(strand)} tall={strand_height} rx="4"/>
      <line x1={place.left - 2.0} x2={place.right + 2.0} y1={y} y2={y}/>
    </g>
  }
}

view Inserted(indel: Indel, shown: Tray) {
  <g class="inserted">
    <path d="M{shown.x} {tray_top}V{ruler_bottom + 7.0}l-4 -5h8l-4 5"/>
    for row, strand in Strand.all key row {
      top = tray_top + F64(row) * row_height
      <g class="{strand.name}">
        for i, letter in indel.letters key i {
          (base, place) = (strand.read(letter), shown.column(i))
          <g class="letter base-{base.name}">
            <Bar place={place} top={top} tall={row_height} rx="3"/>
            <text x={place.middle()} y={top + 13.5}>{base.letter}</text>
          </g>
        }
      </g>
    }
    <Bar class="tray" place={shown.whole} top={tray_top} tall={2.0 * row_height} rx="4"/>
  </g>
}
