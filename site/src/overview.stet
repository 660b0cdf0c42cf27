// The whole chromosome, always to scale. Its color deepens where genes are denser, and marks what's
// in view.
import ./genetics/invent { moth }
import ./genetics/span { Span, chromosome_length, whole_chromosome }
import ./state/camera
import ./track/density { bins }
import ./track/shapes { Across, Bar }

const margin = 24.0
const top = 7.0
const tall = 20.0

live pixels_per_letter = (camera.width - 2.0 * margin) / F64(chromosome_length)

fn across(span: Span) -> Across {
  Across {
    left: margin + F64(span.start - 1) * @pixels_per_letter,
    right: margin + F64(span.end - 1) * @pixels_per_letter,
  }
}

fn center_on(event: PointerEvent) {
  x = event.x * camera.units_per_pixel(event)
  position = ((x - margin) / @pixels_per_letter).round().to_int_clamped(1, chromosome_length)
  camera.center_on(position)
}

// Two rounded arms, which pinch in at the centromere.
fn outline() -> Text {
  (whole, waist) = (across(whole_chromosome), across(moth.centromere))
  (radius, bottom) = (tall / 2.0, top + tall)
  "M{whole.left + radius} {top}H{waist.left}Q{waist.middle()} {top + 14.0} {waist.right} {top}"
    + "H{whole.right - radius}a{radius} {radius} 0 0 1 0 {tall}"
    + "H{waist.right}Q{waist.middle()} {bottom - 14.0} {waist.left} {bottom}"
    + "H{whole.left + radius}a{radius} {radius} 0 0 1 0 {-tall}z"
}

pub view Overview() {
  var is_dragging = false

  shown = across(camera.visible)

  <svg
    id="overview"
    viewBox="0 0 {camera.width} {tall + 2.0 * top}"
    role="img"
    aria-label="The whole chromosome"
    on.pointerdown={
      @is_dragging = event.button == 0
      if @is_dragging { center_on(event) }
    }
    on.pointermove={if @is_dragging { center_on(event) }}
    on.pointerup={@is_dragging = false}
    on.pointercancel={@is_dragging = false}
  >
    <clipPath id="arms"><path d={outline()}/></clipPath>
    <g class="bands">
      for bin in bins key bin.span.start {
        <Bar place={across(bin.span)} top={top} tall={tall} fill-opacity={bin.share}/>
      }
    </g>
    <path class="outline" d={outline()}/>
    <Bar
      class="marker"
      place={Across { left: shown.left - 3.0, right: shown.right + 3.0 }}
      top={top - 4.0}
      tall={tall + 8.0}
      rx="4"
    />
  </svg>
}
