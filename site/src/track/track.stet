// The main picture, and the gestures that move it.
import extra/gestures
import ../genetics/bases { Strand }
import ../genetics/invent { moth }
import ../genetics/span { Position, Span }
import ../layout/ruler { marks }
import ../state/camera
import ../state/choice
import ../state/tape
import ./clicks
import ./density { Density }
import ./indels { IndelMarks }
import ./joined { Joined }
import ./keys
import ./lanes { Lanes }
import ./measuring { Tape, TapeReading }
import ./shapes { Bar, across, ruler_bottom, strand_height, strand_top }
import ./strands { Strands }
import ./what_if { WhatIf }

var pointers = gestures.Pointers.new()

fn follow(motion: gestures.Motion, scale: F64) {
  camera.move(motion.x * scale, motion.dx * scale, motion.scale)
}

fn press(event: PointerEvent) {
  clicks.press(event)
  @pointers.press(event)
}

fn move(event: PointerEvent) {
  scale = camera.units_per_pixel(event)
  if @pointers.move(event) is some(motion) { follow(motion, scale) }
  tape.stretch_to(event.x * scale)
}

fn lift(event: PointerEvent) {
  if not @pointers.lift(event) { return }

  // Measure takes both halves of a double click.
  if not tape.is_out and not clicks.release(event) { return }
  scale = camera.units_per_pixel(event)
  tap(event.x * scale, event.y * scale)
}

fn tap(x: F64, y: F64) {
  // A click now would land on whatever is flying past.
  if camera.fly_to.running { return }

  if tape.is_out {
    tape.put_end_at(x)
  } else if indels.is_on_tray(x, y) or lanes.is_on_raised_triplet(x, y) {
    return  // An inserted letter has no position to choose.
  } else if joined.position_at(x, y) is some(position) {
    choice.visit(position)
  } else if camera.is_far {
    camera.show_gene(moth.nearest_gene(camera.frame.position_at(x)))
  } else {
    tap_letter(camera.frame.position_at(x), y)
  }
}

fn tap_letter(position: Position, y: F64) {
  row = Strand.all.first_where(strand => 0.0 <= y - strand_top(strand) <= strand_height)
  square = what_if.row_at(y)  // Choosing may undo an insertion, which moves the squares.
  choice.choose(position, strand: row)
  if camera.detail != :letters or camera.frame.is_shrunk(position) {
    camera.show_letter(position)
  } else if square is some(base) and moth.gene_at(position) is not none {
    choice.ask_for(:swap(base))
  }
}

// A wheel zooms, and a sideways swipe on a trackpad moves along.
fn turn_wheel(event: PointerEvent) {
  follow(
    gestures.wheel(event, always_zooms: event.dy.abs() >= event.dx.abs()),
    camera.units_per_pixel(event),
  )
}

pub view Track() {
  <svg
    id="track"
    viewBox="0 0 {camera.width} {shapes.track_height}"
    role="application"
    aria-label="Gene track"
    tabindex="0"
    class.measuring={tape.is_out}
    on.keydown={keys.press(event)}
    on.pointerdown={if event.button == 0 { press(event) }}
    on.pointermove={move(event)}
    on.pointerup={lift(event)}
    on.pointercancel={@pointers.cancel(event)}
    on.wheel.prevent={turn_wheel(event)}
  >
    if camera.detail == :density {
      <Density/>
    } else {
      <Folds/>
      <Joined/>
      if camera.detail == :letters and not camera.genes.is_empty() { <WhatIf/> }
      <Lanes/>
    }
    <Ruler/>
    <Strands/>
    if choice.letter is some(letter) { <ChosenLetter letter={letter}/> }
    <IndelMarks/>
    <Tape/>
  </svg>
  <clicks.Shield/>
  <TapeReading/>
}

view Ruler() {
  live all = marks(camera.frame)

  <g class="ruler">
    <line x1="0" x2={camera.width} y1={ruler_bottom} y2={ruler_bottom}/>
    <path
      d={@all
        .map(mark => "M{mark.x} {ruler_bottom}v-{if mark.has_label { 10 } else { 4 }}")
        .join("")}
    />
    for mark in @all {
      // A number that's cut off by the edge would read as another number.
      if mark.has_label and 30.0 <= mark.x <= camera.width - 30.0 {
        <text x={mark.x} y="17">{mark.position.with_commas()}</text>
      }
    }
  </g>
}

// Hatching shows where the drawing isn't to scale.
view Folds() {
  <pattern
    id="hatching"
    width="7"
    height="7"
    patternUnits="userSpaceOnUse"
    patternTransform="rotate(45)"
  >
    <path d="M1 0v7"/>
  </pattern>
  if camera.shrunk_by > 0.0 {
    <g class="folds" opacity={camera.shrunk_by}>
      for fold in camera.folds.filter(other => other.overlaps(camera.visible)) key fold.start {
        <Bar
          place={across(camera.frame, fold)}
          top={ruler_bottom}
          tall={shapes.band_top - ruler_bottom}
        />
      }
    </g>
  }
}

view ChosenLetter(letter: choice.Letter) {
  place = across(camera.frame, Span.at(letter.position))

  <g class="chosen-letter">
    <Bar
      class="beam"
      class.thin={place.width() < 3.0}
      place={place}
      top={ruler_bottom}
      tall={shapes.band_top - ruler_bottom}
    />
    <Bar class="ring" place={place} top={strand_top(letter.strand)} tall={strand_height} rx="4"/>
  </g>
}
