// The heights of the track's rows, and the outlines that several of them draw.
import ../genetics/bases { Strand }
import ../genetics/span { Span }
import ../layout/frame { Frame }
import ../state/camera
import ../state/choice

pub const ruler_bottom = 32.0
pub const strand_height = 22.0

// Inserted letters get a row below the strands, and their triplets get one in each lane.
live is_inserting = choice.change is some(:indel(indel)) and indel.is_insertion()
pub live raised_height = if @is_inserting { 26.0 } else { 0.0 }
pub live lanes_top = if @is_inserting { 134.0 } else { 94.0 }
pub live lane_height = 50.0 + @raised_height
pub live band_top = @lanes_top + 3.0 * @lane_height + 6.0
pub live track_height = @band_top + 86.0

pub fn strand_top(strand: Strand) -> F64 {
  if strand == :forward { 40.0 } else { 64.0 }
}

// Where a span is drawn. It's cut off just past the screen, since it may be millions of pixels
// wide.
pub data Across { left: F64, right: F64 }

pub fn across(frame: Frame, span: Span) -> Across {
  (low, high) = (-20.0, frame.width + 20.0)
  Across {
    left: frame.x_of(span.start).clamp(low, high),
    right: frame.x_of(span.end).clamp(low, high),
  }
}

// Even the smallest thing gets a pixel.
pub fn Across.width(self) -> F64 { max(@right - @left, 1.0) }

pub fn Across.middle(self) -> F64 { (@left + @right) / 2.0 }

pub fn Across.has(self, x: F64) -> Bool { @left <= x <= @right }

pub fn Across.fits(self, label: Str) -> Bool { @width() >= F64(label.char_count()) * 7.0 + 4.0 }

// The first of the labels that fits, or nothing.
pub fn Across.fitting(self, labels: [Text]) -> Text {
  labels.first_where(label => @fits(label)) else ""
}

pub fn Across.box(self, top: F64, height: F64) -> Text {
  "M{@left.to_fixed(1)} {top}h{@width().to_fixed(1)}v{height}H{@left.to_fixed(1)}z"
}

// A box with a point at the end that reading goes toward.
pub fn Across.arrow(self, strand: Strand, top: F64, height: F64) -> Text {
  right = max(@right, @left + 3.0)
  (tail, tip) = if strand == :forward { (@left, right) } else { (right, @left) }
  neck = tip - F64(strand.step) * min(right - @left, 9.0)
  "M{tail} {top}H{neck}L{tip} {top + height / 2.0}L{neck} {top + height}H{tail}z"
}

pub view Bar(place: Across, top: F64, tall: F64, ...rect) {
  <rect x={place.left} y={top} width={place.width()} height={tall} .../>
}

// The first choice that fits in the part of the place that's on the screen. A number that's cut off
// by the edge would read as another number.
pub view Label(place: Across, choices: [Text], ...text) {
  shown = Across { left: max(place.left, 0.0), right: min(place.right, camera.width) }
  words = choices.first_where(choice => shown.fits(choice)) else return

  <text x={shown.middle()} ...>{words}</text>
}

pub view Caption(top: F64, children: view()) {
  <text class="caption" x="12" y={top + 15.0}>children()</text>
}
