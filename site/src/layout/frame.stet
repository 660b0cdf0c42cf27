// A frame is the part of an axis that's on the screen. It converts between positions and pixels.
import ../genetics/span { Edge, Position, Span, chromosome_length, whole_chromosome }
import ./axis { Axis, finds_the_letter, full_width, keeps_order }

const widest_letter_pixels = 36.0

// How much the track shows, from far to near.
pub type Detail = density | genes | triplets | letters

// What's in view, as true positions that may fall partway through a letter. It means the same on
// every axis, so the same letters stay in view when the gaps shrink.
pub data Stretch { from: F64, to: F64 }

pub fn Stretch.of(span: Span) -> Stretch { Stretch { from: F64(span.start), to: F64(span.end) } }

// The span with a little room on each side.
pub fn Stretch.around(span: Span) -> Stretch {
  margin = F64(span.size() / 16)
  Stretch { from: F64(span.start) - margin, to: F64(span.end) + margin }
}

// `left` and `size` are in the axis's units, and `width` is in pixels.
pub type Frame { axis: Frozen<Axis>, left: F64, pub readonly size: F64, pub readonly width: F64 }

pub fn Frame.new(axis: Frozen<Axis>, stretch: Stretch, width: F64) -> Frame {
  (left, right) = (exact_place(axis, stretch.from), exact_place(axis, stretch.to))
  Frame { axis, left, size: right - left, width }.centered((left + right) / 2.0, right - left)
}

// The nearest frame to this middle and size that stays on the chromosome.
pub fn Frame.centered(self, middle: F64, wanted_size: F64) -> Frame {
  size = @allowed_size(wanted_size)
  Frame { ..self, size, left: (middle - size / 2.0).clamp(0.0, @axis_size() - size) }
}

fn Frame.axis_size(self) -> F64 { F64(@axis.place_of(whole_chromosome.end)) }

fn Frame.allowed_size(self, size: F64) -> F64 {
  min(max(size, @size_for(widest_letter_pixels)), @axis_size())
}

fn Frame.size_for(self, letter_pixels: F64) -> F64 { @width / letter_pixels * F64(full_width) }

pub fn Frame.middle(self) -> F64 { @left + @size / 2.0 }

// What was at `x - dx` moves to `x`, and everything grows about that point by `scale`.
pub fn Frame.moved(self, x: F64, dx: F64, scale: F64) -> Frame {
  size = @allowed_size(@size / scale)
  @centered(@place_at(x - dx) + (0.5 - x / @width) * size, size)
}

pub fn Frame.zoomed(self, scale: F64) -> Frame { @moved(@width / 2.0, 0.0, scale) }

pub fn Frame.can_zoom(self, scale: F64) -> Bool {
  (@zoomed(scale).size / @size - 1.0).abs() > 0.001
}

// A frame with this letter in its middle, and this many pixels to a letter.
pub fn Frame.around(self, position: Position, letter_pixels: F64) -> Frame {
  @centered(exact_place(@axis, F64(position) + 0.5), @size_for(letter_pixels))
}

pub fn Frame.stretch(self) -> Stretch {
  Stretch { from: exact_position(@axis, @left), to: exact_position(@axis, @left + @size) }
}

// The letters of which any part shows. The halves keep a rounding error from adding one.
pub fn Frame.visible(self) -> Span {
  Span { start: letter_at(@axis, @left + 0.5), end: letter_at(@axis, @left + @size - 0.5) + 1 }
}

// The width of a letter that isn't shrunk.
pub fn Frame.letter_pixels(self) -> F64 { @width / @size * F64(full_width) }

pub fn Frame.detail(self) -> Detail {
  if @letter_pixels() >= 10.0 { return :letters }
  if @letter_pixels() >= 4.0 { return :triplets }
  if @visible().size() <= 250_000 { :genes } else { :density }
}

pub fn Frame.x_of(self, edge: Edge) -> F64 { (F64(@axis.place_of(edge)) - @left) / @size * @width }

pub fn Frame.center_of(self, position: Position) -> F64 {
  (@x_of(position) + @x_of(position + 1)) / 2.0
}

// From the middle of one letter to the middle of another. It divides last, so that a distance of a
// whole number of pixels comes out exactly.
pub fn Frame.pixels_between(self, a: Position, b: Position) -> F64 {
  twice = @axis.place_of(a) + @axis.place_of(a + 1) - @axis.place_of(b) - @axis.place_of(b + 1)
  F64(twice.abs()) * @width / (2.0 * @size)
}

pub fn Frame.position_at(self, x: F64) -> Position { letter_at(@axis, @place_at(x)) }

pub fn Frame.is_shrunk(self, position: Position) -> Bool {
  @axis.place_of(position + 1) - @axis.place_of(position) < full_width
}

// The letters in view that have their full width. It's meant for when there are few of them.
pub fn Frame.full_letters(self) -> List<Position> {
  var found = List<Position>(), place = @left - @left % F64(full_width)
  while place < @left + @size + F64(full_width) {
    position = letter_at(@axis, place)
    if not @is_shrunk(position) and found.last() != position { found.push(position) }
    place += F64(full_width)
  }

  visible = @visible()
  found.filter(position => visible.has(position))
}

fn Frame.place_at(self, x: F64) -> F64 { @left + x / @width * @size }

fn letter_at(axis: Axis, place: F64) -> Position {
  axis.position_at(place.floor().to_int_clamped(0, axis.place_of(whole_chromosome.end) - 1))
}

// A position beyond the chromosome is placed at its end, since no axis has room for what's there.
fn exact_place(axis: Axis, position: F64) -> F64 {
  letter = position.floor().to_int_clamped(1, chromosome_length)
  (left, right) = (F64(axis.place_of(letter)), F64(axis.place_of(letter + 1)))
  left + (position - F64(letter)).clamp(0.0, 1.0) * (right - left)
}

fn exact_position(axis: Axis, place: F64) -> F64 {
  letter = letter_at(axis, place)
  (left, right) = (F64(axis.place_of(letter)), F64(axis.place_of(letter + 1)))
  F64(letter) + (place - left) / (right - left)
}

// Whether `x` is on the screen where a letter is drawn. Rounding may go either way at the letter's
// very edges, so this leaves out a hundredth of the axis's smallest step.
pub spec fn Frame.is_on(self, x: F64, letter: Position) -> Bool {
  hair = 0.01 / @size * @width
  0.0 <= x <= @width and @x_of(letter) + hair <= x <= @x_of(letter + 1) - hair
}

// The proofs about rounding cover these views and windows, which are far more than the page needs.
pub spec fn is_ordinary(stretch: Stretch, width: F64) -> Bool {
  stretch.from.abs() <= 1e8 and stretch.to.abs() <= 1e8 and 100.0 <= width <= 50_000.0
}

// A click on the pixels where a letter is drawn gives its true position, on any axis.
pub proof fn finds_the_clicked_letter(
  axis: Frozen<Axis>,
  stretch: Stretch,
  width: F64,
  x: F64,
  letter: Position,
) {
  require is_ordinary(stretch, width) and Frame(axis, stretch, width).is_on(x, letter)
  claim Frame(axis, stretch, width).position_at(x) == letter

  frame = Frame(axis, stretch, width)
  stays_in_bounds(axis, stretch, width)
  rounds_little(frame.left, frame.size, width, F64(axis.place_of(letter)), x)
  rounds_little(frame.left, frame.size, width, F64(axis.place_of(letter + 1)), x)
  finds_by_place(axis, letter, frame.place_at(x))
}

proof fn finds_by_place(axis: Axis, letter: Position, place: F64) {
  require F64(axis.place_of(letter)) <= place < F64(axis.place_of(letter + 1))
  claim letter_at(axis, place) == letter

  keeps_order(axis, letter + 1, whole_chromosome.end)
  whole = place.floor().to_int_clamped(0, axis.place_of(whole_chromosome.end) - 1)
  prove axis.place_of(letter) <= whole
  prove whole < axis.place_of(letter + 1)
  finds_the_letter(axis, letter, whole)
}

proof fn stays_in_bounds(axis: Frozen<Axis>, stretch: Stretch, width: F64) {
  require is_ordinary(stretch, width)

  spec frame = Frame(axis, stretch, width)
  claim 0.0 <= frame.left <= 2.5e9 and 1000.0 <= frame.size <= 2.5e9

  keeps_order(axis, 1, whole_chromosome.end)
  prove exact_place(axis, stretch.from).abs() <= 1e20
  prove exact_place(axis, stretch.to).abs() <= 1e20
  prove 2e6 <= frame.axis_size() <= 2.41e9
  prove 1000.0 <= frame.size_for(widest_letter_pixels) <= 2e6
  prove 1000.0 <= frame.size <= frame.axis_size()
  prove 0.0 <= frame.axis_size() - frame.size <= 2.5e9
  prove (
    (exact_place(axis, stretch.from) + exact_place(axis, stretch.to)) / 2.0 - frame.size / 2.0
  ).abs() <= 1e21
  prove 0.0 <= frame.left
}

// Going from a place to a pixel and back is out by less than a hair.
proof fn rounds_little(left: F64, size: F64, width: F64, place: F64, x: F64) {
  require 0.0 <= left <= 2.5e9 and 1000.0 <= size <= 2.5e9 and 0.0 <= place <= 2.5e9
  require 100.0 <= width <= 50_000.0 and 0.0 <= x <= width

  spec edge = (place - left) / size * width
  spec hair = 0.01 / size * width
  claim if edge + hair <= x { left + x / width * size >= place }
  claim if x <= edge - hair { left + x / width * size < place }
}
