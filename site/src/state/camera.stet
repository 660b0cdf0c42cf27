// Which part of the chromosome is in view, and whether its gaps are shrunk.
import ../genetics/chromosome { Gene }
import ../genetics/invent { moth }
import ../genetics/span { Position }
import ../layout/flight { partway }
import ../layout/frame { Frame, Stretch }
import ../layout/shrink { find_folds, shrink }
import ./timer { Timer }

pub const folds = find_folds(moth.genes.flat_map(gene => gene.exon_spans()))

const first_view = Stretch.around(moth.gene_named("GLOW6").extent())

pub var stretch = first_view
var flight_target = first_view
pub var is_shrunk = false
pub var shrunk_by = 0.0  // This slides between 0 and 1 after the switch is flipped.
var window_width = Window.size().0

// This is only here to wake `save_quickly` in address.stet whenever a flight begins.
pub var flights_begun = 0

live settled_shrunk_by = if @is_shrunk { 1.0 } else { 0.0 }
live settled_axis = Frozen.of(shrink(folds, @settled_shrunk_by))
pub live axis = Frozen.of(shrink(folds, @shrunk_by))
pub live width = F64(max(@window_width, 240))
pub live frame = Frame(@axis, @stretch, @width)
pub live visible = @frame.visible()
pub live middle = @frame.position_at(@width / 2.0)
pub live detail = @frame.detail()

// What will be in view once any flight or shrinking is over.
pub live destination =
  Frame(@settled_axis, if fly_to.running { @flight_target } else { @stretch }, @width).visible()

pub live letters: List<Position> = if @detail is :triplets | :letters {
  @frame.full_letters()
} else {
  []
}

// That's more than any one gene.
pub live is_far = @letters.is_empty() and @visible.size() > 25_000
pub live genes = moth.genes.filter(gene => gene.extent().overlaps(@visible))
pub live main_gene = @genes.min_by(gene => gene.distance_to(@middle))

task follow_window {
  loop {
    await Window.wait_for(["resize"])
    @window_width = Window.size().0
  }
}

// A scroll bar makes a picture a little narrower than the window, which its units go by.
pub fn units_per_pixel(event: PointerEvent) -> F64 { @width / max(event.width, 1.0) }

pub fn jump_to(target: Stretch) {
  fly_to.stop()
  @stretch = target
}

pub fn move(x: F64, dx: F64, scale: F64) { jump_to(@frame.moved(x, dx, scale).stretch()) }

pub fn center_on(position: Position) {
  jump_to(@frame.around(position, @frame.letter_pixels()).stretch())
}

pub action fly_to(target: Stretch, milliseconds: F64 = 800.0) {
  restart if running

  Window.scroll_into_view("track")  // The flight may have been asked for from far down the page.
  @flight_target = target
  @flights_begun += 1
  start = copy @stretch
  timer = await Timer.start(milliseconds)
  while await timer.next() is some(progress) {
    @stretch =
      partway(Frame(@axis, start, @width), Frame(@axis, target, @width), progress).stretch()
  }

  @stretch = target
}

// Skips to the end of any flight or shrinking. A command that goes by what's in view does this
// first, or it would act on whatever is flying past.
pub fn settle() {
  if fly_to.running { jump_to(@flight_target) }
  shrink_gaps.stop()
  @shrunk_by = @settled_shrunk_by
}

pub fn zoom_by(scale: F64) {
  settle()
  fly_to(@frame.zoomed(scale).stretch(), milliseconds: 250.0)
}

pub fn show_gene(gene: Gene) { fly_to(Stretch.around(gene.extent())) }

// A letter in a shrunk gap can't be seen at any zoom, so going to one opens the gaps again.
pub fn show_letter(position: Position, letter_pixels: F64 = 22.0) {
  if folds.any(fold => fold.has(position)) { shrink_gaps(false) }
  fly_to(Frame(@settled_axis, @stretch, @width).around(position, letter_pixels).stretch())
}

pub action shrink_gaps(is_on: Bool) {
  restart if running

  @is_shrunk = is_on
  (from, to) = (copy @shrunk_by, if is_on { 1.0 } else { 0.0 })
  if from == to { return }
  timer = await Timer.start(600.0)
  while await timer.next() is some(progress) { @shrunk_by = from + (to - from) * progress }

  @shrunk_by = to
}
