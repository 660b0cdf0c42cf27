// Which part of the chromosome is in view, and whether its gaps are shrunk.
import ../genetics/invent { moth }
import ../genetics/span { Span }
import ../layout/frame { Frame, Stretch }
import ../layout/shrink { find_folds, shrink }

pub const folds = find_folds(moth.genes.flat_map(gene => gene.exon_spans()))

// How much the track shows, from far to near.
pub type Detail = density | genes | triplets | letters

var stretch = Stretch { from: 297_000.0, to: 301_500.0 }
var shrunk_by = 0.0
var window_width = Window.size().0

live axis = Frozen.of(shrink(folds, @shrunk_by))
pub live width = F64(max(@window_width, 240))
pub live frame = Frame(@axis, @stretch, @width)
pub live visible = @frame.visible()
pub live detail = detail_for(@visible, @frame.letter_pixels())

fn detail_for(shown: Span, letter_pixels: F64) -> Detail {
  if letter_pixels >= 10.0 { return :letters }
  if letter_pixels >= 4.0 { return :triplets }
  if shown.size() <= 250_000 { :genes } else { :density }
}

task follow_window {
  loop {
    await Window.wait_for(["resize"])
    @window_width = Window.size().0
  }
}

pub fn jump_to(target: Frame) { @stretch = target.stretch() }
