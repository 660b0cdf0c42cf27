// The measuring tape. While it's out, each tap on the track puts down one of its ends.
import ../genetics/span { Position }
import ../layout/measurement { Measurement }
import ./camera

const snap_pixels = 6.0

pub type Stage = put_away | waiting | stretching(Measurement) | laid(Measurement)

pub var stage = Stage.put_away

pub live is_out = @stage != :put_away

pub fn toggle() {
  @stage = if @is_out { :put_away } else { :waiting }
}

pub fn put_end_at(x: F64) {
  position = letter_near(x)
  @stage = match @stage {
    :stretching(tape) => :laid(Measurement { from: tape.from, to: position })
    else => :stretching(Measurement { from: position, to: position })
  }
}

pub fn stretch_to(x: F64) {
  if edit @stage is :stretching(tape) { tape.to = letter_near(x) }
}

// Where letters are too small to point at, the tape catches on the first or last letter of an exon.
fn letter_near(x: F64) -> Position {
  frame = camera.frame
  if camera.detail != :genes { return frame.position_at(x) }
  ends = camera.genes
    .flat_map(gene => gene.exon_spans())
    .flat_map(exon => [Int(exon.start), exon.last()])
  match ends.min_by(end => (frame.center_of(end) - x).abs()) {
    some(end) if (frame.center_of(end) - x).abs() <= snap_pixels => end
    else => frame.position_at(x)
  }
}
