// The measuring tape. While it's out, each tap on the track puts down one of its ends.
import ../genetics/invent { moth }
import ../genetics/span { Position }
import ../layout/magnet { Magnet }
import ../layout/measurement { Measurement }
import ./camera

const exon_ends = Magnet(moth.genes.flat_map(gene => gene.exon_spans()))

pub type Stage = put_away | waiting | stretching(Measurement) | laid(Measurement)

pub var stage = Stage.put_away

pub live is_out = @stage != :put_away

pub fn toggle() {
  @stage = if @is_out { :put_away } else { :waiting }
}

pub fn put_end_at(x: F64) {
  position = letter_near(x)
  @stage = match @stage {
    :stretching(tape) => :laid(Measurement { from: tape.from, to: position })
    else => :stretching(Measurement { from: position, to: position })
  }
}

pub fn stretch_to(x: F64) {
  if edit @stage is :stretching(tape) { tape.to = letter_near(x) }
}

fn letter_near(x: F64) -> Position {
  exon_ends.letter_near(camera.axis, camera.stretch, camera.width, x)
}
