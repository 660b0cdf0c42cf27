// The measuring tape as it's drawn on the track, and the line below the track that reads it out.
import ../layout/measurement { Measurement }
import ../state/camera
import ../state/tape
import ./shapes { ruler_bottom }

const tape_y = ruler_bottom - 1.0
const label_width = 152.0

fn describe(measured: Measurement) -> Text {
  distance = measured.distance()
  "{distance.with_commas()} {if distance == 1 { "letter" } else { "letters" }} apart"
}

pub view Tape() {
  if tape.stage is :stretching(measured) | :laid(measured) {
    ends = [measured.from, measured.to].map(
      end => camera.frame.center_of(end).clamp(-90.0, camera.width + 90.0)
    )
    if ends.all(x => x < 0.0) or ends.all(x => x > camera.width) { return }
    left = ((ends[0] + ends[1] - label_width) / 2.0).clamp(0.0, camera.width - label_width)
    <g class="tape">
      <path d="M{ends[0]} {ruler_bottom}V{shapes.band_top}M{ends[1]} {ruler_bottom}V{shapes.band_top}"/>
      <line x1={ends[0]} x2={ends[1]} y1={tape_y} y2={tape_y}/>
      <rect x={left} y={tape_y - 10.0} width={label_width} height="20" rx="10"/>
      <text x={left + label_width / 2.0} y={tape_y + 4.0}>{describe(measured)}</text>
    </g>
  }
}

pub view TapeReading() {
  <p class="tape-reading" role="status">
    match tape.stage {
      :put_away => {}
      :waiting => "Click the track where the tape should start."
      :stretching(
        measured
      ) => "It starts at {measured.from.with_commas()}. Now click where it ends."
      :laid(measured) => {
        "{measured.from.with_commas()} and {measured.to.with_commas()} are {describe(measured)}."
      }
    }
  </p>
}
