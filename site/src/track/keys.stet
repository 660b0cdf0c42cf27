// The keys that work while the track has the focus.
import widgets/shortcuts { Command }
import ../genetics/bases { Base }
import ../genetics/chromosome { Gene }
import ../genetics/invent { moth }
import ../genetics/span { Position }
import ../state/camera
import ../state/choice
import ../state/tape

pub type Order =
  | left
  | right
  | zoom_in
  | zoom_out
  | previous
  | next
  | choose
  | change(Base)
  | shrink
  | measure
  | clear

pub const commands: List<Command<Order>> = [
  Command { id: :left, keys: "left", label: "Move left, or choose the letter to the left" },
  Command { id: :right, keys: "right", label: "Move right, or choose the letter to the right" },
  Command { id: :zoom_in, keys: "up", label: "Zoom in" },
  Command { id: :zoom_out, keys: "down", label: "Zoom out" },
  Command { id: :previous, keys: "p", label: "Previous gene" },
  Command { id: :next, keys: "n", label: "Next gene" },
  Command { id: :choose, keys: "enter", label: "Choose the middle letter, or put the tape there" },
  Command { id: :change(:a), keys: "a", label: "Change the letter to A" },
  Command { id: :change(:c), keys: "c", label: "Change the letter to C" },
  Command { id: :change(:g), keys: "g", label: "Change the letter to G" },
  Command { id: :change(:t), keys: "t", label: "Change the letter to T" },
  Command { id: :shrink, keys: "s", label: "Shrink or open the gaps" },
  Command { id: :measure, keys: "m", label: "Measure" },
  Command { id: :clear, keys: "escape", label: "Put the tape away, or the letter back" },
]

var listener = shortcuts.Listener()

pub fn press(event: KeyEvent) {
  order = @listener.press(event, commands) else return
  camera.settle()
  match order {
    :left => step(-1)
    :right => step(1)
    :zoom_in => camera.zoom_by(2.0)
    :zoom_out => camera.zoom_by(0.5)
    :previous => show(moth.genes.last_where(gene => gene.extent().end <= camera.middle))
    :next => show(moth.genes.first_where(gene => gene.extent().start > camera.middle))
    :choose if tape.is_out => tape.put_end_at(camera.width / 2.0)
    :choose => choice.visit(camera.middle)
    :change(base) => choice.ask_for(:swap(base))
    :shrink => camera.shrink_gaps(not camera.is_shrunk)
    :measure => tape.toggle()
    :clear => if tape.is_out { tape.toggle() } else { choice.clear() }
  }
}

fn show(neighbor: Gene?) { camera.show_gene(neighbor else return) }

// Goes to the next letter if the chosen one can be seen, and otherwise a tenth of the way across.
fn step(direction: Int) {
  if choice.letter is some(letter) and camera.letters.has(letter.position) and not tape.is_out {
    position = Position.of(letter.position + direction) else return
    choice.choose(position, strand: letter.strand)
    if camera.frame.is_shrunk(position) {
      camera.show_letter(position, letter_pixels: camera.frame.letter_pixels())
    } else {
      camera.center_on(position)
    }
  } else {
    camera.move(0.0, -F64(direction) * camera.width / 10.0, 1.0)
  }
}
