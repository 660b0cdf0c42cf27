import icons { Icon }
import ./genetics/invent { moth }
import ./genetics/span { whole_chromosome }
import ./layout/frame { Stretch }
import ./state/camera
import ./state/choice
import ./state/tape

table Level  | label: Str {
  chromosome | "Chromosome"
  region     | "Region"
  gene       | "Gene"
  letters    | "Letters"
}

live level: Level = match camera.detail {
  :density => :chromosome
  :genes => if camera.is_far { :region } else { :gene }
  :triplets | :letters => :letters
}

fn go_to(wanted: Level) {
  camera.settle()
  chosen = choice.letter?.position
  here = if chosen is some(position) and camera.visible.has(position) {
    position
  } else {
    camera.middle
  }

  gene = moth.nearest_gene(here)
  match wanted {
    :chromosome => camera.fly_to(Stretch.of(whole_chromosome))
    :region => camera.fly_to(Stretch { from: F64(here - 40_000), to: F64(here + 40_000) })
    :gene => camera.show_gene(gene)
    :letters => {
      // The middle of the view is usually in a gap, where there's little to see.
      full = gene.versions[0]
      camera.show_letter(
        if chosen == here or full.exons.has(here) { here } else { full.to_chromosome(1) }
      )
    }
  }
}

pub view Toolbar() {
  <div class="toolbar">
    <div class="segmented" role="group" aria-label="Zoom level">
      for choice in Level.all {
        <button aria-pressed={choice == @level} on.click={go_to(choice)}>{choice.label}</button>
      }
    </div>
    <div class="zoom">
      <button
        class="icon ghost"
        aria-label="Zoom out"
        disabled={not camera.frame.can_zoom(0.5)}
        on.click={camera.zoom_by(0.5)}
      >
        <Icon name={icons.zoom_out}/>
      </button>
      <button
        class="icon ghost"
        aria-label="Zoom in"
        disabled={not camera.frame.can_zoom(2.0)}
        on.click={camera.zoom_by(2.0)}
      >
        <Icon name={icons.zoom_in}/>
      </button>
    </div>
    <p>
      <strong class="location">{camera.visible.label()}</strong>
      <span class="in-view muted">"{camera.visible.size().with_commas()} letters"</span>
    </p>
    <button aria-pressed={tape.is_out} on.click={tape.toggle()}>
      <Icon name={icons.ruler}/>"Measure"
    </button>
    <label>
      <input
        type="checkbox"
        role="switch"
        checked={camera.is_shrunk}
        on.change={camera.shrink_gaps(checked)}
      />
      "Shrink gaps"
    </label>
  </div>
}
