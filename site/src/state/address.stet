// The page's address says what it shows, so that a reload or a shared link comes back to it.
import browser
import router
import ../genetics/bases { Base, Strand, spell }
import ../genetics/request { read_insertion }
import ../genetics/span { Span, read_position }
import ../layout/frame { Stretch }
import ./camera
import ./choice { Asked, Letter }

// A browser ignores a page that changes its address too often, as a key that's held down would. So
// each quick save owes this much time, which is paid off as the clock runs.
const owed_for_a_save = 60ms

// A save waits only for what's owed beyond this, so a short burst doesn't wait at all.
const most_owed = 1s

// The view is at rest once it hasn't moved for this long.
const rest_time = 200ms

live link = link_to(camera.destination, camera.is_shrunk, choice.letter)

fn link_to(shown: Span, is_shrunk: Bool, letter: Letter?) -> Href {
  range = "{shown.start}-{shown.last()}"
  gaps = if is_shrunk { "shrunk" } else { "open" }
  Letter { position, strand, asked } = letter else return "?view={range}&gaps={gaps}"
  match asked {
    some(Asked { request: :delete(count), strand: along }) =>
      "?view={range}&gaps={gaps}&letter={position}&strand={along.name}&del={count}"
    some(Asked { request: :insert(bases), strand: along }) => {
      letters = spell(bases).lower_ascii()
      "?view={range}&gaps={gaps}&letter={position}&strand={along.name}&ins={letters}"
    }
    else => {
      // This is the letter as it stands on the chosen strand, whether or not it's been swapped.
      base = choice.base_at(strand, position)
      "?view={range}&gaps={gaps}&letter={position}&strand={strand.name}&to={base.name}"
    }
  }
}

// Any part that makes no sense is left out.
fn restore() {
  shown = Span.read(router.query("view") else "")
  if shown is some(span) { camera.jump_to(Stretch.of(span)) }
  camera.shrink_gaps(router.query("gaps") == "shrunk")
  position = read_position(router.query("letter") else "") else return
  choice.choose(position, strand: Strand.from_name(router.query("strand") else ""))
  restore_change() catch _ {}  // A change that's refused leaves the letter chosen.
  if shown is none {
    camera.show_letter(position)
    camera.settle()
  }
}

fn restore_change() {
  chosen = choice.letter else return
  match (router.query("to"), router.query("del"), router.query("ins")) {
    (some(name), none, none) => choice.ask_for(:swap(Base.from_name(name) else return))
    (none, some(count), none) => choice.ask_for(chosen.deletion(count))
    (none, none, some(letters)) => choice.ask_for(read_insertion(letters))
    else => {}
  }
}

// After a burst of changes, `router.replace` would hold the next back for over half a second. So
// this goes straight to the browser, and returns false if that refuses.
fn save() -> Bool {
  window.history.replace_state(window.history.state, "", "{@link}") catch _ { return false }
  true
}

// This draws nothing, and keeps the address up to date for as long as it's on the page.
pub view Keeper() {
  var paid_off_at = Clock.monotonic()

  // This comes first, so that the address is read before it's overwritten.
  task open { restore() }

  // The address has the chosen letter, its change and a flight's end within a tenth of a second,
  // even while the view is moving.
  task save_quickly {
    restart on choice.letter, camera.flights_begun

    owed = @paid_off_at - Clock.monotonic()
    if owed > most_owed { await sleep(owed - most_owed) }
    _ = save()  // If it's refused, `save_at_rest` tries again.
    @paid_off_at = max(@paid_off_at, Clock.monotonic()) + owed_for_a_save
  }

  // The address has everything else, such as a drag, a pinch or the switch, once the view is at
  // rest. This goes on trying until the browser takes it.
  task save_at_rest {
    restart on @link

    loop {
      await sleep(rest_time)
      if save() { return }
    }
  }
}
