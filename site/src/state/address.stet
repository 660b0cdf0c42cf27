// The page's address says what it shows, so that a reload or a shared link comes back to it.
import router
import ../genetics/bases { Base, Strand }
import ../genetics/span { Span, read_position }
import ../layout/frame { Stretch }
import ./camera
import ./choice { Letter }

live link = link_to(camera.visible, camera.is_shrunk, choice.letter)

fn link_to(shown: Span, is_shrunk: Bool, letter: Letter?) -> Href {
  range = "{shown.start}-{shown.last()}"
  gaps = if is_shrunk { "shrunk" } else { "open" }
  Letter { position, strand, base } = letter else return "?view={range}&gaps={gaps}"
  "?view={range}&gaps={gaps}&letter={position}&strand={strand.name}&to={base.name}"
}

// Any part that makes no sense is left out.
fn restore() {
  shown = Span.read(router.query("view") else "")
  if shown is some(span) { camera.jump_to(Stretch.of(span)) }
  camera.shrink_gaps(router.query("gaps") == "shrunk")
  position = read_position(router.query("letter") else "") else return
  choice.choose(position, strand: Strand.from_name(router.query("strand") else ""))
  if Base.from_name(router.query("to") else "") is some(base) { choice.change_to(base) }
  if shown is none {
    camera.show_letter(position)
    camera.settle()
  }
}

// This draws nothing, and keeps the address up to date for as long as it's on the page.
pub view Keeper() {
  task open { restore() }

  task save {
    restart on @link

    await sleep(200ms)
    router.replace(@link)
  }
}
