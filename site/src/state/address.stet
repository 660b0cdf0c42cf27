// The page's address says what it shows, so that a reload or a shared link comes back to it.
import router
import ../genetics/span { Span }
import ../layout/frame { Stretch }
import ./camera

live link: Href = "?view={camera.visible.start}-{camera.visible.last()}&gaps={if camera.is_shrunk { "shrunk" } else { "open" }}"

// Any part that makes no sense is left out.
fn restore() {
  if Span.read(router.query("view") else "") is some(span) { camera.jump_to(Stretch.of(span)) }
  camera.shrink_gaps(router.query("gaps") == "shrunk")
}

// This draws nothing, and keeps the address up to date for as long as it's on the page.
pub view Keeper() {
  task open { restore() }

  task save {
    restart on @link

    await sleep(200ms)
    router.replace(@link)
  }
}
