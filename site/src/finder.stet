import widgets/combobox { Combobox }
import widgets/toasts
import ./genetics/invent { moth }
import ./genetics/search { Destination, search }
import ./layout/frame { Stretch }
import ./state/camera
import ./state/choice

const advice = "Try a gene, a position from 1 to 2,400,000, a coding position such as GLOW6 c.50, "
  + "or a change such as GLOW6 c.229C>T."

fn go_to(destination: Destination) {
  match destination {
    :gene(name) => camera.show_gene(moth.gene_named(name))
    :letter(position) => choice.visit(position)
    :change(position, request) => {
      choice.ask_at(position, request)
      camera.show_letter(position)
    }
    :range(span) => camera.fly_to(Stretch.of(span))
  }

  Window.focus("track")
}

pub view Finder() {
  var query = ""
  live nearby = moth.nearest_gene(camera.middle).name
  live matches = search(moth, @query, @nearby)

  // Enter closes the list, which would take the advice with it.
  fn repeat_advice() {
    if @matches.is_empty() and not @query.is_blank() { toasts.show("Nothing matches. {advice}") }
  }

  <div class="finder" on.keydown.enter={repeat_advice()}>
    <Combobox
      aria-label="Go to"
      placeholder="Go to MOON5, 1,845,100 or c.50"
      mode={:auto_highlight}
      text={@query}
      options={@matches}
      no_options={advice}
      on.input={@query = value}
      on.pick={
        go_to(value.destination)
        @query = ""
      }
    >
      view row(found) {
        <b>{found.title}</b> " " <span class="muted">{found.detail}</span>
      }
    </Combobox>
  </div>
}
