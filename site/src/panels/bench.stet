// The tabs under the track.
import widgets/tabs
import ../state/choice
import ./editor { Editor }
import ./examples { Examples }
import ./proteins { Proteins }

table Tab  | label: Str {
  change   | "Change a letter"
  proteins | "Proteins"
}

pub view Bench() {
  var tab = Tab.change
  live chosen = choice.letter?.position

  task offer_changes {
    restart on @chosen

    if @chosen is not none { @tab = :change }
  }

  <div class="bench">
    <tabs.Tabs
      id="bench"
      aria-label="Details"
      items={Tab.all}
      selected={@tab}
      on.select={@tab = value}
    >
      view label(item) { {item.label} }
    </tabs.Tabs>
    <tabs.Panel id="bench">
      match @tab {
        :change => if choice.letter is some(letter) {
          <Editor letter={letter}/>
        } else {
          <Examples/>
        }
        :proteins => <Proteins/>
      }
    </tabs.Panel>
  </div>
}
