// The tabs under the track.
import widgets/tabs
import ../state/choice
import ./code_table { CodeTable }
import ./editor { Editor }
import ./examples { Examples }
import ./gene_table { GeneTable }
import ./proteins { Proteins }

table Tab  | label: Str {
  change   | "Change a letter"
  proteins | "Proteins"
  genes    | "Genes"
  code     | "Genetic code"
}

pub view Bench() {
  var tab = Tab.change
  live chosen = choice.letter?.position

  task offer_changes {
    restart on @chosen

    if @chosen is not none { @tab = :change }
  }

  <div class="bench">
    <tabs.Tabs
      id="bench"
      aria-label="Details"
      items={Tab.all}
      selected={@tab}
      on.select={@tab = value}
    >
      view label(item) { {item.label} }
    </tabs.Tabs>
    <tabs.Panel id="bench">
      match @tab {
        :change => if choice.letter is some(letter) {
          <Editor letter={letter}/>
        } else {
          <Examples/>
        }
        :proteins => <Proteins/>
        :genes => <GeneTable/>
        :code => <CodeTable/>
      }
    </tabs.Panel>
  </div>
}
