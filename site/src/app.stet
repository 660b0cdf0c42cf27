import ./overview { Overview }
import ./panels/editor { Editor }
import ./panels/examples { Examples }
import ./state/address
import ./state/choice
import ./toolbar { Toolbar }
import ./track/track { Track }

view Page() {
  <main>
    <header class="masthead">
      <hgroup>
        <h1>"Gene Track Browser"</h1><p>"Chromosome 7 of the lantern moth, an invented animal"</p>
      </hgroup>
    </header>
    <Overview/>
    <Toolbar/>
    <Track/>
    <div class="bench">
      if choice.letter is some(letter) { <Editor letter={letter}/> } else { <Examples/> }
    </div>
    <address.Keeper/>
  </main>
}
