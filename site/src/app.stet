import widgets/toasts
import widgets/tooltips
import ./finder { Finder }
import ./help { Help }
import ./overview { Overview }
import ./panels/bench { Bench }
import ./state/address
import ./toolbar { Toolbar }
import ./track/track { Track }

view Page() {
  <main>
    <header class="masthead">
      <hgroup>
        <h1>"Gene Track Browser"</h1>
        <p>"Chromosome 7 of the lantern moth, an invented animal"</p>
      </hgroup>
      <Finder/>
      <Help/>
    </header>
    <Overview/>
    <Toolbar/>
    <Track/>
    <Bench/>
    <address.Keeper/>
    <toasts.ToastList/>
    <tooltips.Tooltips/>
  </main>
}
