import icons { Icon }
import widgets/dialog
import widgets/shortcuts
import ./track/keys

pub view Help() {
  var is_open = false

  <button class="ghost" on.click={@is_open = true}><Icon name={icons.book_open}/>"Guide"</button>
  if @is_open {
    <dialog.Sheet side={:right} class="guide" aria-label="Guide" on.close={@is_open = false}>
      <header class="row">
        <h2>"Reading the track"</h2>
        <button class="end" on.click={@is_open = false}>"Close"</button>
      </header>
      <Glossary/>
      <h2>"Keys, while the track has the focus"</h2>
      <shortcuts.Sheet commands={keys.commands}/>
    </dialog.Sheet>
  }
}

view Glossary() {
  <p>
    <b>"Two strands. "</b>
    "Green genes are read left to right along the upper, forward strand. "
    "Violet genes are read right to left along the lower, reverse one."
  </p>
  <p>
    <b>"Exons and gaps. "</b>
    "Boxes are exons, and their tall parts code for the protein. The lines between them are gaps, "
    "or introns, each marked with its true length. Hatching shows where a gap is shrunk."
  </p>
  <p>
    <b>"Versions. "</b>
    "Each row is one way of joining a gene's exons. Leaving one out can put the triplets after it "
    "out of step, so that the same letters spell other amino acids."
  </p>
  <p>
    <b>"Triplets. "</b>
    "Coding positions count from the A of the starting ATG, which is c.1. "
    "A yellow triplet is split between two exons, and is read as one."
  </p>
  <p>
    <b>"Frameshift. "</b>
    "Triplets are counted off from the start, with nothing between them. So deleting or inserting "
    "a number of letters that isn't a multiple of three puts all the later ones out of step. They "
    "spell other amino acids, and usually soon meet a stop."
  </p>
  <p>
    <b>"In frame. "</b>
    "Deleting three letters, or any multiple of three, keeps the later triplets in step. The "
    "protein loses a few amino acids, but usually goes on to its own stop, so it's altered though "
    "it's shorter. Inserting a multiple of three adds a few in the same way."
  </p>
  <p>
    <b>"Seeing a change. "</b>
    "Deleted letters are struck out. Inserted ones hang below the strands, and have no positions. "
    "New amino acids are blue, a new stop is red, and triplets that are no longer read are faded."
  </p>
  <p>
    <b>"Repeats. "</b>
    "Deleting either G of GG spells the same chromosome. Of such changes, you're shown the last, "
    "as the gene is read, that breaks no splice signal, start or stop. If there's none, you're "
    "shown the last that breaks no splice signal in any version, or else the last of all."
  </p>
  <p>
    <b>"Names. "</b>
    "A change is named by a version's coding positions, with its letters as the gene reads them. "
    "So c.229C>T swaps the usual C at c.229 for a T, c.229del deletes that letter, c.229_231del "
    "deletes three from there, and c.228_229insGCA inserts GCA after c.228. Each card names the "
    "change that's drawn, if one of these forms fits. To make a change, search for its name, as in "
    "GLOW6.1 c.229C>T or GLOW6.1:c.229del."
  </p>
  <p>
    <b>"Cut short or altered. "</b>
    "A protein is cut short if reading meets a stop earlier in the message than the usual stop, "
    "however long the protein is, unless it still begins with the whole usual protein. "
    "No protein at all is cut short too. Any other difference makes it altered."
  </p>
  <p>
    <b>"What's simplified. "</b>
    "A gap whose GT or AG is broken always stays in, and a version that loses its ATG makes "
    "nothing. A change never makes a new start or a new cut. "
    "A real cell might skip an exon, start elsewhere or destroy the faulty message."
  </p>
}
