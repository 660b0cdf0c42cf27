// The chosen letter with buttons to change it, and beside it a card for each version of its gene.
import icons { Icon }
import ../genetics/bases { Base, partner }
import ../genetics/invent { moth }
import ../state/camera
import ../state/choice { Letter }
import ./indel_form { IndelForm }
import ./outcome { Outcome }

pub view Editor(letter: Letter) {
  <div class="editor">
    <Picker letter={letter}/>
    <div class="indel-form"><IndelForm letter={letter}/></div>
    <div class="outcomes" aria-live="polite">
      if choice.gene is some(gene) {
        for version in gene.versions key version.name {
          <Outcome gene={gene} version={version} chosen={letter.position}/>
        }
      } else {
        <p class="empty">
          "This letter is between genes, so changing it leaves every protein unchanged."
        </p>
      }
    </div>
  </div>
}

view Picker(letter: Letter) {
  original = moth.dna.letter(letter.strand, letter.position)
  now = choice.base_at(letter.strand, letter.position)

  <section class="picker">
    <header>
      <h2>
        "Letter "
        <button
          class="link"
          data-tip="Show it on the track"
          on.click={camera.show_letter(letter.position)}
        >
          {letter.position.with_commas()}
        </button>
      </h2>
      <button
        class="icon ghost small"
        aria-label="Put the letter back and close"
        on.click={choice.clear()}
      >
        <Icon name={icons.x}/>
      </button>
    </header>
    <p>"The {letter.strand.name} strand has " <b>{original.letter}</b> ". Change it to:"</p>
    <div class="bases" role="group" aria-label="New letter">
      for base in Base.all {
        <button
          class="base-{base.name}"
          aria-label={
            if base == original { "Keep {base.letter}" } else { "Change to {base.letter}" }
          }
          aria-pressed={choice.stands_as(base)}
          on.click={choice.ask_for(:swap(base))}
        >
          {base.letter}
          if base == original { <small>"original"</small> }
        </button>
      }
    </div>
    if moth.gene_at(letter.position) is some(gene) {
      <p class="reading muted">
        if gene.strand() == letter.strand {
          "{gene.name} is read along this strand, {gene.strand().way}."
        } else if now == original {
          "{gene.name} is read along the other strand, which has {partner(original).letter}."
        } else {
          "{gene.name} is read along the other strand, where "
          "{partner(original).letter} becomes {partner(now).letter}."
        }
      </p>
    }
  </section>
}
