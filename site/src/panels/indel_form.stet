// The fields that delete or insert letters at the chosen one, and a line that says what was done.
import ../genetics/bases { Strand, spell }
import ../genetics/indel { Indel }
import ../genetics/request { Refusal, read_insertion }
import ../genetics/span { Position }
import ../state/camera
import ../state/choice { Letter }

pub view IndelForm(letter: Letter) {
  live request = letter.asked?.request
  var count: Text = if @request is some(:delete(asked)) { "{asked}" } else { "1" }
  var letters: Text = if @request is some(:insert(asked)) { spell(asked) } else { "" }
  var refusal: Refusal? = none

  task forget_refusal {
    restart on letter

    @refusal = none
  }

  // A change that's made by its name doesn't come through these fields.
  task follow_request {
    restart on @request

    match @request {
      some(:delete(asked)) => @count = "{asked}"
      some(:insert(asked)) => @letters = spell(asked)
      else => {}
    }
  }

  fn delete() {
    @refusal = none
    choice.ask_for(letter.deletion(@count)) catch refused { @refusal = refused }
  }

  fn insert() {
    @refusal = none
    choice.ask_for(read_insertion(@letters)) catch refused { @refusal = refused }
  }

  <form on.submit={delete()}>
    <label>
      <span>"Or delete this many, starting here"</span>
      <input inputmode="numeric" value={edit @count}/>
    </label>
    <button>"Delete"</button>
  </form>
  <form on.submit={insert()}>
    <label>
      <span>"Or insert these letters after it"</span>
      <input
        class="spelled"
        placeholder="such as GCA"
        autocapitalize="characters"
        autocomplete="off"
        spellcheck="false"
        value={edit @letters}
      />
    </label>
    <button>"Insert"</button>
  </form>
  if @refusal is some(refusal) {
    <p class="refusal danger" role="alert">{refusal.reason}</p>
  }
  if choice.change is some(:indel(indel)) {
    <p class="made" class.moved={choice.is_moved} role="status">
      deed = describe(indel, letter.strand)
      if choice.is_moved {
        "The letters repeat here, so this is shown as {deed}, which spells the same chromosome. "
      } else {
        "You're {deed}. "
      }
      <button class="link" on.click={camera.show_letter(indel.nearest_letter())}>"Show it"</button>
    </p>
  }
}

// This goes along the chosen strand, so that asking for it there would make the same change.
fn describe(indel: Indel, strand: Strand) -> Text {
  first = if strand == :forward { indel.start } else { indel.end - 1 }
  if indel.is_insertion() {
    letters = spell(strand.read_all(indel.letters))
    previous = Position.of(first - strand.step)
      else return "inserting {letters} before {first.with_commas()}"
    return "inserting {letters} after {previous.with_commas()}"
  }

  last = first + strand.step * (indel.size() - 1)
  match indel.size() {
    1 => "deleting {first.with_commas()}"
    2 => "deleting {first.with_commas()} and {last.with_commas()}"
    else => "deleting {first.with_commas()} to {last.with_commas()}"
  }
}
