// The letter that's chosen, and the change that's made there. There's only one change at a time.
import ../genetics/bases { Base, Strand }
import ../genetics/change { Change }
import ../genetics/chromosome { Gene }
import ../genetics/indel { Indel }
import ../genetics/invent { moth }
import ../genetics/repeats { gene_touched, settle }
import ../genetics/request { Refusal, Request }
import ../genetics/span { Position }
import ./camera

// The request runs along `asked_on`, even if the letter's partner has been chosen since.
pub data Letter { position: Position, strand: Strand, request: Request, asked_on: Strand }

pub var letter: Letter? = none

live asked = asked_at(@letter)

// In a repeat, the deletion or insertion that's used may not be the one that was asked for.
pub live indel: Indel? = if @asked is some(:indel(wanted)) { settle(moth, wanted) } else { none }
pub live change: Change? = if @indel is some(used) { Change.indel(used) } else { @asked }
pub live is_moved = @change != @asked

// The gene whose versions get a card and a verdict.
pub live gene = gene_for(@letter, @asked)

fn asked_at(chosen: Letter?) -> Change? {
  Letter { position, request, asked_on, .. } = try chosen
  request.change(moth.dna, position, asked_on)
}

fn gene_for(chosen: Letter?, wanted: Change?) -> Gene? {
  if wanted is some(:indel(made)) and gene_touched(moth, made) is some(found) { return found }
  moth.gene_at((try chosen).position)
}

// A letter as it now stands.
pub fn base_at(strand: Strand, position: Position) -> Base {
  @change?.letter(moth.dna, strand, position) else moth.dna.letter(strand, position)
}

// Without a strand, this takes the one that the gene there reads. Choosing the changed letter
// again, or its partner, keeps the change.
pub fn choose(position: Position, strand: Strand? = none) {
  side = strand else moth.gene_at(position)?.strand() else Strand.forward
  if @indel is not none and edit @letter is some(chosen) and chosen.position == position {
    chosen.strand = side
    return
  }

  request = Request.swap(base_at(side, position))
  @letter = Letter { position, strand: side, request, asked_on: side }
}

pub fn visit(position: Position) {
  choose(position)
  camera.show_letter(position)
}

pub fn change_to(base: Base) { make(:swap(base)) }

// If it's refused, the change that was made before stays.
pub fn ask_for(request: Request) {
  chosen = @letter else return
  if not request.fits(chosen.position, chosen.strand) { fail Refusal.past_the_end }
  make(request)
}

fn make(request: Request) {
  chosen = @letter else return
  @letter = Letter { ..chosen, request, asked_on: chosen.strand }
}

pub fn clear() { @letter = none }
