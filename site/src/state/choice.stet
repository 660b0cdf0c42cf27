// The letter that's chosen, and the change that's made there. There's only one change at a time.
import ../genetics/bases { Base, Strand }
import ../genetics/change { Change }
import ../genetics/chromosome { Gene }
import ../genetics/invent { moth }
import ../genetics/repeats { gene_touched, stand_in }
import ../genetics/request { Refusal, Request, read_deletion }
import ../genetics/span { Position }
import ./camera

// A request runs along the strand that was chosen when it was made.
pub data Asked { request: Request, strand: Strand }

// `asked` is none while there's no change.
pub data Letter { position: Position, strand: Strand, asked: Asked? = none }

// Reads how many letters to delete from here. No other request can run off the chromosome.
pub fn Letter.deletion(self, count: Str) -> Request {
  request = read_deletion(count)
  if not request.fits(@position, @strand) { fail Refusal.past_the_end }
  request
}

pub var letter: Letter? = none

live wanted = wanted_at(@letter)

// In a repeat, the deletion or insertion that's used may not be the one that was wanted.
pub live change: Change? = if @wanted is some(:indel(indel)) {
  Change.indel(stand_in(moth, indel))
} else {
  @wanted
}

pub live is_moved = @change != @wanted

// The gene whose versions get a card and a verdict.
pub live gene = gene_for(@letter, @wanted)

fn wanted_at(chosen: Letter?) -> Change? {
  Letter { position, asked, .. } = try chosen
  Asked { request, strand } = try asked
  request.change(moth.dna, position, strand)
}

fn gene_for(chosen: Letter?, wanted: Change?) -> Gene? {
  if wanted is some(:indel(indel)) and gene_touched(moth, indel) is some(found) { return found }
  moth.gene_at((try chosen).position)
}

// A letter as it now stands.
pub fn base_at(strand: Strand, position: Position) -> Base {
  @change?.letter(moth.dna, strand, position) else moth.dna.letter(strand, position)
}

// Whether the chosen letter now reads as `base`, with no letters deleted or inserted.
pub fn stands_as(base: Base) -> Bool {
  chosen = @letter else return false
  @change is not some(:indel(_)) and base_at(chosen.strand, chosen.position) == base
}

// Without a strand, this takes the one that the gene there reads. Choosing the changed letter
// again, or its partner, keeps the change.
pub fn choose(position: Position, strand: Strand? = none) {
  side = strand else moth.gene_at(position)?.strand() else Strand.forward
  asked = if @letter?.position == position { @letter?.asked } else { none }
  @letter = Letter { position, strand: side, asked }
}

pub fn visit(position: Position) {
  choose(position)
  camera.show_letter(position)
}

// Makes a change at the chosen letter, in place of any earlier one. Swapping in the usual letter
// leaves no change.
pub fn ask_for(request: Request) {
  Letter { position, strand, .. } = @letter else return
  if request is :swap(base) and stands_as(base) { return }
  asked = request.change(moth.dna, position, strand).map(_ => Asked { request, strand })
  @letter = Letter { position, strand, asked }
}

// This goes along the strand that the gene there reads.
pub fn ask_at(position: Position, request: Request) {
  choose(position)
  ask_for(request)
}

pub fn clear() { @letter = none }
