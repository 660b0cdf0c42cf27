// The letter that's chosen, and what it has been changed to. Only one letter is changed at a time.
import ../genetics/bases { Base, Strand }
import ../genetics/change { Swap }
import ../genetics/invent { moth }
import ../genetics/span { Position }
import ./camera

pub data Letter { position: Position, strand: Strand, base: Base }

pub var letter: Letter? = none

pub live change = change_for(@letter)

fn change_for(chosen: Letter?) -> Swap? {
  Letter { position, strand, base } = try chosen
  if base == moth.dna.letter(strand, position) { return none }
  Swap { position, to: strand.read(base) }
}

// A letter as it now stands.
pub fn base_at(strand: Strand, position: Position) -> Base {
  @change?.letter(moth.dna, strand, position) else moth.dna.letter(strand, position)
}

// Without a strand, this takes the one that the gene there reads. Choosing the changed letter
// again, or its partner, keeps the change.
pub fn choose(position: Position, strand: Strand? = none) {
  side = strand else moth.gene_at(position)?.strand() else Strand.forward
  @letter = Letter { position, strand: side, base: base_at(side, position) }
}

pub fn visit(position: Position) {
  choose(position)
  camera.show_letter(position)
}

pub fn change_to(base: Base) {
  if edit @letter is some(chosen) { chosen.base = base }
}

pub fn clear() { @letter = none }
