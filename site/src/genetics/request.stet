// What a student asks to have done at a letter. It all goes along the strand that they chose.
import ./bases { Base, Strand }
import ./change { Change, Swap }
import ./dna { Dna }
import ./indel { Indel, most_letters }
import ./span { Position, Span }

pub type Count = Int where 1 <= it <= most_letters
pub type Insert = List<Base> where 1 <= it.size <= most_letters
pub type Request = swap(Base) | delete(Count) | insert(Insert)

pub table Refusal | reason: Str {
  bad_count       | "You can delete from 1 to 30 letters."
  past_the_end    | "That would run past the end of the chromosome."
  bad_letter      | "Only A, C, G and T can be inserted."
  bad_length      | "You can insert from 1 to 30 letters."
}

pub fn read_deletion(text: Str) -> Request {
  number = text.parse_digits(10) else fail Refusal.bad_count
  :delete(Count.of(number) else fail Refusal.bad_count)
}

pub fn read_insertion(text: Str) -> Request {
  var letters = List<Base>()
  for char in text.lower_ascii().chars {
    letters.push(Base.from_name("{char}") else fail Refusal.bad_letter)
  }

  :insert(Insert.of(letters) else fail Refusal.bad_length)
}

// Whether it stays on the chromosome.
pub fn Request.fits(self, position: Position, strand: Strand) -> Bool {
  :delete(count) = self else return true
  Position.of(position + strand.step * (count - 1)) is not none
}

// It's none if a letter is swapped for itself.
pub fn Request.change(self, dna: Dna, position: Position, strand: Strand) -> Change? {
  require @fits(position, strand)

  match self {
    :swap(base) if base == dna.letter(strand, position) => none
    :swap(base) => Change.swap(Swap { position, to: strand.read(base) })
    :delete(count) => {
      last = position + strand.step * (count - 1)
      Change.indel(Indel.deleting(Span.between(position, last)))
    }
    :insert(letters) => {
      edge = if strand == :forward { position + 1 } else { position }
      Change.indel(Indel.inserting(edge, strand.read_all(letters)))
    }
  }
}
