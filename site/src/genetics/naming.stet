// A change's name, as a geneticist writes it. It goes by one version's coding positions, and has
// its letters as the gene reads them.
import ./bases { Base, spell }
import ./change { Change }
import ./dna { Dna }
import ./indel { Indel }
import ./request { Count, Insert }
import ./version { Version }

pub type Name =
  | swap(coding: Int, usual: Base, to: Base)
  | delete(first: Int, count: Count)
  | insert(previous: Int, letters: Insert)

pub fn Name.label(self) -> Text {
  match self {
    :swap(coding, usual, to) => "c.{coding}{usual.letter}>{to.letter}"
    :delete(first, 1) => "c.{first}del"
    :delete(first, count) => "c.{first}_{first + count - 1}del"
    :insert(previous, letters) => "c.{previous}_{previous + 1}ins{spell(letters)}"
  }
}

// It's none if no form of name fits the change in this version.
pub fn name_of(dna: Dna, version: Version, change: Change) -> Name? {
  match change {
    :swap(swap) => {
      coding = try version.to_coding(swap.position)
      usual = dna.letter(version.strand(), swap.position)
      to = version.strand().read(swap.to)
      if to == usual { none } else { Name.swap(coding, usual, to) }
    }
    :indel(indel) if indel.is_insertion() => name_insertion(version, indel)
    :indel(indel) => name_deletion(version, indel)
  }
}

// Letters inserted just before an exon get no name. Theirs would be that of letters inserted just
// after the exon before, which is another change.
fn name_insertion(version: Version, indel: Indel) -> Name? {
  strand = version.strand()
  previous = try version.to_coding(if strand == :forward { indel.start - 1 } else { indel.start })
  if previous == version.coding_size { return none }
  Name.insert(previous, strand.read_all(indel.letters))
}

fn name_deletion(version: Version, indel: Indel) -> Name? {
  (left, right) = (try version.to_coding(indel.start), try version.to_coding(indel.end - 1))
  count = try Count.of(indel.size())
  if (right - left).abs() + 1 != count { return none }  // It takes a whole gap too.
  Name.delete(min(left, right), count)
}
