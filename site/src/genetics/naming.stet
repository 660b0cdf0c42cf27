// A change's name, as a geneticist writes it. It goes by one version's coding positions, and has
// its letters as the gene reads them.
import ./bases { Base, spell }
import ./change { Change }
import ./dna { Dna }
import ./exons { counts_each_letter, joining_never_stretches, keeps_order }
import ./indel { Indel }
import ./request { Count, Insert, Request, read_insertion }
import ./span { chromosome_length }
import ./version { Version, chromosome_round_trips }

part proofs/naming

pub type Coding = Int where 1 <= it <= chromosome_length

pub type Name =
  | swap(coding: Coding, usual: Base, to: Base)
  | delete(first: Coding, count: Count)
  | insert(previous: Coding, letters: Insert)

pub fn Name.label(self) -> Text {
  match self {
    :swap(coding, usual, to) => "c.{coding}{usual.letter}>{to.letter}"
    :delete(first, 1) => "c.{first}del"
    :delete(first, count) => "c.{first}_{first + count - 1}del"
    :insert(previous, letters) => "c.{previous}_{previous + 1}ins{spell(letters)}"
  }
}

// Reads what follows "c." in a name that's all in capitals.
pub fn Name.read(text: Str) -> Name? {
  if text.strip_suffix("DEL") is some(numbers) {
    if read_coding(numbers) is some(only) { return Name.delete(only, 1) }
    (first, last) = try read_rising_pair(numbers)
    return Name.delete(first, try Count.of(last - first + 1))
  }

  if text.cut_text("INS") is (numbers, some(spelled)) {
    (previous, next) = try read_rising_pair(numbers)
    :insert(letters) = read_insertion(spelled) catch _ { return none } else return none
    return if next == previous + 1 { Name.insert(previous, letters) } else { none }
  }

  (before, after) = text.cut('>')
  usual = try Base.all.first_where(base => before.ends_with(base.letter))
  to = try Base.all.first_where(base => after == base.letter)
  Name.swap(try read_coding(before[..before.size - 1]), usual, to)
}

fn read_coding(text: Str) -> Coding? { Coding.of(try text.parse_digits(10)) }

fn read_rising_pair(text: Str) -> (Coding, Coding)? {
  (before, after) = text.cut('_')
  (first, second) = (try read_coding(before), try read_coding(try after))
  if first < second { (first, second) } else { none }
}

// A name stands for making its request at its first letter, on the gene's strand.
pub fn Name.first(self) -> Coding {
  match self {
    :swap(first, _, _) | :delete(first, _) | :insert(first, _) => first
  }
}

pub fn Name.request(self) -> Request {
  match self {
    :swap(_, _, to) => :swap(to)
    :delete(_, count) => :delete(count)
    :insert(_, letters) => :insert(letters)
  }
}

pub fn Name.fits(self, dna: Dna, version: Version) -> Bool {
  match self {
    :swap(coding, usual, to) => coding <= version.coding_size
      and usual == dna.letter(version.strand(), version.to_chromosome(coding))
      and usual != to
    :delete(first, count) => {
      last = first + count - 1
      last <= version.coding_size
        and (version.to_chromosome(last) - version.to_chromosome(first)).abs() == count - 1
    }
    :insert(previous, _) => previous < version.coding_size
  }
}

// It's none if no form of name fits the change in this version.
pub fn name_of(dna: Dna, version: Version, change: Change) -> Name? {
  match change {
    :swap(swap) => {
      coding = try version.to_coding(swap.position)
      usual = dna.letter(version.strand(), swap.position)
      to = version.strand().read(swap.to)
      if to == usual { none } else { Name.swap(coding, usual, to) }
    }
    :indel(indel) if indel.is_insertion() => name_insertion(version, indel)
    :indel(indel) => name_deletion(version, indel)
  }
}

// Letters inserted just before an exon get no name. Theirs would be that of letters inserted just
// after the exon before, which is another change.
fn name_insertion(version: Version, indel: Indel) -> Name? {
  strand = version.strand()
  previous = try version.to_coding(if strand == :forward { indel.start - 1 } else { indel.start })
  if previous == version.coding_size { return none }
  Name.insert(previous, strand.read_all(indel.letters))
}

fn name_deletion(version: Version, indel: Indel) -> Name? {
  (left, right) = (try version.to_coding(indel.start), try version.to_coding(indel.end - 1))
  count = try Count.of(indel.size())
  if (right - left).abs() + 1 != count { return none }  // It takes a whole gap too.
  Name.delete(min(left, right), count)
}
