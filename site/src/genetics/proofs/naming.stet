// A name stands for just one change, and a change has just one name in a version.
part of naming

// What the search does with a name, which is what a student would do by hand.
spec fn change_called(dna: Dna, version: Version, name: Name) -> Change? {
  name.request().change(dna, version.to_chromosome(name.first()), version.strand())
}

// Nobody who searches for the name on a card gets another change, or nothing.
pub proof fn name_leads_back(dna: Dna, version: Version, change: Change, name: Name) {
  require name_of(dna, version, change) == name
  claim name.fits(dna, version) and change_called(dna, version, name) == change

  // The change's letters are found again from their coding positions, and in the same order.
  match change {
    :swap(swap) => chromosome_round_trips(version, swap.position)
    :indel(indel) => {
      chromosome_round_trips(version, indel.start)
      chromosome_round_trips(version, indel.end - 1)
      keeps_order(version.exons, indel.start, indel.end - 1)
    }
  }
}

// Every name that fits makes a change, and that change has the same name.
pub proof fn change_leads_back(dna: Dna, version: Version, name: Name) {
  require name.fits(dna, version)
  claim name.request().fits(version.to_chromosome(name.first()), version.strand())
  claim change_called(dna, version, name) is some(change) and name_of(dna, version, change) == name
}

// A deletion by name takes the coding letters that it numbers, and never a letter of a gap.
pub proof fn deletes_just_the_named(
  dna: Dna,
  version: Version,
  first: Coding,
  count: Count,
  position: Int,
) {
  require Name.delete(first, count).fits(dna, version)
  claim change_called(dna, version, :delete(first, count)) is some(:indel(indel))
    and indel.deletes(position)
      == (version.to_coding(position) is some(coding) and first <= coding < first + count)

  spec (start, last) = (version.to_chromosome(first), version.to_chromosome(first + count - 1))
  spec (left, right) = (min(start, last), max(start, last))
  keeps_order(version.exons, start, position)

  // The ends are as far apart in the message as on the chromosome, which leaves no room for a gap.
  if left <= position < right {
    joining_never_stretches(version.exons, left, position)
    counts_each_letter(version.exons, position)
    joining_never_stretches(version.exons, position + 1, right)
  }
}
