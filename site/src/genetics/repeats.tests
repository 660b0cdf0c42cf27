import ./bases { Strand, spell }
import ./helpers { chromosome_of, deletion, insertion }
import ./invent { moth }

test "a deletion moves to the end of its repeat, but stops short of breaking anything" {
  strand = each(Strand.forward, Strand.reverse)
  chromosome = chromosome_of("CAATGCACACAGGgttcagGTAAAC", strand)
  for (asked, count, used) in [
    (5, 2, 9),
    (2, 1, 1),  // The second A would break the start.
    (11, 1, 12),
    (13, 1, 12),
    (14, 1, 15),
    (18, 1, 19),
    (21, 1, 23),
    (12, 2, 11),
  ] {
    expect stand_in(chromosome, deletion(strand, asked, count)) == deletion(strand, used, count)
  }
}

test "if they all break something, the last is used" {
  strand = each(Strand.forward, Strand.reverse)
  chromosome = chromosome_of("CATGCCCTAAC", strand)
  expect stand_in(chromosome, deletion(strand, each(8, 9), 1)) == deletion(strand, 9, 1)
}

test "one that has to break something leaves the splice signals whole if it can" {
  strand = each(Strand.forward, Strand.reverse)

  // The stop is split, so a G goes either into it or into the gap's GT.
  chromosome = chromosome_of("CATGCCCTgtccagAAC", strand)
  expect stand_in(chromosome, insertion(strand, each(7, 8), "G")) == insertion(strand, 7, "G")
}

test "an insertion's letters turn round as it moves" {
  strand = each(Strand.forward, Strand.reverse)
  chromosome = chromosome_of("CATGCACGGGTAAC", strand)
  expect stand_in(chromosome, insertion(strand, 3, "CAT")) == insertion(strand, 5, "TCA")
  expect stand_in(chromosome, insertion(strand, 10, "AA")) == insertion(strand, 12, "AA")
}

test "one moves into a gene or out of it, but not if none touches a gene" {
  strand = each(Strand.forward, Strand.reverse)
  chromosome = chromosome_of("agggtccCCATGCACTAACcctg", strand)
  expect stand_in(chromosome, deletion(strand, 5, 1)) == deletion(strand, 8, 1)
  expect stand_in(chromosome, deletion(strand, each(18, 19), 1)) == deletion(strand, 20, 1)
  expect gene_touched(chromosome, deletion(strand, 20, 1))?.name == "TEST1"
  expect stand_in(chromosome, deletion(strand, 2, 1)) == deletion(strand, 2, 1)
  expect gene_touched(chromosome, deletion(strand, 2, 1)) is none
}

type Offset = Int where 0 <= it <= 12
type Few = List<Base> where 1 <= it.size <= 4

test "just those that spell the same text are found, even at the chromosome's ends" (
  offset: Offset,
  letters: Few,
  is_insertion: Bool,
) {
  first = each(1, 5000, chromosome_length - 39)
  text = spell(List.filled_by(40, i => moth.dna.letter(:forward, first + i)))
  (cut, added) = if is_insertion { (0, spell(letters)) } else { (letters.size, "") }
  at = match first {
    1 => offset
    5000 => 12 + offset
    else => 40 - cut - offset
  }

  changed = "{text[..at]}{added}{text[at + cut..]}"
  var wanted = List<(Int, Int, Text)>()
  for i in 0..=40 - cut {
    middle = changed[i..i + added.size]
    if "{text[..i]}{middle}{text[i + cut..]}" == changed { wanted.push((i, i + cut, middle)) }
  }

  indel = Indel { start: first + at, end: first + at + cut, letters: letters[..added.size] }
  expect all_alike(moth.dna, indel)
      .map(found => (found.start - first, found.end - first, spell(found.letters)))
    == wanted
}
