import ./helpers { letters }

test "from 1 to 30 letters can be deleted" {
  expect read_deletion("1") == :delete(1) and read_deletion("30") == :delete(30)
  text = each("0", "31", "", "-1", "+1", "1.5", "two", "3 ", "99999999999999999999")
  expect read_deletion(text) fails Refusal.bad_count
}

test "from 1 to 30 of A, C, G and T can be inserted, in either case" {
  expect read_insertion("gAtC") == :insert([:g, :a, :t, :c])
  expect read_insertion("a".repeat(30)) == :insert(List.filled(30, Base.a))
  expect read_insertion(each("GAU", "G A", " GA", "Á", "7")) fails Refusal.bad_letter
  expect read_insertion("a".repeat(each(0, 31))) fails Refusal.bad_length
}

test "a deletion may reach either end of the chromosome, but not pass it" {
  (position, strand) = each((2_399_999, Strand.forward), (2, Strand.reverse))
  expect Request.delete(2).fits(position, strand) and not Request.delete(3).fits(position, strand)
}

test "both run the way that the chosen strand is read" {
  for (request, strand, start, end, inserted) in [
    (Request.delete(3), Strand.forward, 100, 103, ""),
    (Request.delete(3), Strand.reverse, 98, 101, ""),
    (read_insertion("AAC"), Strand.forward, 101, 101, "AAC"),
    (read_insertion("AAC"), Strand.reverse, 100, 100, "GTT"),
  ] {
    expect request.change(Dna(), 100, strand)
      == Change.indel(Indel { start, end, letters: letters(inserted) })
  }
}
