import ./helpers { letters, written }

test "all 64 triplets match NCBI's translation table 1" {
  order = letters("TCAG")
  var found = ""
  for first in order {
    for second in order {
      for third in order { found.add(decode(first, second, third).letter) }
    }
  }

  expect found == "FFLLSSSSYY**CC*WLLLLPPPPHHQQRRRRIIIMTTTTNNKKSSRRVVVVAAAADDEEGGGG"
}

test "reading ends at the first stop that's in step, or with the last whole triplet" {
  expect written(translate(letters("ATGATAAAGTGATGG"))) == "MIK"
  expect written(translate(letters("ATGTGGTA"))) == "MW"
  expect written(translate(letters("TAAATG"))) == ""
  expect written(translate([])) == ""
}
