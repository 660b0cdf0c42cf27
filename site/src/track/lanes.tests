import test_tabs { css, open_tab }
import ../helpers { click, extent_of, text_of }

with test_tabs

test "each version has a lane, whose gaps keep their true lengths when they're shrunk" {
  tab = open_tab("/?view=1900501-1908000")
  expect text_of(tab, ".lane .name")
    == "MOON5.1 ← 202 amino acids | MOON5.2 ← 82 amino acids | MOON5.3 ← 153 amino acids"
  lengths = "1,436 | 1,648 | 430 | 2,304 | 1,436 | 2,176 | 2,304 | 3,231 | 430 | 2,304"
  expect text_of(tab, ".gap text") == lengths
  click(tab, "Shrink gaps")
  expect text_of(tab, ".gap text") == lengths and tab.count(css(".folds rect")) == 6
}

test "an exon is drawn over its letters, and is taller from the start triplet on" {
  // There are two pixels to a letter. The exon is 1,842,752 to 1,842,924, and ATG is 21 letters in.
  tab = open_tab("/?view=1842701-1843340")
  expect extent_of(tab, ":nth-child(1 of .lane) .exon") == [102.0, 346.0]
  expect extent_of(tab, ":nth-child(1 of .lane) .coding") == [144.0, 304.0]
}

test "a reverse gene's triplets are read from right to left, along the lower strand" {
  tab = open_tab("/?view=1907380-1907415")
  expect tab.texts(css(".forward .letter"))[30..].join("") == "TGGCAT"
  expect tab.texts(css(".reverse .letter"))[30..].join("") == "ACCGTA"
  expect tab.texts(css(":nth-child(1 of .lane) .triplet"))[9..] == ["Phe 3", "Pro 2", "Met 1"]
}

test "both parts of a split triplet show the one amino acid" {
  tab = open_tab("/?view=1845142-1845250")
  expect text_of(tab, ":nth-child(1 of .lane) .triplet") == "Val | S | S | Asn"
  expect tab.count(css(":nth-child(1 of .lane) .parted")) == 2
}
