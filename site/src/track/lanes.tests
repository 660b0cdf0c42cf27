import test_tabs { css, open_tab }
import ../helpers { click, extent_of, text_of }

with test_tabs

test "each version has a lane, whose gaps keep their true lengths when they're shrunk" {
  tab = open_tab("/?view=1900501-1908000")
  expect text_of(tab, ".lane .name")
    == "MOON5.1 ← 202 amino acids | MOON5.2 ← 82 amino acids | MOON5.3 ← 153 amino acids"
  lengths = "1,436 | 1,648 | 430 | 2,304 | 1,436 | 2,176 | 2,304 | 3,231 | 430 | 2,304"
  expect text_of(tab, ".gap text") == lengths
  click(tab, "Shrink gaps")
  expect text_of(tab, ".gap text") == lengths and tab.count(css(".folds rect")) == 6
}

test "a gap's length is left out if the edge would cut it" {
  // Only 22 pixels of the gap of 1,367 letters are in view.
  tab = open_tab("/?view=1845010-1845650")
  expect text_of(tab, ":nth-child(1 of .lane) .gap text") == "100 | 1,130"
}

test "an exon is drawn over its letters, and is taller from the start triplet on" {
  // There are two pixels to a letter. The exon is 1,842,752 to 1,842,924, and ATG is 21 letters in.
  tab = open_tab("/?view=1842701-1843340")
  expect extent_of(tab, ":nth-child(1 of .lane) .exon") == [102.0, 346.0]
  expect extent_of(tab, ":nth-child(1 of .lane) .coding") == [144.0, 304.0]
}

test "a reverse gene's triplets are read from right to left, along the lower strand" {
  tab = open_tab("/?view=1907380-1907415")
  expect tab.texts(css(".forward .letter"))[30..].join("") == "TGGCAT"
  expect tab.texts(css(".reverse .letter"))[30..].join("") == "ACCGTA"
  expect tab.texts(css(":nth-child(1 of .lane) .triplet"))[9..] == ["Phe 3", "Pro 2", "Met 1"]
}

test "both parts of a split triplet show the one amino acid" {
  tab = open_tab("/?view=1845142-1845250")
  expect text_of(tab, ":nth-child(1 of .lane) .triplet") == "Val | S | S | Asn"
  expect tab.count(css(":nth-child(1 of .lane) .parted")) == 2
}

test "a gap that stays in is marked, only in the versions that cut there" {
  // This breaks the AG before exon 3, which GLOW6.2 leaves out.
  tab = open_tab("/?view=1844991-1845054&letter=1845020&to=c")
  expect tab.count(css(".retained")) == 2
    and tab.count(css(":nth-child(2 of .lane) .retained")) == 0

  // Triplet 69 begins TC before the gap, so it is still serine whatever follows. The rest are lost.
  expect tab.count(css(".unread")) == 22 and text_of(tab, ".triplet:not(.unread)") == "S | S"
}

test "a lane's label follows the change" {
  tab = open_tab("/?letter=1848331&to=t")
  expect text_of(tab, ".lane .name")
    == "GLOW6.1 → 291 amino acids | GLOW6.2 → 249 amino acids | GLOW6.3 → 158 of 165 amino acids"
  tab.visit("/?letter=1842925&to=a")
  expect tab.texts(css(".lane .name"))[0] == "GLOW6.1 → 85 amino acids, down from 291"
}

test "triplets beyond a stop in a gap are faded, even if the new protein ends like the old" {
  // SIP5.2 now stops inside the gap, after an amino acid that happens to be its usual last one.
  last = moth.gene_named("SIP5").versions[1].triplet_positions(99)[0]
  tab = open_tab("/?view={last - 18}-{last + 18}&letter=405990&to=a")
  lane = ":nth-child(2 of .lane)"
  expect tab.count(css("{lane} .last")) == 1 and text_of(tab, "{lane} .triplet:not(.unread)") == ""
}
