import test_tabs { BrowserTab, css, open_tab, wait }
import ../helpers { click, exact_extent_of, extent_of, go, lane, tap_track, text_of }

with test_tabs

test "each version has a lane, whose gaps keep their true lengths when they're shrunk" {
  tab = open_tab("/?view=1900501-1908000")
  expect text_of(tab, ".lane .name")
    == "MOON5.1 ← 202 amino acids | MOON5.2 ← 82 amino acids | MOON5.3 ← 153 amino acids"
  lengths = "1,436 | 1,648 | 430 | 2,304 | 1,436 | 2,176 | 2,304 | 3,231 | 430 | 2,304"
  expect text_of(tab, ".gap text") == lengths
  click(tab, "Shrink gaps")
  expect text_of(tab, ".gap text") == lengths and tab.count(css(".folds rect")) == 6
}

test "a gap's length is left out if the edge would cut it" {
  // Only 22 pixels of the gap of 1,367 letters are in view.
  tab = open_tab("/?view=1845010-1845650")
  expect text_of(tab, "{lane(1)} .gap text") == "100 | 1,130"
}

test "an exon is drawn over its letters, and is taller from the start triplet on" {
  // There are two pixels to a letter. The exon is 1,842,752 to 1,842,924, and ATG is 21 letters in.
  tab = open_tab("/?view=1842701-1843340")
  expect extent_of(tab, "{lane(1)} .exon") == [102.0, 346.0]
  expect extent_of(tab, "{lane(1)} .coding") == [144.0, 304.0]
}

test "a reverse gene's triplets are read from right to left, along the lower strand" {
  tab = open_tab("/?view=1907380-1907415")
  expect tab.texts(css(".forward .letter"))[30..].join("") == "TGGCAT"
  expect tab.texts(css(".reverse .letter"))[30..].join("") == "ACCGTA"
  expect tab.texts(css("{lane(1)} .triplet"))[9..] == ["Phe 3", "Pro 2", "Met 1"]
}

test "both parts of a split triplet show the one amino acid" {
  tab = open_tab("/?view=1845142-1845250")
  expect text_of(tab, "{lane(1)} .triplet") == "Val | S | S | Asn"
  expect tab.count(css("{lane(1)} .parted")) == 2
}

test "a gap that stays in is marked, only in the versions that cut there" {
  // This breaks the AG before exon 3, which GLOW6.2 leaves out.
  tab = open_tab("/?view=1844991-1845054&letter=1845020&to=c")
  expect tab.count(css(".retained")) == 2 and tab.count(css("{lane(2)} .retained")) == 0

  // Triplet 69 now ends in the gap, and so does reading, so nothing of this exon is read.
  expect tab.count(css(".unread")) == 24 and text_of(tab, ".triplet:not(.unread)") == ""
}

test "a lane's label follows the change" {
  tab = open_tab("/?letter=1848331&to=t")
  expect text_of(tab, ".lane .name")
    == "GLOW6.1 → 291 amino acids · Altered | GLOW6.2 → 249 amino acids · Altered | "
      + "GLOW6.3 → 158 of 165 amino acids · Cut short"
  tab.visit("/?letter=1842925&to=a")
  expect tab.texts(css(".lane .name"))[0] == "GLOW6.1 → 85 amino acids, down from 291 · Cut short"
}

test "triplets beyond a stop in a gap are faded, even if the new protein ends like the old" {
  // SIP5.2 now stops inside the gap, after an amino acid that happens to be its usual last one.
  last = moth.gene_named("SIP5").versions[1].triplet_positions(99)[0]
  tab = open_tab("/?view={last - 18}-{last + 18}&letter=405990&to=a")
  expect tab.count(css("{lane(2)} .last")) == 1
    and text_of(tab, "{lane(2)} .triplet:not(.unread)") == ""
}

// The labels of some of a lane's triplets, from left to right.
fn triplets(tab: BrowserTab, number: Int, kind: Str) -> List<Text> {
  tab.texts(css("{lane(number)} .triplet{kind}"))
}

test "after a frameshift, the lanes read other triplets as far as the new stop" {
  tab = open_tab("/?letter=1845043&del=1")
  expect text_of(tab, ".name tspan") == "Cut short | Unchanged | Cut short"
  expect triplets(tab, each(1, 3), ".new")[..4] == ["Gly 77", "Trp 78", "Lys 79", "Gly 80"]

  // There are 20 pixels to a letter, and the stop is at 1,845,279.
  tab.visit("/?view=1845269-1845332&letter=1845043&del=1")
  expect triplets(tab, 1, ".last") == ["Stop 122"]
  expect extent_of(tab, "{lane(1)} .last rect") == [200.0, 60.0]
}

test "a lane reads on into a gap that stays in, as far as its stop" {
  tab = open_tab("/?letter=1951081&to=a")
  expect tab.texts(css(".name tspan"))[0] == "Cut short"
  expect triplets(tab, 1, ".new")[..3] == ["Ile 63", "Lys 64", "Gln 65"]
  tab.visit("/?view=1951341-1951404&letter=1951081&to=a")
  expect triplets(tab, 1, "").last() == "Stop 153"
  expect extent_of(tab, "{lane(1)} .last rect") == [200.0, 60.0]
  tab.visit("/?view=1951001-1952280&letter=1951081&to=a")
  expect extent_of(tab, "{lane(1)} .new-run") == [80.0, 273.0]
}

test "a lane reads on past the usual stop" {
  tab = open_tab("/?view=1848331-1848394&letter=1848331&del=2")
  expect triplets(tab, 3, ".last") == ["Stop 177"] and triplets(tab, 3, ".unread").is_empty()
  expect extent_of(tab, "{lane(3)} .last rect") == [1120.0, 60.0]
}

test "a triplet is marked as split by where it's now read, and never just for a deletion" {
  // With one letter gone, the exon ends one letter into a triplet, in place of two.
  tab = open_tab("/?view=1904331-1904394&letter=1904380&del=1")
  expect extent_of(tab, "{lane(1)} .parted rect") == [620.0, 20.0]

  // One more letter at the end of the exon completes its last triplet.
  tab.visit("/?view=1904331-1904394&letter=1904362&ins=c")
  expect triplets(tab, 1, ".parted").is_empty() and triplets(tab, 1, ".new")[0] == "Phe"
}

test "only the changed gene's lanes give a verdict, and they still do on a phone" {
  tab = open_tab("/?view=1900501-1908000&letter=1951081&to=a")
  expect tab.count(css(".lane .name")) == 3 and tab.count(css(".name tspan")) == 0
  tab.resize(320, 700)
  tab.visit("/?letter=1951081&to=a")
  expect text_of(tab, ".lane .name") == "SIP8.1 · Cut short | SIP8.2 · Cut short"
}

test "a lane with no room has just its name, and its card still gives the verdict" {
  tab = open_tab("/")
  tab.resize(390, 800)
  go(tab, "FLIT5.1 c.10del")
  click(tab, "Gene")
  expect text_of(tab, ".lane .name") == "FLIT5.1 · Cut short | FLIT5.2"
  expect text_of(tab, ".verdict") == "Cut short | Unchanged"
}

// The left and right edges of some of a lane's boxes, from left to right.
fn edges(tab: BrowserTab, number: Int, kind: Str) -> List<List<F64>> {
  List.filled_by(tab.count(css("{lane(number)} {kind}")), i => {
    box = exact_extent_of(tab, "{lane(number)} :nth-child({i + 1} of {kind})")
    [box[0].round(), (box[0] + box[1]).round()]
  })
}

test "from afar, a lane is faded from the end of its blue bar to its usual stop" {
  tab = open_tab("/?view=1842500-1851000&gaps=shrunk&letter=1845043&del=1")
  wait(1s)
  (coding, blue) = (edges(tab, 1, ".coding"), edges(tab, 1, ".new-run"))
  expect edges(tab, 1, ".fade")
    == [[blue[blue.size - 1][1], coding[3][1]], coding[4], coding[5], coding[6]]
  expect edges(tab, 2, ".fade").is_empty()
}

test "a reverse gene fades toward the left, and all of it does if its start is lost" {
  // There's one pixel to a letter, and the new stop ends at 1,902,687.
  tab = open_tab("/?view=1902601-1903880&letter=1904362&ins=c")
  expect edges(tab, 1, ".fade") == [[edges(tab, 1, ".coding")[0][0], 86.0]]
  tab.visit("/?view=1900501-1908000&letter=1907415&{each("to=c", "del=30")}")
  expect edges(tab, 1, ".fade").size == 5 and edges(tab, 1, ".fade") == edges(tab, 1, ".coding")
}

test "nothing is faded from afar if reading reaches the usual stop, or twice up close" {
  tab = open_tab(
    "/?view=1842500-1851000&letter={each("1845043", "1845043&del=30", "1850653&del=3")}"
  )
  expect edges(tab, 1, ".coding").size == 7 and edges(tab, 1, ".fade").is_empty()
  tab.visit("/?view=1845269-1845332&letter=1845043&del=1")
  expect tab.count(css(".unread")) > 0 and tab.count(css(".fade")) == 0
}

test "the triplets after a new stop are faded" {
  tab = open_tab("/?view=1848320-1848359")
  tap_track(tab, 28.5 * 32.0)
  tab.click("Change to A")
  expect text_of(tab, ".triplet.new") == "Stop 213 | Stop 171"
  expect text_of(tab, ".unread")
    == "Tyr 214 | Ser 215 | Arg 216 | Ala | Tyr 172 | Ser 173 | Arg 174 | Ala"
}
