import test_tabs { css, open_tab }
import ../helpers { drag_track, extent_of, location, tap_track, text_of }

with test_tabs

// There are 20 pixels to a letter, so 1,904,362 is at 630. It's the last letter of MOON5's exon 3.
const by_a_gap = "/?view=1904331-1904394"

test "one change to a split triplet of a reverse gene has three outcomes" {
  tab = open_tab(by_a_gap)
  tap_track(tab, 630.0)
  expect text_of(tab, ".picker h2") == "Letter 1,904,362"
    and extent_of(tab, ".ring") == [620.0, 20.0]
  expect text_of(tab, ".place")
    == "Exon 3 · c.320 · triplet 107 | Exon 3, which this version leaves out | Exon 3 · c.320 · triplet 107"
  tab.click("Change to G")
  expect text_of(tab, ".verdict") == "Cut short | Unchanged | Altered"
  expect text_of(tab, ".spelling") == "TT⋯A Leu | TG⋯A Stop | TT⋯G Leu | TG⋯G Trp"
  expect text_of(tab, ".length") == "106 of 202 amino acids | 82 amino acids | 153 amino acids"
  expect text_of(tab, ".bridge")
    == "Read as one across a gap of 1,648 letters. | Read as one across a gap of 3,231 letters."

  (kept, lost) = (tab.bounding_box(css(".cut_short .kept")), tab.bounding_box(css(".lost")))
  expect (kept.width / (kept.width + lost.width) * 202.0).round() == 106.0
}

test "the track shows a change on both strands, until it's put back" {
  tab = open_tab(by_a_gap)
  tap_track(tab, 630.0)
  tab.click("Change to G")
  expect tab.texts(css(".reverse .letter"))[31] == "G"
    and tab.texts(css(".forward .letter"))[31] == "C"
  expect text_of(tab, ".triplet.new") == "Stop | Trp"
  tab.click("Keep T")
  expect tab.texts(css(".reverse .letter"))[31] == "T"
    and text_of(tab, ".verdict, .triplet.new") == ""
}

test "changing the other strand changes the gene's letter to its partner" {
  tab = open_tab(by_a_gap)
  tap_track(tab, 630.0, y: 50.0)
  tab.click("Change to C")
  expect text_of(tab, ".reading") == "MOON5 is read along the other strand, where T becomes G."
  expect text_of(tab, ".verdict") == "Cut short | Unchanged | Altered"
  tap_track(tab, 630.0, y: 75.0)
  expect text_of(tab, ".bases [aria-pressed=true]") == "G"
}

test "a drag keeps the change, and choosing another letter puts it back" {
  tab = open_tab(by_a_gap)
  tap_track(tab, 630.0)
  tab.click("Change to G")
  drag_track(tab, 300.0, 340.0)
  expect tab.count(css(".verdict")) == 3
  tap_track(tab, 690.0)
  expect text_of(tab, ".picker h2") == "Letter 1,904,363" and tab.count(css(".verdict")) == 0
}

test "the triplets after a new stop are faded" {
  tab = open_tab("/?view=1848320-1848359")
  tap_track(tab, 28.5 * 32.0)
  tab.click("Change to A")
  expect text_of(tab, ".triplet.new") == "Stop 213 | Stop 171"
  expect text_of(tab, ".unread")
    == "Tyr 214 | Ser 215 | Arg 216 | Ala | Tyr 172 | Ser 173 | Arg 174 | Ala"
}

test "taps lead from the whole chromosome to a gene, and then to a letter" {
  tab = open_tab("/?view=1-2400000")
  tap_track(tab, 10.0)
  expect location(tab) == "29,679 – 35,471"
  tap_track(tab, 20.0)
  expect text_of(tab, ".picker h2") == "Letter 29,769" and location(tab) == "29,740 – 29,798"
  expect tab.has_text(css(".outcomes"), "between genes")
}

test "a card shows a split start that's lost beyond its gap" {
  tab = open_tab("/?letter=1947245&to=a")
  expect text_of(tab, ".verdict") == "Altered | Cut short"
  expect tab.texts(css(".outcome:nth-child(2) > *"))[1..] == [
    "Exon 3 · c.3 · triplet 1 c.3G>A",
    "AT⋯G Met → AT⋯A Ile",
    "Read as one across a gap of 2,195 letters.",
    "Start lost: without ATG, the protein isn't begun.",
    "0 of 59 amino acids",
  ]
}

test "a card shows a split stop that's lost, and one that its broken gap spells again" {
  tab = open_tab("/?letter=129874&to=c")
  expect text_of(tab, ".verdict") == "Unchanged | Unchanged | Altered"
  expect tab.texts(css(".outcome:nth-child(3) > *"))[1..] == [
    "Exon 5 · c.326 · triplet 109 c.326A>C",
    "T⋯AA Stop → T⋯CA Ser",
    "Read as one across a gap of 2,526 letters.",
    "Stop lost: reading runs on past the usual end. "
      + "Amino acids: 108 kept, 6 new. Reading ends at another stop, at 129,857.",
    "114 amino acids, up from 108",
  ]

  tab.visit("/?letter=132399&to=a")
  expect text_of(tab, ".outcome:nth-child(3) .verdict") == "Unchanged"
  expect text_of(tab, ".outcome:nth-child(3) .reason")
    == "Splice site lost: the gap's 2,526 letters stay in the message."
}

test "a protein that stops early is cut short, even if it's longer" {
  tab = open_tab("/?letter=1951081&to=a")
  expect tab.texts(css(".length"))[0] == "152 amino acids, up from 149"
  expect tab.texts(css(".verdict"))[..2] == ["Cut short", "Cut short"]

  // SIP8.1's bar has the 62 amino acids that it keeps, the 90 that are new and the 87 that it
  // loses.
  widths = tab.bounding_boxes(css(".outcome:nth-child(1) .protein-bar i")).map(box => box.width)
  expect widths.map(width => (width / widths[0] * 62.0).round()) == [62.0, 90.0, 87.0]
}

// The verdict on a card, counting from 1, and all but the first sentence of its explanation.
fn read_card(query: Str, card: Int) -> Text {
  tab = open_tab("/?{query}")
  verdict = text_of(tab, ".outcome:nth-child({card}) .verdict")
  reason = text_of(tab, ".outcome:nth-child({card}) .reason")
  tab.close()
  if reason.cut_text(". ").1 is some(rest) { "{verdict} | {rest}" } else { verdict }
}

test "a card gives the position of a stop that's in the gap, on either strand" {
  for card in [1, 2] {
    expect read_card("letter=1951081&to=a", card)
      == "Cut short | Amino acids: 62 kept, 90 new. Reading ends at a stop in the gap, at 1,951,351."
  }

  expect [1, 2, 3].map(card => read_card("letter=318620&to=t", card)) == [
    "Cut short | Amino acids: 124 kept, 30 new. Reading ends at a stop in the gap, at 320,031.",
    "Unchanged",
    "Altered | Amino acids: 76 kept, 1 new. Reading ends at a stop in the gap, at 321,388.",
  ]
}

test "a card gives the position of another stop, before or after the usual one" {
  expect read_card("letter=263672&to=c", 1)
    == "Cut short | Amino acids: 75 kept, 66 new. Reading ends at another stop, at 263,875."
  expect read_card("letter=263729&to=a", 1)
    == "Altered | Amino acids: 93 kept, 66 new. Reading ends at another stop, at 263,927."
}

test "a card says if reading ends at the usual stop, meets none or never begins" {
  expect read_card("letter=447430&to=a", 1)
    == "Altered | Amino acids: 164 kept, 29 new. Reading ends at the usual stop."
  expect read_card("letter=118050&to=c", 3)
    == "Altered | Amino acids: 144 kept, 3 new. The message ends with no stop."
  expect read_card("letter=1945050&to=c", 2) == "Cut short | No protein is begun."
}
