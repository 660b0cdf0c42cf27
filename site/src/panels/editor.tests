import test_tabs { css, open_tab }
import ../helpers { drag_track, tap_track, text_of }

with test_tabs

// There are 20 pixels to a letter, so 1,904,362 is at 630. It's the last letter of MOON5's exon 3.
const by_a_gap = "/?view=1904331-1904394"

test "the track shows a change on both strands, until it's put back" {
  tab = open_tab(by_a_gap)
  tap_track(tab, 630.0)
  tab.click("Change to G")
  expect tab.texts(css(".reverse .letter"))[31] == "G"
    and tab.texts(css(".forward .letter"))[31] == "C"
  expect text_of(tab, ".triplet.new") == "Stop | Trp"
  tab.click("Keep T")
  expect tab.texts(css(".reverse .letter"))[31] == "T"
    and text_of(tab, ".verdict, .triplet.new") == ""
}

test "changing the other strand changes the gene's letter to its partner" {
  tab = open_tab(by_a_gap)
  tap_track(tab, 630.0, y: 50.0)
  tab.click("Change to C")
  expect text_of(tab, ".reading") == "MOON5 is read along the other strand, where T becomes G."
  expect text_of(tab, ".verdict") == "Cut short | Unchanged | Altered"
  tap_track(tab, 630.0, y: 75.0)
  expect text_of(tab, ".bases [aria-pressed=true]") == "G"
}

test "a drag keeps the change, and choosing another letter puts it back" {
  tab = open_tab(by_a_gap)
  tap_track(tab, 630.0)
  tab.click("Change to G")
  drag_track(tab, 300.0, 340.0)
  expect tab.count(css(".verdict")) == 3
  tap_track(tab, 690.0)
  expect text_of(tab, ".picker h2") == "Letter 1,904,363" and tab.count(css(".verdict")) == 0
}
