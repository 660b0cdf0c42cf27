import test_tabs { BrowserTab, css, open_tab, wait }
import ../helpers { extent_of, lane, location, tap_track, text_of, track }

with test_tabs

fn outline(tab: BrowserTab, selector: Str) -> Text {
  tab.attribute(css(selector), "d") else panic("that isn't a path")
}

test "a number on the ruler is over its own letter, whether or not a gap before it is shrunk" {
  tab = open_tab("/?view=1843641-1845190&letter=1845100&gaps={each("open", "shrunk")}")
  wait(1s)
  ring = extent_of(tab, ".ring")
  label = tab.attribute(css(".ruler text", text: "1,845,100"), "x")
  x = label?.to_float() else panic("there's no such label")
  expect (x - ring[0] - ring[1] / 2.0).abs() <= 1.0
}

test "a gene's arrow and arrowheads point the way that it's read" {
  // Each view ends with the letters of its gene, so the arrow runs from edge to edge.
  heads = "{lane(1)} :nth-child(1 of .gap) path"
  tab = open_tab("/?view=1842752-1850700")
  expect outline(tab, ".forward .gene path").starts_with("M0 40H1271L1280 ")
  expect outline(tab, heads).ends_with("l4 3.5l-4 3.5")
  tab.visit("/?view=1900944-1907457")
  expect outline(tab, ".reverse .gene path").starts_with("M1280 64H9L0 ")
  expect outline(tab, heads).ends_with("l-4 3.5l4 3.5")
}

test "the edges never cut a name or a number, as the track slides by at any zoom" {
  set_time_limit(2m)
  range = each("1-300000", "1830001-1860000", "1842256-1851196", "1845021-1845036")
  tab = open_tab("/?view={range}")
  tab.resize(400, 1200)
  tab.click("Measure")
  tap_track(tab, 100.0)
  tap_track(tab, 160.0)
  edges = tab.bounding_box(track)
  for _ in 0..20 {
    tab.scroll_by(track, 11.0, 0.0)
    labels = tab.bounding_boxes(css("#track text:not(.letter *, .square *)"))
    expect not labels.is_empty()
    for edge in [edges.x, edges.x + edges.width] {
      expect not labels.any(label => label.x + 1.0 < edge < label.x + label.width - 1.0)
    }
  }
}

test "taps lead from the whole chromosome to a gene, and then to a letter" {
  tab = open_tab("/?view=1-2400000")
  tap_track(tab, 10.0)
  expect location(tab) == "29,679 – 35,471"
  tap_track(tab, 20.0)
  expect text_of(tab, ".picker h2") == "Letter 29,769" and location(tab) == "29,740 – 29,798"
  expect tab.has_text(css(".outcomes"), "between genes")
}
