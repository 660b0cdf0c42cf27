import test_tabs { BrowserTab, css, open_tab }
import ../helpers { click, drag_track, extent_of, lane, tap_track, text_of, track }
import ../layout/helpers as layout { showing }

with test_tabs

// Taps just inside the end of exon 1 and the start of exon 7, wherever those are drawn.
fn measure_across_gaps(tab: BrowserTab) -> Text {
  first = extent_of(tab, "{lane(1)} :nth-child(1 of .exon)")
  last = extent_of(tab, "{lane(1)} :nth-child(7 of .exon)")
  tap_track(tab, first[0] + first[1] - 3.0)
  tap_track(tab, last[0] + 3.0)
  text_of(tab, ".tape-reading")
}

test "shrinking the gaps changes neither a tape that's laid nor a new measurement" {
  reading = "1,842,924 and 1,850,525 are 7,601 letters apart."
  tab = open_tab("/")
  tab.click("Measure")
  expect measure_across_gaps(tab) == reading
  drawn_at = tab.attribute(css(".tape line"), "x1")
  click(tab, "Shrink gaps")
  expect tab.attribute(css(".tape line"), "x1") != drawn_at
  expect text_of(tab, ".tape-reading") == reading and text_of(tab, ".tape") == "7,601 letters apart"
  expect measure_across_gaps(tab) == reading
}

// Taps this many pixels into the first gap in view, from each of its ends.
fn measure_into_gap(tab: BrowserTab, pixels: F64) -> Text {
  left = extent_of(tab, "{lane(1)} :nth-child(1 of .exon)")
  right = extent_of(tab, "{lane(1)} :nth-child(2 of .exon)")
  tap_track(tab, left[0] + left[1] + pixels)
  tap_track(tab, right[0] - pixels)
  text_of(tab, ".tape-reading")
}

test "the tape still catches on the exons when shrinking brings their triplets into view" {
  (range, reading) = each(
    ("1842700-1843700", "1,842,924 and 1,843,600 are 676 letters apart."),
    ("1904360-1904990", "1,904,459 and 1,904,890 are 431 letters apart."),
  )
  tab = open_tab("/?view={range}")
  tab.click("Measure")
  expect tab.count(css(".triplet")) == 0
  expect measure_into_gap(tab, 2.0) == reading
  click(tab, "Shrink gaps")
  expect tab.count(css(".triplet")) > 0
  expect measure_into_gap(tab, 2.0) == reading
}

test "the tape takes a readable letter as it's clicked, even beside a shrunk gap" {
  tab = open_tab("/?view=1842901-1843620&gaps=shrunk")
  click(tab, "Measure")
  expect tab.count(css(".letter")) > 0
  expect measure_into_gap(tab, 2.0) == "1,842,925 and 1,843,599 are 674 letters apart."
}

test "a tape that's still being stretched catches on an exon too" {
  tab = open_tab("/?view=1842700-1843700&gaps={each("open", "shrunk")}")
  click(tab, "Measure")
  left = extent_of(tab, "{lane(1)} :nth-child(1 of .exon)")
  right = extent_of(tab, "{lane(1)} :nth-child(2 of .exon)")
  tap_track(tab, left[0] + left[1] + 2.0)
  tab.point_at(track, right[0] - 2.0, 150.0)
  expect text_of(tab, ".tape") == "676 letters apart"
}

test "the tape follows the pointer, and can be dragged along and laid backward" {
  tab = open_tab("/?view=1001-1064")
  tab.click("Measure")
  tap_track(tab, 210.0)
  tab.point_at(track, 230.0, 150.0)
  expect text_of(tab, ".tape") == "1 letter apart"
  drag_track(tab, 300.0, 700.0)
  tap_track(tab, 10.0)
  expect text_of(tab, ".tape-reading") == "1,011 and 981 are 30 letters apart."
  expect tab.attribute(css(".tape line"), "x1") == "610" and tab.count(css(".picker")) == 0
}

test "a tape that's put away half laid is forgotten" {
  tab = open_tab("/?view=1001-1064")
  tab.click("Measure")
  tap_track(tab, 210.0)
  tab.click("Measure")
  tap_track(tab, 10.0)
  expect text_of(tab, ".picker h2") == "Letter 1,001" and tab.count(css(".tape")) == 0
  tab.click("Measure")
  expect text_of(tab, ".tape-reading") == "Click the track where the tape should start."
}

test "the tape's reading stays whole for as long as any of the tape is in view" {
  tab = open_tab("/?view=1001-2280")
  tab.click("Measure")
  tap_track(tab, 100.0)
  tap_track(tab, 1200.0)
  drag_track(tab, 1200.0, 130.0)
  expect extent_of(tab, ".tape rect") == [0.0, 152.0]
  drag_track(tab, 400.0, 200.0)
  expect tab.count(css(".tape")) == 0
}

// Lays the tape by tapping the middles of two letters, in the view from `first` to `last`.
fn measure_between(letters: [Int], first: Int, last: Int, gaps: Str) -> Text {
  tab = open_tab("/?view={first}-{last}&gaps={gaps}")
  click(tab, "Measure")
  frame = showing(first, last, shrunk_by: if gaps == "shrunk" { 1.0 } else { 0.0 })
  for letter in letters {
    tap_track(tab, frame.center_of(letter) / frame.width * 1280.0)
  }

  text_of(tab, ".tape-reading")
}

test "the tape doesn't jump to an exon's end that's drawn far away" {
  (from, reading) = each(
    (263_266, "263,266 and 263,314 are 48 letters apart."),
    (263_261, "263,258 and 263,314 are 56 letters apart."),
  )
  expect measure_between([from, 263_314], 244_059, 263_358, "shrunk") == reading
}

test "how far the tape jumps goes by the shrunk gaps, whichever way the switch is" {
  (from, reading) = each(
    (1_901_115, "1,901,130 and 1,902,567 are 1,437 letters apart."),
    (1_901_100, "1,901,100 and 1,902,567 are 1,467 letters apart."),
  )
  expect measure_between([from, 1_902_552], 1_900_537, 1_907_864, each("open", "shrunk")) == reading
}
