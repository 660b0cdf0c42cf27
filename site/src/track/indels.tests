import test_tabs { css, open_blank_tab, open_tab, role }
import ../helpers { click, extent_of, lane, names_on_cards, tap_track, text_of, track }

with test_tabs

// There are 20 pixels to a letter, and 1,845,043 begins at 400.
const close_up = "/?view=1845023-1845086"

test "the deletion that's used is struck out on both strands" {
  strand = each("forward", "reverse")
  tab = open_tab("{close_up}&letter=1845043&del=3")
  expect extent_of(tab, ".deleted.{strand} rect") == [400.0, 60.0]
  tab.visit("/?view=1848331-1848394&letter=1848331&del=2")
  expect extent_of(tab, ".deleted.{strand} rect") == [40.0, 40.0]
  expect extent_of(tab, ".ring") == [0.0, 20.0]
}

test "inserted letters hang from their place, and each lane that reads them has their triplets" {
  tab = open_tab("{close_up}&letter=1845042&ins=gca")
  expect extent_of(tab, ".tray") == [358.0, 84.0]
  expect text_of(tab, ".inserted .letter") == "G | C | A | C | G | T"
  expect text_of(tab, ".triplet.new") == "Ala 77 | Ala 77"
  tap_track(tab, 430.0, y: 110.0)
  expect tab.address().ends_with("letter=1845042&strand=forward&ins=gca")
  tab.visit("{close_up}&letter=1845042&ins=gcataagca")
  expect text_of(tab, "{lane(1)} .raised .triplet") == "Ala 77 | Stop 78"
  tab.visit("/?view=1845050-1845113&letter=1845042&ins=gca")
  expect tab.count(css(".inserted, .raised")) == 0
}

test "a reverse gene reads inserted letters from right to left, even into a split triplet" {
  tab = open_tab("/?letter=1904362&ins=aac")
  expect text_of(tab, ".inserted .reverse .letter") == "C | A | A"
  expect text_of(tab, "{lane(1)} .raised .triplet") == "Thr 108 | Leu"
  expect text_of(tab, "{lane(1)} .parted") == "Thr 108"
}

test "the longest insertion can all be read on a small phone, wherever its place is" {
  tab = open_blank_tab()
  tab.resize(320, 1400)
  range = each("1845042-1845057", "1845035-1845050", "1845028-1845043")
  tab.visit("/?view={range}&letter=1845042&ins={"gca".repeat(10)}")
  edges = tab.bounding_box(track)
  letters = tab.bounding_boxes(css(".inserted .forward text"))
  expect letters.size == 30 and letters.all(letter => letter.height >= 12.0)
  expect edges.x <= letters[0].x and letters[29].x + letters[29].width <= edges.x + edges.width
  for i in 1..30 {
    expect letters[i - 1].x + letters[i - 1].width <= letters[i].x
  }
}

test "no change moves the ruler, the tape, the search or the preview squares" {
  set_time_limit(2m)
  readings = ["letter=1845043", each("letter=1845043&del=3", "letter=1845042&ins=gcat")].map(
    rest => {
      tab = open_tab("{close_up}&{rest}")
      tab.click("Measure")
      tap_track(tab, 390.0)
      tap_track(tab, 470.0)
      expect text_of(tab, ".tape-reading") == "1,845,042 and 1,845,046 are 4 letters apart."
      tab.type("Go to", "GLOW6.1 c.240")
      ruler = tab.attribute(css(".ruler path"), "d")
      (ruler, text_of(tab, ".ruler text, .square.altered"), tab.texts(role(:option)))
    }
  )

  expect readings[1] == readings[0]
}

test "a preview square still makes its swap, though an insertion has moved it down" {
  tab = open_tab("{close_up}&letter=1845042&ins=gca")
  square = tab.bounding_boxes(css(".square rect"))[0]
  letter = tab.texts(css(".square"))[0].lower_ascii()
  tap_track(tab, 10.0, y: square.y + 7.0 - tab.bounding_box(track).y)
  expect tab.address().ends_with("letter=1845023&strand=forward&to={letter}")
}

test "a click on a raised triplet keeps the insertion, and one on the lane below chooses" {
  tab = open_tab("/?letter=1845042&ins=gca")
  tab.set_frame_rate(5)

  // The raised Ala is from 609 to 693 across, in the lanes of GLOW6.1 and GLOW6.3.
  y = each(164.0, 316.0)
  for x in [610.0, 651.0, 692.0] {
    tap_track(tab, x, y: y)
    expect text_of(tab, ".picker h2") == "Letter 1,845,042"
    expect names_on_cards(tab)[0] == "c.228_229insGCA"
  }

  tap_track(tab, 750.0, y: y + 26.0)
  expect text_of(tab, ".picker h2") == "Letter 1,845,047" and tab.count(css(".verdict")) == 0
}

// These are in a reverse gene, in a forward one with a stop among the letters, against the window's
// edge, and in a view where letters are too small to read.
fn some_insertion() -> Text {
  each(
    "/?letter=1904372&strand=forward&ins=gttgttacgacgacgtttgcagcatgcatg",
    "/?letter=1845042&ins=gcataagcagca",
    "/?view=1845041-1845104&letter=1845042&ins=gcatgcat",
    "/?view=1844950-1845150&letter=1845042&ins=gca",
  )
}

test "a click on anything that's drawn for an insertion chooses nothing" {
  set_time_limit(3m)
  tab = open_tab(some_insertion())
  tab.set_frame_rate(5)
  (top, before) = (tab.bounding_box(track).y, text_of(tab, ".location, .picker h2, .outcomes"))
  expect tab.count(css(".raised rect")) >= 2
  for box in tab.bounding_boxes(css(".raised rect, .tray")) {
    for (x, y) in [(1.5, 1.5), (box.width - 1.5, box.height - 1.5)] {
      tap_track(tab, box.x + x, y: box.y + y - top)
      expect text_of(tab, ".location, .picker h2, .outcomes") == before
    }
  }
}

test "a click beside a raised triplet still chooses, as does one in a lane that has none" {
  // The letters hang from 483 to 819 across. Reading stops at 651, and GLOW6.2 reads none of them.
  (x, y, letter) = each(
    (481.0, 164.0, "1,845,035"),
    (653.0, 164.0, "1,845,043"),
    (600.0, 150.0, "1,845,040"),
    (600.0, 179.0, "1,845,040"),
    (600.0, 240.0, "1,845,040"),
  )
  tab = open_tab("/?letter=1845042&ins=gcataagcagca")
  tap_track(tab, x, y: y)
  expect text_of(tab, ".picker h2") == "Letter {letter}"
}

test "from afar no triplet is raised, so a click there chooses" {
  tab = open_tab("/?view=1844403-1845682&letter=1845042&ins=gca")
  tap_track(tab, 660.5, y: 164.0)
  expect text_of(tab, ".picker h2") == "Letter 1,845,063"
}

test "the tape can end on a raised triplet" {
  tab = open_tab("/?letter=1845042&ins=gca")
  tab.click("Measure")
  tap_track(tab, 690.0, y: 164.0)
  expect text_of(tab, ".tape-reading") == "It starts at 1,845,044. Now click where it ends."
}
