import test_tabs { css, open_tab, wait }
import ./helpers { click, delete_letters, drag_track, go, location, text_of, track }

with test_tabs

test "the example in README.md runs as it's shown" {
  tab = open_tab("/")
  go(tab, "GLOW6.1 c.229del")
  expect tab.texts(css(".verdict"))[..2] == ["Cut short", "Unchanged"]
  expect tab.texts(css(".place"))[1] == "Exon 3, which this version leaves out"
  expect tab.texts(css(".reason"))[0]
    == "Frameshift: deleting 1 letter puts the triplets that follow out of step. "
      + "Amino acids: 76 kept, 45 new. Reading ends at another stop, at 1,845,279."
  expect tab.value("Or delete this many, starting here") == "1"
  delete_letters(tab, "3")
  expect tab.texts(css(".verdict"))[0] == "Altered"
}

test "the buttons zoom from the whole chromosome down to letters" {
  tab = open_tab("/")
  click(tab, "Chromosome")
  expect location(tab) == "1 – 2,400,000" and tab.is_disabled("Zoom out")
  click(tab, "Zoom in")
  expect location(tab) == "600,001 – 1,800,000" and text_of(tab, ".in-view") == "1,200,000 letters"
  for level in ["Region", "Gene", "Letters"] {
    click(tab, level)
    expect text_of(tab, ".segmented [aria-pressed=true]") == level
  }

  click(tab, "Zoom in")
  expect text_of(tab, ".in-view") == "37 letters" and tab.is_disabled("Zoom in")
}

test "dragging moves along the chromosome, and takes over from a flight" {
  tab = open_tab("/")
  click(tab, "Chromosome")
  click(tab, "Zoom in")
  drag_track(tab, 700.0, 572.0)
  expect location(tab) == "720,001 – 1,920,000"

  tab.click("Letters")
  wait(200ms)
  drag_track(tab, 700.0, 572.0)
  stopped_at = location(tab)
  wait(2s)
  expect location(tab) == stopped_at
}

test "a pinch zooms, and one that's interrupted leaves no finger behind" {
  tab = open_tab("/")
  click(tab, "Chromosome")
  tab.finger_down(track, 540.0, 150.0)
  tab.finger_down(track, 740.0, 150.0, finger: 2)
  tab.finger_move(track, 440.0, 150.0)
  tab.finger_move(track, 840.0, 150.0, finger: 2)
  tab.cancel_touch()
  expect location(tab) == "600,001 – 1,800,000"
  drag_track(tab, 700.0, 572.0)
  expect location(tab) == "720,001 – 1,920,000"
}

test "the switch keeps the same letters in view, even if it's flipped back halfway" {
  tab = open_tab("/")
  (before, ruler) = (location(tab), text_of(tab, ".ruler text"))
  tab.click("Shrink gaps")
  wait(300ms)
  click(tab, "Shrink gaps")
  expect location(tab) == before and text_of(tab, ".ruler text") == ruler
  click(tab, "Shrink gaps")
  expect location(tab) == before and text_of(tab, ".ruler text") != ruler
}

test "the switch keeps a region in view at the end of the chromosome" {
  tab = open_tab("/?view=29679-35471")
  click(tab, "Region")
  before = location(tab)
  click(tab, "Shrink gaps")
  expect location(tab) == before and text_of(tab, ".segmented [aria-pressed=true]") == "Region"
}

test "the wheel zooms, and a sideways swipe moves along" {
  tab = open_tab("/?view=10001-11280")
  tab.scroll_by(track, 100.0, 0.0)
  expect location(tab) == "10,101 – 11,380"
  for _ in 0..30 { tab.scroll_by(track, 0.0, -200.0) }
  expect location(tab) == "10,723 – 10,758"
}

test "zooming back in returns to the chosen letter" {
  tab = open_tab("/?view=1-2400000&letter=1844000")
  click(tab, "Letters")
  expect location(tab) == "1,843,971 – 1,844,029"
}

test "the page fits a phone" {
  tab = open_tab("/?letter=1904362&{each("to=g", "del=30", "ins=gcagcagcagcagcagcagcagcagcagca")}")
  tab.resize(360, 740)
  for name in ["Change a letter", "Proteins", "Genes", "Genetic code"] {
    tab.click(name)
    expect not tab.overflows_horizontally(css("html"))
  }
}

test "random use doesn't break the page" {
  set_time_limit(3m)
  tab = open_tab("/")
  tab.set_frame_rate(5)
  tab.run_random_steps(60)
}

test "someone who asks for less motion arrives at once" {
  tab = open_tab("/")
  tab.set_reduced_motion(true)
  tab.click("Chromosome")
  expect location(tab) == "1 – 2,400,000"
}
