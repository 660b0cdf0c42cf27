import test_tabs { BrowserTab, css, open_tab, wait }
import ../helpers { location, names_on_cards, tap_track, text_of, track }

with test_tabs

// GLOW6.3's lane has Val 79 at 750 across and 342 down, and its raised Ala is 316 down.
const with_insertion = "/?letter=1845042&ins=gca"

// Clicks wherever the pointer is, on whatever is there by now.
fn click_after(tab: BrowserTab, pause: Duration) {
  wait(pause)
  tab.pointer_down()
  tab.pointer_up()
}

fn double_click_at(tab: BrowserTab, x: F64, y: F64) {
  tab.point_at(track, x, y)
  click_after(tab, 0ms)
  click_after(tab, 150ms)
}

test "with reduced motion, a double click on the joined bar only chooses a letter" {
  tab = open_tab("/")
  tab.set_reduced_motion(true)
  exon = tab.bounding_box(css(".joined rect:nth-of-type(2)"))
  double_click_at(tab, exon.x + exon.width / 2.0 + 0.3, 302.0)
  expect text_of(tab, ".picker h2") == "Letter 1,843,627" and tab.count(css(".verdict")) == 0
  click_after(tab, 1s)
  expect names_on_cards(tab)[0] == "c.170T>G"
}

test "a second click 5 pixels away is at the same spot, and one 6 pixels away isn't" {
  (slip, letter, name) = each((5.0, "1,843,627", ""), (6.0, "1,843,617", "c.170T>G"))
  tab = open_tab("/")
  tab.set_reduced_motion(true)
  tab.point_at(track, 422.0, 302.0)
  click_after(tab, 0ms)
  tab.point_at(track, 422.0 + slip, 302.0)
  click_after(tab, 150ms)
  expect text_of(tab, ".picker h2") == "Letter {letter}" and names_on_cards(tab)[0] == name
}

test "a double click that undoes an insertion doesn't hit the square that moves under it" {
  tab = open_tab(with_insertion)
  double_click_at(tab, 750.0, 316.0)
  expect text_of(tab, ".picker h2") == "Letter 1,845,047" and tab.count(css(".verdict")) == 0
}

test "nor does it hit the Delete button that moves under it" {
  tab = open_tab(with_insertion)
  double_click_at(tab, 508.0, 440.0)
  expect names_on_cards(tab)[0] == "c.222G>T" and tab.is_focused(track)
  tab.visit(with_insertion)
  for _ in 0..2 {
    tab.finger_down(css("main"), 508.0, tab.bounding_box(track).y + 440.0)
    tab.finger_up()
    wait(150ms)
    expect names_on_cards(tab)[0] == "c.222G>T"
  }
}

// All that a click could have chosen, changed or pressed.
fn outcome(tab: BrowserTab) -> Text {
  text_of(tab, ".location, .picker h2, .outcomes, [aria-pressed=true], [aria-selected=true]")
}

test "a second click does nothing, wherever it is and whatever the first has moved under it" {
  set_time_limit(3m)

  // The views are of a region, a gene, triplets and letters. In the short window, a click that
  // moves the view also scrolls the page.
  (address, height, heights) = each(
    ("/?view=1800000-1880000", 800, [50.0, 120.0]),
    ("/", 800, [120.0, 302.0]),
    ("/", 300, [20.0, 160.0]),
    ("/?view=1844950-1845150&letter=1845042&ins=gca", 800, [190.0, 420.0]),
    (with_insertion, 800, [75.0, 290.0]),
    (with_insertion, 800, [360.0, 400.0]),
    (with_insertion, 800, [420.0, 440.0]),
  )
  tab = open_tab("/")
  tab.resize(1280, height)
  tab.set_reduced_motion(true)
  for y in heights {
    for x in [165.0, 267.0, 516.0] {
      tab.visit(address)
      tab.point_at(track, x, y)
      click_after(tab, 0ms)
      wait(450ms)
      after_one = outcome(tab)
      click_after(tab, 0ms)
      expect (x, y, outcome(tab)) == (x, y, after_one)
    }
  }
}

test "a slow second press, a third click and a finger that slips do nothing either" {
  tab = open_tab(with_insertion)
  tab.point_at(track, 750.0, 316.0)
  click_after(tab, 0ms)
  after_one = outcome(tab)
  wait(450ms)
  tab.pointer_down()
  wait(150ms)
  tab.pointer_up()
  tab.point_at(track, 752.0, 314.0)
  click_after(tab, 400ms)
  expect outcome(tab) == after_one
  tab.visit(with_insertion)
  for slip in [0.0, 10.0] {
    tab.finger_down(track, 750.0 + slip, 316.0)
    tab.finger_up()
    wait(150ms)
  }

  expect outcome(tab) == after_one
}

test "a later click, one somewhere else and a drag all still work" {
  tab = open_tab(with_insertion)
  double_click_at(tab, 750.0, 316.0)
  click_after(tab, 550ms)
  expect names_on_cards(tab)[0] == "c.233T>G"
  tab.point_at(track, 750.0, 301.0)
  click_after(tab, 100ms)
  expect names_on_cards(tab)[0] == "c.233T>C"
  tab.click("Change to A")
  expect names_on_cards(tab)[0] == "c.233T>A"
  tab.point_at(track, 750.0, 301.0)
  tab.pointer_down()
  tab.point_at(track, 530.0, 301.0)
  tab.pointer_up()
  expect location(tab) == "1,845,023 – 1,845,081"
}

test "while measuring, a double click puts down both ends of the tape" {
  tab = open_tab(with_insertion)
  tab.click("Measure")
  double_click_at(tab, 750.0, 316.0)
  expect text_of(tab, ".tape-reading") == "1,845,047 and 1,845,047 are 0 letters apart."
}
