import test_tabs { BrowserTab, css, open_tab, wait }
import ../helpers { location, names_on_cards, tap_track, text_of, track }

with test_tabs

// GLOW6.3's lane has Val 79 at 750 across and 342 down, and its raised Ala is 316 down.
const with_insertion = "/?letter=1845042&ins=gca"

// Clicks wherever the pointer is, on whatever is there by now.
fn click_after(tab: BrowserTab, pause: Duration) {
  wait(pause)
  tab.pointer_down()
  tab.pointer_up()
}

fn double_click_at(tab: BrowserTab, x: F64, y: F64) {
  tab.point_at(track, x, y)
  click_after(tab, 0ms)
  click_after(tab, 150ms)
}

test "with reduced motion, a double click on the joined bar only chooses a letter" {
  tab = open_tab("/")
  tab.set_reduced_motion(true)
  exon = tab.bounding_box(css(".joined rect:nth-of-type(2)"))
  double_click_at(tab, exon.x + exon.width / 2.0 + 0.3, 302.0)
  expect text_of(tab, ".picker h2") == "Letter 1,843,627" and tab.count(css(".verdict")) == 0
  click_after(tab, 1s)
  expect names_on_cards(tab)[0] == "c.170T>G"
}

test "a double click that undoes an insertion doesn't hit the square that moves under it" {
  tab = open_tab(with_insertion)
  double_click_at(tab, 750.0, 316.0)
  expect text_of(tab, ".picker h2") == "Letter 1,845,047" and tab.count(css(".verdict")) == 0
}

test "nor does it hit the Delete button that moves under it" {
  tab = open_tab(with_insertion)
  double_click_at(tab, 508.0, 440.0)
  expect names_on_cards(tab)[0] == "c.222G>T"
}
