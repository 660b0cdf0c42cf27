import test_tabs { BrowserTab, css, open_tab, role, wait }
import ../helpers { location, text_of, track }

with test_tabs

fn press_all(tab: BrowserTab, names: Str) {
  tab.set_frame_rate(5)
  for name in names.split(' ') {
    tab.press_in(track, name)
    wait(2s)
  }
}

test "the keys move, zoom and go from gene to gene" {
  tab = open_tab("/?view=1001-2000")
  press_all(tab, "right right left up up down")
  expect location(tab) == "1,351 – 1,850"
  press_all(tab, "p n n p")
  expect location(tab) == "29,679 – 35,471"
}

test "a letter can be chosen, changed and put back without a pointer" {
  tab = open_tab("/?view=1904311-1904411")
  press_all(tab, "g enter right g")
  expect text_of(tab, ".verdict") == "Cut short | Unchanged | Altered"
  press_all(tab, "escape")
  expect tab.count(css(".verdict, .swapped")) == 0
}

test "the choice stops at the chromosome's first letter" {
  tab = open_tab("/?view=1-50&letter=2")
  press_all(tab, "left left")
  expect text_of(tab, ".picker h2") == "Letter 1"
}

test "the tape can be laid without a pointer" {
  tab = open_tab("/?view=1001-2001")
  press_all(tab, "m enter right enter s")
  expect text_of(tab, ".tape-reading") == "1,501 and 1,601 are 100 letters apart."
  expect tab.is_checked("Shrink gaps")
}

test "the guide lists the keys" {
  tab = open_tab("/")
  tab.click("Guide")
  expect tab.has_text(role(:dialog), "Next gene")
  tab.click("Close")
  expect tab.count(role(:dialog)) == 0
}
