import test_tabs { BrowserTab, css, open_tab, role, wait }
import ./helpers { location }

with test_tabs

fn go(tab: BrowserTab, query: Str) {
  tab.set_frame_rate(5)
  tab.type("Go to", query)
  tab.press("enter")
  wait(2s)
}

test "a coding position leads to a letter that has the same coding position" {
  tab = open_tab("/")
  tab.type("Go to", "moon5 c.321")
  expect tab.texts(role(:option))
    == ["MOON5.1 c.321 A at 1,902,713", "MOON5.3 c.321 G at 1,901,130"]
  go(tab, "moon5 c.321")
  expect tab.texts(css(".place"))[0] == "Exon 4 · c.321 · triplet 107" and tab.is_visible("Keep A")
}

test "a gene or a range comes into view, and a mistake gets advice" {
  tab = open_tab("/")
  go(tab, "whiff1")
  expect location(tab) == "29,679 – 35,471"
  go(tab, "9,000 – 5,001")
  expect location(tab) == "5,001 – 9,000" and tab.count(css(".toast")) == 0
  go(tab, "3000000")
  expect location(tab) == "5,001 – 9,000" and tab.has_text(css(".toast"), "Try a gene")
}

test "going to a letter in a shrunk gap opens the gaps" {
  tab = open_tab("/?gaps=shrunk")
  go(tab, "c.50")
  expect tab.is_checked("Shrink gaps")
  go(tab, "1844000")
  expect not tab.is_checked("Shrink gaps") and location(tab) == "1,843,971 – 1,844,029"
}

test "a second Enter on the way to a letter doesn't choose another" {
  tab = open_tab("/")
  tab.type("Go to", "moon5 c.321")
  tab.press("enter")
  wait(400ms)
  tab.press("enter")
  wait(2s)
  expect tab.texts(css(".picker h2")) == ["Letter 1,902,713"]
}

test "a version's name leads where its gene's does" {
  tab = open_tab("/?view=1-1000")
  go(tab, "GLOW6.4")
  expect location(tab) == "1 – 1,000" and tab.has_text(css(".toast"), "Nothing matches")
  go(tab, each("GLOW6", "GLOW6.2", "glow6.2"))
  expect location(tab) == "1,842,256 – 1,851,196"
}
