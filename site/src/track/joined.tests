import test_tabs { open_tab }
import ../helpers { extent_of, tap_track, text_of }

test "a reverse gene's exons are joined, and numbered from the right" with test_tabs {
  tab = open_tab("/?view=1900501-1908000")
  expect text_of(tab, ".joined text") == "exon 5 | exon 4 | exon 3 | exon 2 | exon 1"
  expect tab.is_visible("The exons of MOON5.1, joined: 696 letters")

  // Exon 5 has 187 letters and exon 4 has 147, in a bar of 760 pixels that starts at 260.
  expect extent_of(tab, ".joined rect:nth-of-type(2)") == [464.0, 161.0]
}

test "clicking a joined exon goes to that letter of it" with test_tabs {
  // This is 240 pixels into the bar, which is its 220th letter and exon 4's 33rd from the left.
  tab = open_tab("/?view=1900501-1908000")
  tap_track(tab, 500.0, y: 300.0)
  expect text_of(tab, ".picker h2") == "Letter 1,902,599"
}
