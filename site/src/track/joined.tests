import test_tabs { open_tab }
import ../helpers { extent_of, text_of }

test "a reverse gene's exons are joined, and numbered from the right" with test_tabs {
  tab = open_tab("/?view=1900501-1908000")
  expect text_of(tab, ".joined text") == "exon 5 | exon 4 | exon 3 | exon 2 | exon 1"
  expect tab.is_visible("The exons of MOON5.1, joined: 696 letters")

  // Exon 5 has 187 letters and exon 4 has 147, in a bar of 760 pixels that starts at 260.
  expect extent_of(tab, ".joined rect:nth-of-type(2)") == [464.0, 161.0]
}
