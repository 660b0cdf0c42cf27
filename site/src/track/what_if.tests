import test_tabs { css, open_tab }
import ../helpers { tap_track, text_of }

with test_tabs

test "each square has the worst verdict of any version, for the gene's own strand" {
  // TTA becomes TAA, TCA or TGA in MOON5.1.
  expect try_all(1_904_362) == [(:a, :cut_short), (:c, :altered), (:g, :cut_short)]

  // This is silent in MOON5.1, but AAA becomes CAA, GAA or TAA in MOON5.2.
  expect try_all(1_902_698) == [(:c, :altered), (:g, :altered), (:t, :cut_short)]
  expect try_all(10).is_empty()
}

test "the squares are drawn for each letter, and clicking one makes its change" {
  // GLOW6 has ATG CTT at the right of this view, and its first letter is the 14th.
  tab = open_tab("/?view=1842739-1842778")
  expect tab.count(css(".square")) == 27 * 3
  expect tab.texts(css(".square.cut_short")).join("") == "CGTACGACT"
  expect tab.texts(css(".square.altered")).join("") == "AGTACG"
  tap_track(tab, 37.5 * 32.0, y: 310.0)
  expect tab.texts(css(".spelling"))[..2] == ["CTT Leu", "GTT Val"]
  expect text_of(tab, ".verdict") == "Altered | Altered | Altered"
}

test "a square shows an early stop as cut short, even if the protein is longer" {
  // The view's only splice signal is the GT at 1,951,081, and its other letters are in the gap.
  tab = open_tab("/?view=1951081-1951120")
  expect tab.texts(css(".square.cut_short")).join("") == "ACTACG"
}
