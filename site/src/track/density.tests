import test_tabs { css, open_tab }
import ../helpers { extent_of, text_of }

test "every gene is counted once" { expect bins.sum(bin => bin.count) == moth.genes.size }

test "the bars count the genes that begin under them" with test_tabs {
  // Genes begin at about 30, 62, 79, 109, 130, 157, 174, 201, 240, 263, 268, 274, 279, 288 and 297
  // thousand.
  tab = open_tab("/?view=1-300000")
  expect text_of(tab, ".bin") == "1 | 2 | 2 | 2 | 2 | 6"
  expect extent_of(tab, ":nth-child(4 of .bin) rect") == [640.0, 213.0]

  // The tallest bar on the chromosome is for 8 genes, and is 184 high.
  expect tab.attribute(css(":nth-child(4 of .bin) rect"), "height") == "46"
  expect tab.count(css(".forward .gene")) == 8 and tab.count(css(".reverse .gene")) == 7
}
