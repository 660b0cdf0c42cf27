import test_tabs { css, open_tab }
import ../genetics/change { Change, Swap }
import ../genetics/helpers as genes { sample, small_gene }
import ../helpers { click, location, text_of }

with test_tabs

test "each protein is spelled out, with what the change makes new or loses" {
  tab = open_tab("/")
  click(tab, "One letter, three outcomes")
  tab.click("Proteins")
  expect tab.texts(css(":nth-child(2 of .protein) button")).join("")
    == "MPFLYYFELYRYVVMAQRLPRCLRSNSSSRISIRGRSLLILKPSHVFGSGDLEADGIYLDPLAQCVPVPHVARLITLRRKCN"
  lost = tab.texts(css(".lost")).join("")
  expect lost.size == 96 and lost.starts_with("LSLLDV") and text_of(tab, ".beads .new") == "W"
}

test "an amino acid leads to the first letter of its triplet" {
  tab = open_tab("/?view=1900501-1908000")
  tab.click("Proteins")
  click(tab, css(":nth-child(1 of .protein) button:nth-child(107)"))
  expect text_of(tab, ".picker h2") == "Letter 1,904,363"
}

test "an amino acid that's read from a gap leads there, and the change is kept" {
  // GLOW6.1's ATG is at 1,842,773, and with its first gap left in it's read straight on from there.
  // Its 52nd amino acid happens to be the usual one.
  (number, range) = each((52, "1,842,897 – 1,842,955"), (85, "1,842,996 – 1,843,054"))
  tab = open_tab("/?view=1842256-1851196&letter=1842926&to=g")
  tab.click("Proteins")
  click(tab, css(":nth-child(1 of .protein) button:nth-child({number})"))
  expect location(tab) == range and tab.address().ends_with("letter=1842926&strand=forward&to=g")
}

test "amino acids that follow extra ones still lead to their own triplets" {
  // ATG TGg tcc acG AAA T|AC, where the gene begins at 100.
  (dna, version) = sample(small_gene, :forward)
  made = beads(version, Report(dna, version, Change.swap(Swap { position: 112, to: :c })))
  expect made.map(bead => bead.fate) == [:kept, :kept, :new, :new, :kept, :kept]
  expect made.map(bead => bead.spot)
    == [102, 105, 108, 111, 114, 117].map(first => Spot.usual(first))
}
