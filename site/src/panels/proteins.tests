import test_tabs { css, open_tab }
import ../genetics/bases { Strand }
import ../genetics/change { Change, Swap }
import ../genetics/helpers as genes { sample, small_gene }
import ../genetics/request { Request }
import ../helpers { click, location, text_of }

with test_tabs

test "each protein is spelled out, with what the change makes new or loses" {
  tab = open_tab("/")
  click(tab, "One letter, three outcomes")
  tab.click("Proteins")
  expect tab.texts(css(":nth-child(2 of .protein) button")).join("")
    == "MPFLYYFELYRYVVMAQRLPRCLRSNSSSRISIRGRSLLILKPSHVFGSGDLEADGIYLDPLAQCVPVPHVARLITLRRKCN"
  lost = tab.texts(css(":nth-child(1 of .protein) .lost")).join("")
  expect text_of(tab, ":nth-child(n + 2 of .protein) .lost") == "L"
  expect lost.size == 96 and lost.starts_with("LSLLDV") and text_of(tab, ".beads .new") == "W"
}

test "an amino acid leads to the first letter of its triplet" {
  tab = open_tab("/?view=1900501-1908000")
  tab.click("Proteins")
  click(tab, css(":nth-child(1 of .protein) button:nth-child(107)"))
  expect text_of(tab, ".picker h2") == "Letter 1,904,363"
}

test "an amino acid that's read from a gap leads there, and the change is kept" {
  // GLOW6.1's ATG is at 1,842,773, and with its first gap left in it's read straight on from there.
  // Its 52nd amino acid happens to be the usual one.
  (number, range) = each((52, "1,842,897 – 1,842,955"), (85, "1,842,996 – 1,843,054"))
  tab = open_tab("/?view=1842256-1851196&letter=1842926&to=g")
  tab.click("Proteins")
  click(tab, css(":nth-child(1 of .protein) button:nth-child({number})"))
  expect location(tab) == range and tab.address().ends_with("letter=1842926&strand=forward&to=g")
}

test "amino acids that follow extra ones still lead to their own triplets" {
  // ATG TGg tcc acG AAA T|AC, where the gene begins at 100.
  (dna, version) = sample(small_gene, :forward)
  made = beads(version, Report(dna, version, Change.swap(Swap { position: 112, to: :c })))
  expect made.map(bead => bead.fate) == [:kept, :kept, :new, :new, :kept, :kept]
  expect made.map(bead => bead.spot)
    == [102, 105, 108, 111, 114, 117].map(first => Spot.usual(first))
}

const top = ":nth-child(1 of .protein)"

test "a deletion in frame strikes out just what it takes, in its place" {
  tab = open_tab("/?letter=1845043&del=3")
  tab.click("Proteins")
  expect tab.attribute(css("{top} .lost"), "data-tip") == "Arginine 77"
  expect [76, 77, 78].map(
    n => tab.attribute(css("{top} button:nth-child({n})"), "data-tip") else ""
  ) == ["Phenylalanine 76", "Arginine 77", "Valine 77"]
}

test "a longer protein still has its lost amino acids struck out" {
  tab = open_tab("/?letter=1951081&to=a")
  tab.click("Proteins")
  expect ["kept", "new", "lost"].map(fate => tab.count(css("{top} .{fate}"))) == [62, 90, 87]
  expect text_of(tab, "{top} .tally") == "62 kept, 90 new, 87 struck out"
}

test "a click on a kept, a lost or an inserted amino acid goes there, and the change stays" {
  sip = moth.gene_named("SIP8").versions[0]
  (query, bead, position) = each(
    ("letter=1951081&strand=forward&to=a", 1, sip.to_chromosome(1)),
    ("letter=1951081&strand=forward&to=a", 153, sip.to_chromosome(3 * 62 + 1)),
    ("letter=1845042&strand=forward&ins=gca", 77, 1_845_043),
  )
  tab = open_tab("/?view={position - 300}-{position + 500}&{query}")
  tab.click("Proteins")
  click(tab, css("{top} button:nth-child({bead})"))
  expect location(tab) == "{(position - 29).with_commas()} – {(position + 29).with_commas()}"
  expect tab.address().ends_with(query)
}

test "the proteins are those of the gene in the middle of the view, even if another is changed" {
  tab = open_tab("/?letter=1845043&del=1")
  tab.click("Proteins")
  changed = text_of(tab, ".protein")
  expect text_of(tab, "{top} .tally") == "76 kept, 45 new, 215 struck out"
  click(tab, "Chromosome")
  expect tab.texts(css(".protein h3")).map(title => title.cut(' ').0) == ["MOLT7.1", "MOLT7.2"]
  click(tab, "Gene")
  expect text_of(tab, ".protein") == changed
}

type Index = Int where 0 <= it < small_gene.size

test "the beads spell both proteins, whatever the change" (
  index: Index,
  request: Request,
  strand: Strand,
) {
  (dna, version) = sample(small_gene, strand)
  report = Report(dna, version, request.change(dna, genes.at(strand, index), strand))
  made = beads(version, report)
  expect made.filter(bead => bead.fate != :new).map(bead => bead.amino) == report.before
  expect made.filter(bead => bead.fate != :lost).map(bead => bead.amino) == report.after
}
