import test_tabs { css, open_tab }
import ../helpers {
  cards, delete_letters, extent_of, go, insert_letters, names_on_cards, tap_track, text_of,
}

with test_tabs

test "each card names a swap by its own version's numbers, once the letter is changed" {
  tab = open_tab("/?letter=1848331&to=a")
  expect names_on_cards(tab) == ["c.621G>A", "c.495G>A", "c.475G>A"]
  tab.visit("/?letter=1845043&to=t")
  expect names_on_cards(tab) == ["c.229C>T", "", "c.229C>T"]
  tab.visit("/?letter=1845043{each("", "&to=c")}")
  expect names_on_cards(tab) == ["", "", ""]
}

test "a card names a deletion or an insertion, and gives the letters as the gene reads them" {
  (query, name) = each(
    ("letter=1845043&del=1", "c.229del"),
    ("letter=1845043&del=3", "c.229_231del"),
    ("letter=1845042&ins=gca", "c.228_229insGCA"),
    ("letter=1904372&strand=forward&to=t", "c.310C>A"),
    ("letter=1904372&strand=forward&ins=gtt", "c.309_310insAAC"),
  )
  expect names_on_cards(open_tab("/?{query}"))[0] == name
}

test "in a repeat, the cards name the change that's drawn" {
  tab = open_tab("/?letter=1848331&del=2")
  expect names_on_cards(tab) == ["c.623_624del", "c.497_498del", "c.477_478del"]
}

test "a card may give a coding position but no name, if none fits" {
  // This takes the A of ATG and the 29 letters before it.
  tab = open_tab("/?letter=1842744&del=30")
  expect tab.texts(css(".place"))[0] == "Exon 1 · c.1 · triplet 1"
  expect names_on_cards(tab) == ["", "", ""]
}

test "the name of 30 inserted letters can all be read on a phone" {
  letters = "GCA".repeat(10)
  tab = open_tab("/?letter=1845042&ins={letters}")
  tab.resize(each(320, 390), 700)
  expect names_on_cards(tab)[0] == "c.228_229ins{letters}"
  card = css(".outcome:nth-child(1)")
  expect not tab.overflows_horizontally(card) and not tab.overflows_horizontally(css("html"))
  expect not tab.overflows_horizontally(css(".outcome:nth-child(1) .change-name"))
}

test "letters inserted just before an exon have a coding position, but no name" {
  tab = open_tab("/?letter=1902714&strand=reverse&ins=c")
  expect names_on_cards(tab) == ["", "", ""]
  expect tab.texts(css(".place"))[0] == "Exon 4 · c.321 · triplet 107"
  expect tab.texts(css(".verdict")) == ["Cut short", "Cut short", "Unchanged"]
  reasons = tab.texts(css(".reason"))
  expect reasons.map(reason => reason.cut(':').0) == ["Frameshift", "Frameshift", "Intronic"]
  expect reasons[0].contains(" 106 kept, 9 new.") and reasons[1].contains(" 74 kept, 3 new.")
}

test "one change to a split triplet of a reverse gene has three outcomes" {
  // There are 20 pixels to a letter, and the last of MOON5's exon 3 is at 630.
  tab = open_tab("/?view=1904331-1904394")
  tap_track(tab, 630.0)
  expect text_of(tab, ".picker h2") == "Letter 1,904,362"
    and extent_of(tab, ".ring") == [620.0, 20.0]
  expect text_of(tab, ".place")
    == "Exon 3 · c.320 · triplet 107 | Exon 3, which this version leaves out | Exon 3 · c.320 · triplet 107"
  tab.click("Change to G")
  expect text_of(tab, ".verdict") == "Cut short | Unchanged | Altered"
  expect text_of(tab, ".spelling") == "TT⋯A Leu | TG⋯A Stop | TT⋯G Leu | TG⋯G Trp"
  expect text_of(tab, ".length") == "106 of 202 amino acids | 82 amino acids | 153 amino acids"
  expect text_of(tab, ".bridge")
    == "Read as one across a gap of 1,648 letters. | Read as one across a gap of 3,231 letters."

  (kept, lost) = (tab.bounding_box(css(".cut_short .kept")), tab.bounding_box(css(".lost")))
  expect (kept.width / (kept.width + lost.width) * 202.0).round() == 106.0
}

test "a card shows a split start that's lost beyond its gap" {
  tab = open_tab("/?letter=1947245&to=a")
  expect text_of(tab, ".verdict") == "Altered | Cut short"
  expect tab.texts(css(".outcome:nth-child(2) > *"))[1..] == [
    "Exon 3 · c.3 · triplet 1 c.3G>A",
    "AT⋯G Met → AT⋯A Ile",
    "Read as one across a gap of 2,195 letters.",
    "Start lost: without ATG, the protein isn't begun.",
    "0 of 59 amino acids",
  ]
}

test "a card shows a split stop that's lost, and one that its broken gap spells again" {
  tab = open_tab("/?letter=129874&to=c")
  expect text_of(tab, ".verdict") == "Unchanged | Unchanged | Altered"
  expect tab.texts(css(".outcome:nth-child(3) > *"))[1..] == [
    "Exon 5 · c.326 · triplet 109 c.326A>C",
    "T⋯AA Stop → T⋯CA Ser",
    "Read as one across a gap of 2,526 letters.",
    "Stop lost: reading runs on past the usual end. "
      + "Amino acids: 108 kept, 6 new. Reading ends at another stop, at 129,857.",
    "114 amino acids, up from 108",
  ]

  tab.visit("/?letter=132399&to=a")
  expect text_of(tab, ".outcome:nth-child(3) .verdict") == "Unchanged"
  expect text_of(tab, ".outcome:nth-child(3) .reason")
    == "Splice site lost: the gap's 2,526 letters stay in the message."
}

test "a protein that stops early is cut short, even if it's longer" {
  tab = open_tab("/?letter=1951081&to=a")
  expect tab.texts(css(".length"))[0] == "152 amino acids, up from 149"
  expect tab.texts(css(".verdict"))[..2] == ["Cut short", "Cut short"]

  // SIP8.1's bar has the 62 amino acids that it keeps, the 90 that are new and the 87 that it
  // loses.
  widths = tab.bounding_boxes(css(".outcome:nth-child(1) .protein-bar i")).map(box => box.width)
  expect widths.map(width => (width / widths[0] * 62.0).round()) == [62.0, 90.0, 87.0]
}

fn cards_at(query: Str) -> List<Text> { cards(open_tab("/?{query}")) }

test "a card gives the position of a stop that's in the gap, on either strand" {
  in_gap = "Cut short | Splice site lost | Amino acids: 62 kept, 90 new. "
    + "Reading ends at a stop in the gap, at 1,951,351."
  expect cards_at("letter=1951081&to=a") == [in_gap, in_gap]
  expect cards_at("letter=318620&to=t") == [
    "Cut short | Splice site lost | Amino acids: 124 kept, 30 new. "
      + "Reading ends at a stop in the gap, at 320,031.",
    "Unchanged | Splice site lost",
    "Altered | Splice site lost | Amino acids: 76 kept, 1 new. "
      + "Reading ends at a stop in the gap, at 321,388.",
  ]
}

test "a card gives the position of another stop, before or after the usual one" {
  expect cards_at("letter=263672&to=c")[0]
    == "Cut short | Splice site lost | Amino acids: 75 kept, 66 new. "
      + "Reading ends at another stop, at 263,875."
  expect cards_at("letter=263729&to=a")[0]
    == "Altered | Splice site lost | Amino acids: 93 kept, 66 new. "
      + "Reading ends at another stop, at 263,927."
}

test "a card says if reading ends at the usual stop, meets none or never begins" {
  expect cards_at("letter=447430&to=a")[0]
    == "Altered | Splice site lost | Amino acids: 164 kept, 29 new. Reading ends at the usual stop."
  expect cards_at("letter=118050&to=c")[2]
    == "Altered | Stop lost | Amino acids: 144 kept, 3 new. The message ends with no stop."
  expect cards_at("letter=1945050&to=c")[1] == "Cut short | Splice site lost | No protein is begun."
}

test "deleting one letter shifts the frame, and deleting three doesn't" {
  tab = open_tab("/?letter=1845043&del=1")
  shifted = "Cut short | Frameshift | Amino acids: 76 kept, 45 new. "
    + "Reading ends at another stop, at 1,845,279."
  expect cards(tab) == [shifted, "Unchanged | Intronic", shifted]
  delete_letters(tab, "3")
  expect cards(tab)[0]
    == "Altered | In frame | Amino acids: 290 kept, 0 new. Reading ends at the usual stop."
  expect tab.address().ends_with("&letter=1845043&strand=forward&del=3")
}

test "letters inserted at the end of a reverse gene's exon join it, from either strand" {
  tab = open_tab("/?letter=1904362")
  insert_letters(tab, "C")
  expect cards(tab) == [
    "Cut short | Frameshift | Amino acids: 106 kept, 9 new. "
      + "Reading ends at another stop, at 1,902,689.",
    "Unchanged | Intronic",
    "Cut short | Frameshift | Amino acids: 106 kept, 7 new. "
      + "Reading ends at another stop, at 1,901,112.",
  ]

  insert_letters(tab, "AAC")
  expect cards(tab)[0]
    == "Altered | In frame | Amino acids: 202 kept, 1 new. Reading ends at the usual stop."
  expect text_of(tab, ".made") == "You're inserting AAC after 1,904,362. Show it"
  other = open_tab("/?letter=1904361&strand=forward&ins=gtt")
  expect text_of(other, ".outcomes") == text_of(tab, ".outcomes")
  tab.click("Proteins")
  other.click("Proteins")
  expect tab.attribute(css(":nth-child(1 of .protein) .new"), "data-tip") == "Threonine 108"
  expect text_of(other, ".beads") == text_of(tab, ".beads")
}

test "a deletion may reach into a gene from outside, and take its start or its stop" {
  tab = open_tab("/?letter=1842744")
  expect tab.has_text(css(".outcomes"), "between genes")
  delete_letters(tab, "29")
  expect cards(tab) == List.filled(3, "Unchanged | Untranslated")
  expect tab.texts(css(".place"))[0] == "Exon 1 · before the start"
  delete_letters(tab, "30")
  expect cards(tab) == List.filled(3, "Cut short | Start lost")
  expect tab.texts(css(".place"))[0] == "Exon 1 · c.1 · triplet 1"
  tab.visit("/?letter=1850653&del=3")
  expect cards(tab)[0]
    == "Altered | Stop lost | Amino acids: 291 kept, 2 new. "
      + "Reading ends at another stop, at 1,850,662."
}

test "a deletion in a repeat spares the splice signal if it can" {
  tab = open_tab("/?letter=1848456&del=1")
  expect tab.has_text(css(".made"), "shown as deleting 1,848,455, which")
  expect cards(tab)[0]
    == "Cut short | Frameshift | Amino acids: 248 kept, 10 new. "
      + "Reading ends at another stop, at 1,850,555."
  expect tab.texts(css(".place"))[0].starts_with("Exon 6 · c.")
  tab.visit("/?letter=1848457&del=1")
  expect tab.has_text(css(".made"), "shown as deleting 1,848,458, which")
  expect cards(tab) == List.filled(3, "Unchanged | Intronic")
  expect tab.texts(css(".place"))[0] == "A gap between exons"
  tab.visit("/?letter=1848456&del=2")
  expect cards(tab)[0]
    == "Cut short | Splice site lost | Amino acids: 249 kept, 10 new. "
      + "Reading ends at a stop in the gap, at 1,848,490."
  expect tab.texts(css(".reason"))[0].contains("the gap's 2,067 letters stay in")
  expect cards(tab)[2] == "Unchanged | Splice site lost"
}

test "an insertion that only turns a split stop into another stop loses no splice site" {
  tab = open_tab("/")
  go(tab, "DUSK1.3 c.325_326insG")
  expect cards(tab) == [
    "Cut short | Frameshift | Amino acids: 108 kept, 10 new. "
      + "Reading ends at another stop, at 130,537.",
    "Unchanged | Intronic",
    "Unchanged | Silent",
  ]

  expect tab.texts(css(".length"))[2] == "108 amino acids"
  expect names_on_cards(tab) == ["c.325_326insG", "", "c.325_326insG"]
  expect text_of(tab, ".made") == "You're inserting G after 132,401. Show it"
  other = open_tab("/?letter=132400&strand=reverse&ins=g")
  expect text_of(other, ".outcomes") == text_of(tab, ".outcomes")
  expect other.has_text(css(".made"), "shown as inserting G after 132,401, which spells the same")
}

test "a change in a repeat breaks a start or a stop sooner than a splice signal" {
  tab = open_tab("/")
  go(tab, "DUSK11.1 c.245_246insG")
  expect cards(tab) == [
    "Cut short | Frameshift | Amino acids: 82 kept, 15 new. "
      + "Reading ends at another stop, at 1,947,290.",
    "Cut short | Frameshift | Amino acids: 1 kept, 15 new. "
      + "Reading ends at another stop, at 1,947,290.",
  ]

  expect names_on_cards(tab) == ["c.245_246insG", "c.2_3insG"]
  go(tab, "DUSK1.3 c.321_325del")
  expect cards(tab)[2].starts_with("Altered | Stop lost | Amino acids: 107 kept, 35 new.")
}

test "a splice site is lost only if no spelling of the change spares it" {
  tab = open_tab("/?letter=1842925&del=6")
  expect tab.texts(css(".reason")).count(reason => reason.starts_with("Splice site lost")) == 3
  go(tab, "GLOW6.1 c.151_152del")
  expect tab.has_text(css(".made"), "shown as deleting 1,842,927 and 1,842,928, which")
  expect cards(tab) == ["Unchanged | Intronic", "Unchanged | Intronic", "Unchanged | Intronic"]
}
