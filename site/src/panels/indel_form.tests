import test_tabs { BrowserTab, css, open_tab, wait }
import ../helpers { click, delete_letters, go, insert_letters, names_on_cards, tap_track, text_of }

with test_tabs

// Each card's verdict, the word that begins its reason, and all that follows the first sentence.
fn cards(tab: BrowserTab) -> List<Text> {
  (verdicts, reasons) = (tab.texts(css(".verdict")), tab.texts(css(".reason")))
  List.filled_by(verdicts.size, i => {
    start = "{verdicts[i]} | {reasons[i].cut(':').0}"
    rest = reasons[i].cut_text(". Amino acids: ").1 else return start
    "{start} | {rest}"
  })
}

test "deleting one letter shifts the frame, and deleting three doesn't" {
  tab = open_tab("/?letter=1845043&del=1")
  shifted = "Cut short | Frameshift | 76 kept, 45 new. Reading ends at another stop, at 1,845,279."
  expect cards(tab) == [shifted, "Unchanged | Intronic", shifted]
  delete_letters(tab, "3")
  expect cards(tab)[0] == "Altered | In frame | 290 kept, 0 new. Reading ends at the usual stop."
  expect tab.address().ends_with("&letter=1845043&strand=forward&del=3")
}

test "inserted letters may add an amino acid or a stop, and a reload keeps them" {
  (letters, card) = each(
    ("gca", "Altered | In frame | 291 kept, 1 new. Reading ends at the usual stop."),
    (
      "TAA",
      "Cut short | In frame | 76 kept, 0 new. Reading ends at a stop in the inserted letters.",
    ),
  )
  tab = open_tab("/?letter=1845042")
  insert_letters(tab, letters)
  expect cards(tab)[0] == card and tab.address().ends_with("forward&ins={letters.lower_ascii()}")
  tab.reload()
  expect cards(tab)[0] == card
}

test "letters inserted at the end of a reverse gene's exon join it, from either strand" {
  tab = open_tab("/?letter=1904362")
  insert_letters(tab, "C")
  expect cards(tab) == [
    "Cut short | Frameshift | 106 kept, 9 new. Reading ends at another stop, at 1,902,689.",
    "Unchanged | Intronic",
    "Cut short | Frameshift | 106 kept, 7 new. Reading ends at another stop, at 1,901,112.",
  ]

  insert_letters(tab, "AAC")
  expect cards(tab)[0] == "Altered | In frame | 202 kept, 1 new. Reading ends at the usual stop."
  expect text_of(tab, ".made") == "You're inserting AAC after 1,904,362. Show it"
  other = open_tab("/?letter=1904361&strand=forward&ins=gtt")
  expect text_of(other, ".outcomes") == text_of(tab, ".outcomes")
  tab.click("Proteins")
  other.click("Proteins")
  expect tab.attribute(css(":nth-child(1 of .protein) .new"), "data-tip") == "Threonine 108"
  expect text_of(other, ".beads") == text_of(tab, ".beads")
}

test "a deletion in a repeat spares the splice signal if it can" {
  tab = open_tab("/?letter=1848456&del=1")
  expect tab.has_text(css(".made"), "shown as deleting 1,848,455, which")
  expect cards(tab)[0]
    == "Cut short | Frameshift | 248 kept, 10 new. Reading ends at another stop, at 1,850,555."
  expect tab.texts(css(".place"))[0].starts_with("Exon 6 · c.")
  tab.visit("/?letter=1848457&del=1")
  expect tab.has_text(css(".made"), "shown as deleting 1,848,458, which")
  expect cards(tab) == List.filled(3, "Unchanged | Intronic")
  expect tab.texts(css(".place"))[0] == "A gap between exons"
  tab.visit("/?letter=1848456&del=2")
  expect cards(tab)[0]
    == "Cut short | Splice site lost | 249 kept, 10 new. "
      + "Reading ends at a stop in the gap, at 1,848,490."
  expect tab.texts(css(".reason"))[0].contains("the gap's 2,067 letters stay in")
  expect cards(tab)[2] == "Unchanged | Splice site lost"
}

test "the address keeps what was asked, though another deletion is shown" {
  tab = open_tab("/?letter=1848331&del=2")
  wait(1s)
  expect tab.has_text(css(".made"), "shown as deleting 1,848,333 and 1,848,334, which")
  expect tab.address().ends_with("&letter=1848331&strand=forward&del=2")
  expect cards(tab)[0]
    == "Cut short | Frameshift | 207 kept, 6 new. Reading ends at another stop, at 1,848,352."
  expect cards(tab)[2]
    == "Altered | Frameshift | 158 kept, 18 new. Reading ends at another stop, at 1,848,387."
}

test "a deletion may reach into a gene from outside, and take its start or its stop" {
  tab = open_tab("/?letter=1842744")
  expect tab.has_text(css(".outcomes"), "between genes")
  delete_letters(tab, "29")
  expect cards(tab) == List.filled(3, "Unchanged | Untranslated")
  expect tab.texts(css(".place"))[0] == "Exon 1 · before the start"
  delete_letters(tab, "30")
  expect cards(tab) == List.filled(3, "Cut short | Start lost")
  expect tab.texts(css(".place"))[0] == "Exon 1 · c.1 · triplet 1"
  tab.visit("/?letter=1850653&del=3")
  expect cards(tab)[0]
    == "Altered | Stop lost | 291 kept, 2 new. Reading ends at another stop, at 1,850,662."
}

test "a refusal gives its reason, and the change made before stays" {
  tab = open_tab("/?letter=1845043&del=3")
  wait(1s)
  before = (cards(tab), tab.address())
  for count in ["0", "31"] {
    delete_letters(tab, count)
    expect text_of(tab, ".refusal") == "You can delete from 1 to 30 letters."
  }

  insert_letters(tab, "GAU")
  expect text_of(tab, ".refusal") == "Only A, C, G and T can be inserted."
  for size in [0, 31] {
    insert_letters(tab, "A".repeat(size))
    expect text_of(tab, ".refusal") == "You can insert from 1 to 30 letters."
  }

  expect (cards(tab), tab.address()) == before
  click(tab, "Change to A")
  expect text_of(tab, ".refusal, .made") == "" and tab.address().ends_with("forward&to=a")
}

test "a deletion can't pass either end of the chromosome, but letters can be added there" {
  (strand, near, end) = each(("forward", "2,399,999", "2,400,000"), ("reverse", "2", "1"))
  tab = open_tab("/?letter={near}&strand={strand}")
  delete_letters(tab, "2")
  delete_letters(tab, "3")
  expect text_of(tab, ".refusal") == "That would run past the end of the chromosome."
  expect text_of(tab, ".made") == "You're deleting {near} and {end}. Show it"
  tab.visit("/?letter={end}&strand={strand}&ins=ga")
  click(tab, "Show it")
  expect text_of(tab, ".made") == "You're inserting GA after {end}. Show it"
}

test "choosing the same letter or its partner keeps a deletion, and another letter undoes it" {
  tab = open_tab("/?letter=1845043&del=3")
  before = cards(tab)
  for y in [50.0, 75.0] {
    tap_track(tab, 640.0, y: y)
    expect cards(tab) == before and tab.address().ends_with("strand=forward&del=3")
  }

  delete_letters(tab, "2")
  expect tab.address().ends_with("strand=reverse&del=2")
  tap_track(tab, 300.0, y: 50.0)
  expect cards(tab).is_empty()
}

test "an insertion that only turns a split stop into another stop loses no splice site" {
  tab = open_tab("/")
  go(tab, "DUSK1.3 c.325_326insG")
  expect cards(tab) == [
    "Cut short | Frameshift | 108 kept, 10 new. Reading ends at another stop, at 130,537.",
    "Unchanged | Intronic",
    "Unchanged | Silent",
  ]

  expect tab.texts(css(".length"))[2] == "108 amino acids"
  expect names_on_cards(tab) == ["c.325_326insG", "", "c.325_326insG"]
  expect text_of(tab, ".made") == "You're inserting G after 132,401. Show it"
  other = open_tab("/?letter=132400&strand=reverse&ins=g")
  expect text_of(other, ".outcomes") == text_of(tab, ".outcomes")
  expect other.has_text(css(".made"), "shown as inserting G after 132,401, which spells the same")
}

test "a change in a repeat breaks a start or a stop sooner than a splice signal" {
  tab = open_tab("/")
  go(tab, "DUSK11.1 c.245_246insG")
  expect cards(tab) == [
    "Cut short | Frameshift | 82 kept, 15 new. Reading ends at another stop, at 1,947,290.",
    "Cut short | Frameshift | 1 kept, 15 new. Reading ends at another stop, at 1,947,290.",
  ]

  expect names_on_cards(tab) == ["c.245_246insG", "c.2_3insG"]
  go(tab, "DUSK1.3 c.321_325del")
  expect cards(tab)[2].starts_with("Altered | Stop lost | 107 kept, 35 new.")
}

test "a splice site is lost only if no spelling of the change spares it" {
  tab = open_tab("/?letter=1842925&del=6")
  expect tab.texts(css(".reason")).count(reason => reason.starts_with("Splice site lost")) == 3
  go(tab, "GLOW6.1 c.151_152del")
  expect tab.has_text(css(".made"), "shown as deleting 1,842,927 and 1,842,928, which")
  expect cards(tab) == ["Unchanged | Intronic", "Unchanged | Intronic", "Unchanged | Intronic"]
}
