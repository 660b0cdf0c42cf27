import test_tabs { css, open_tab }
import ../helpers { names_on_cards }

with test_tabs

test "each card names a swap by its own version's numbers, once the letter is changed" {
  tab = open_tab("/?letter=1848331&to=a")
  expect names_on_cards(tab) == ["c.621G>A", "c.495G>A", "c.475G>A"]
  tab.visit("/?letter=1845043&to=t")
  expect names_on_cards(tab) == ["c.229C>T", "", "c.229C>T"]
  tab.visit("/?letter=1845043{each("", "&to=c")}")
  expect names_on_cards(tab) == ["", "", ""]
}

test "a card names a deletion or an insertion, and gives the letters as the gene reads them" {
  (query, name) = each(
    ("letter=1845043&del=1", "c.229del"),
    ("letter=1845043&del=3", "c.229_231del"),
    ("letter=1845042&ins=gca", "c.228_229insGCA"),
    ("letter=1904372&strand=forward&to=t", "c.310C>A"),
    ("letter=1904372&strand=forward&ins=gtt", "c.309_310insAAC"),
  )
  expect names_on_cards(open_tab("/?{query}"))[0] == name
}

test "in a repeat, the cards name the change that's drawn" {
  tab = open_tab("/?letter=1848331&del=2")
  expect names_on_cards(tab) == ["c.623_624del", "c.497_498del", "c.477_478del"]
}

test "a card may give a coding position but no name, if none fits" {
  // This takes the A of ATG and the 29 letters before it.
  tab = open_tab("/?letter=1842744&del=30")
  expect tab.texts(css(".place"))[0] == "Exon 1 · c.1 · triplet 1"
  expect names_on_cards(tab) == ["", "", ""]
}

test "the name of 30 inserted letters can all be read on a phone" {
  letters = "GCA".repeat(10)
  tab = open_tab("/?letter=1845042&ins={letters}")
  tab.resize(each(320, 390), 700)
  expect names_on_cards(tab)[0] == "c.228_229ins{letters}"
  card = css(".outcome:nth-child(1)")
  expect not tab.overflows_horizontally(card) and not tab.overflows_horizontally(css("html"))
  expect not tab.overflows_horizontally(css(".outcome:nth-child(1) .change-name"))
}

test "letters inserted just before an exon have a coding position, but no name" {
  tab = open_tab("/?letter=1902714&strand=reverse&ins=c")
  expect names_on_cards(tab) == ["", "", ""]
  expect tab.texts(css(".place"))[0] == "Exon 4 · c.321 · triplet 107"
  expect tab.texts(css(".verdict")) == ["Cut short", "Cut short", "Unchanged"]
  reasons = tab.texts(css(".reason"))
  expect reasons.map(reason => reason.cut(':').0) == ["Frameshift", "Frameshift", "Intronic"]
  expect reasons[0].contains(" 106 kept, 9 new.") and reasons[1].contains(" 74 kept, 3 new.")
}
