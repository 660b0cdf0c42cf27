import test_tabs { css, open_tab, role, wait }
import ./helpers { click, go, location, names_on_cards, text_of }

with test_tabs

test "a coding position leads to a letter that has the same coding position" {
  tab = open_tab("/")
  tab.type("Go to", "moon5 c.321")
  expect tab.texts(role(:option))
    == ["MOON5.1 c.321 A at 1,902,713", "MOON5.3 c.321 G at 1,901,130"]
  go(tab, "moon5 c.321")
  expect tab.texts(css(".place"))[0] == "Exon 4 · c.321 · triplet 107" and tab.is_visible("Keep A")
}

test "a gene or a range comes into view, and a mistake gets advice" {
  tab = open_tab("/")
  go(tab, "whiff1")
  expect location(tab) == "29,679 – 35,471"
  go(tab, "9,000 – 5,001")
  expect location(tab) == "5,001 – 9,000" and tab.count(css(".toast")) == 0
  go(tab, "3000000")
  expect location(tab) == "5,001 – 9,000" and tab.has_text(css(".toast"), "Try a gene")
}

test "going to a letter in a shrunk gap opens the gaps" {
  tab = open_tab("/?gaps=shrunk")
  go(tab, "c.50")
  expect tab.is_checked("Shrink gaps")
  go(tab, "1844000")
  expect not tab.is_checked("Shrink gaps") and location(tab) == "1,843,971 – 1,844,029"
}

test "a range in a shrunk gap leaves the gaps shrunk, and shows once they're opened" {
  tab = open_tab("/?gaps=shrunk")
  go(tab, "1843000-1843050")
  expect tab.is_checked("Shrink gaps") and location(tab) == "1,842,917 – 1,843,593"
  click(tab, "Shrink gaps")
  expect location(tab) == "1,843,000 – 1,843,050"
  expect tab.count(css(".forward .letter")) == 51 and tab.count(css(".reverse .letter")) == 51
}

test "a second Enter on the way to a letter doesn't choose another" {
  tab = open_tab("/")
  tab.type("Go to", "moon5 c.321")
  tab.press("enter")
  wait(400ms)
  tab.press("enter")
  wait(2s)
  expect tab.texts(css(".picker h2")) == ["Letter 1,902,713"]
}

test "a version's name leads where its gene's does" {
  tab = open_tab("/?view=1-1000")
  go(tab, "GLOW6.4")
  expect location(tab) == "1 – 1,000" and tab.has_text(css(".toast"), "Nothing matches")
  go(tab, each("GLOW6", "GLOW6.2", "glow6.2"))
  expect location(tab) == "1,842,256 – 1,851,196"
}

test "a change made by its name gets the same cards as by hand, and a reload keeps it" {
  set_time_limit(2m)
  (name, letter, request) = each(
    ("c.229C>T", "1845043", "to=t"),
    ("c.229del", "1845043", "del=1"),
    ("c.229_231del", "1845043", "del=3"),
    ("c.228_229insGCA", "1845042", "ins=gca"),
  )
  by_hand = text_of(open_tab("/?letter={letter}&{request}"), ".outcomes")

  // The earlier change may be at the same letter, and is on the other strand.
  tab = open_tab("/?{each("", "letter=1845043&strand=reverse&del=2", "letter=1845043&to=g")}")
  go(tab, "GLOW6.1 {name}")
  expect tab.address().ends_with("&letter={letter}&strand=forward&{request}")
  expect text_of(tab, ".outcomes") == by_hand and names_on_cards(tab)[0] == name
  tab.reload()
  expect text_of(tab, ".outcomes") == by_hand
}

test "a name in a reverse gene goes along the reverse strand" {
  tab = open_tab("/")
  go(tab, "moon5.1:c.310_312DEL")
  expect tab.address().ends_with("&letter=1904372&strand=reverse&del=3")
  expect location(tab) == "1,904,343 – 1,904,401"
  expect text_of(tab, ".made") == "You're deleting 1,904,372 to 1,904,370. Show it"
  expect tab.texts(css(".verdict"))[0] == "Altered"
  reason = tab.texts(css(".reason"))[0]
  expect reason.starts_with("In frame") and reason.contains(" 201 kept, 0 new.")
}

test "a name alone is in the gene that's in view, and a coding position makes no change" {
  tab = open_tab("/")
  tab.type("Go to", each("GLOW6 c.229C>T", "c.229c>t"))
  expect tab.texts(role(:option))
    == ["GLOW6.1 c.229C>T C at 1,845,043", "GLOW6.3 c.229C>T C at 1,845,043"]
  go(tab, "GLOW6.2:c.229")
  expect text_of(tab, ".picker h2") == "Letter 1,845,269" and tab.count(css(".verdict")) == 0
}

test "the address keeps the name that was asked for, and the cards give the one that's drawn" {
  tab = open_tab("/")
  go(tab, "GLOW6.2 c.495_496del")
  expect tab.address().ends_with("&letter=1848331&strand=forward&del=2")
  expect tab.has_text(css(".made"), "shown as deleting 1,848,333 and 1,848,334, which")
  expect names_on_cards(tab) == ["c.623_624del", "c.497_498del", "c.477_478del"]
}

test "a name that doesn't fit gets advice, and the earlier change stays" {
  tab = open_tab("/?letter=1845043&del=3")
  for name in [
    "c.229G>T", "c.229C>C", "c.231_229del", "c.229_229del", "c.229_259del", "c.228_230insG",
    "c.228_229ins", "c.228_229insGAU", "c.0del", "c.877del",
  ] {
    tab.type("Go to", "GLOW6.1 {name}")
    expect tab.count(role(:option)) == 0
    tab.press("enter")
    expect text_of(tab, ".toast").contains("or a change such as GLOW6 c.229C>T.")
    expect names_on_cards(tab)[0] == "c.229_231del"
  }

  wait(1s)
  expect tab.address().ends_with("&letter=1845043&strand=forward&del=3")
}

test "the fields show a change that's made by its name" {
  tab = open_tab("/?letter=1845043&del=1")
  go(tab, "GLOW6.1 c.229_231del")
  expect tab.value("Or delete this many, starting here") == "3"
  go(tab, "GLOW6.1 c.228_229insGCA")
  expect tab.value("Or insert these letters after it") == "GCA"
}

test "the list shows all of the longest name on a phone" {
  tab = open_tab("/")
  tab.resize(320, 700)
  tab.type("Go to", "GLOW6.1 c.228_229ins{"GCA".repeat(10)}")
  title = tab.bounding_box(css("[role=option] b"))
  expect title.x + title.width <= 320.0 and not tab.overflows_horizontally(role(:option))
}
