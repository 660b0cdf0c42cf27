import test_tabs { css, open_tab, wait }
import ../helpers { cards, click, delete_letters, insert_letters, text_of }

with test_tabs

test "inserted letters may add an amino acid or a stop, and a reload keeps them" {
  (letters, card) = each(
    ("gca", "Altered | In frame | Amino acids: 291 kept, 1 new. Reading ends at the usual stop."),
    (
      "TAA",
      "Cut short | In frame | Amino acids: 76 kept, 0 new. "
        + "Reading ends at a stop in the inserted letters.",
    ),
  )
  tab = open_tab("/?letter=1845042")
  insert_letters(tab, letters)
  expect cards(tab)[0] == card and tab.address().ends_with("forward&ins={letters.lower_ascii()}")
  tab.reload()
  expect cards(tab)[0] == card
}

test "the address keeps what was asked, though another deletion is shown" {
  tab = open_tab("/?letter=1848331&del=2")
  wait(1s)
  expect tab.has_text(css(".made"), "shown as deleting 1,848,333 and 1,848,334, which")
  expect tab.address().ends_with("&letter=1848331&strand=forward&del=2")
  expect cards(tab)[0]
    == "Cut short | Frameshift | Amino acids: 207 kept, 6 new. "
      + "Reading ends at another stop, at 1,848,352."
  expect cards(tab)[2]
    == "Altered | Frameshift | Amino acids: 158 kept, 18 new. "
      + "Reading ends at another stop, at 1,848,387."
}

test "a refusal gives its reason, and the change made before stays" {
  tab = open_tab("/?letter=1845043&del=3")
  wait(1s)
  before = (cards(tab), tab.address())
  for count in ["0", "31"] {
    delete_letters(tab, count)
    expect text_of(tab, ".refusal") == "You can delete from 1 to 30 letters."
  }

  insert_letters(tab, "GAU")
  expect text_of(tab, ".refusal") == "Only A, C, G and T can be inserted."
  for size in [0, 31] {
    insert_letters(tab, "A".repeat(size))
    expect text_of(tab, ".refusal") == "You can insert from 1 to 30 letters."
  }

  expect (cards(tab), tab.address()) == before
  click(tab, "Change to A")
  expect text_of(tab, ".refusal, .made") == "" and tab.address().ends_with("forward&to=a")
}

test "a deletion can't pass either end of the chromosome, but letters can be added there" {
  (strand, near, end) = each(("forward", "2,399,999", "2,400,000"), ("reverse", "2", "1"))
  tab = open_tab("/?letter={near}&strand={strand}")
  delete_letters(tab, "2")
  delete_letters(tab, "3")
  expect text_of(tab, ".refusal") == "That would run past the end of the chromosome."
  expect text_of(tab, ".made") == "You're deleting {near} and {end}. Show it"
  tab.visit("/?letter={end}&strand={strand}&ins=ga")
  click(tab, "Show it")
  expect text_of(tab, ".made") == "You're inserting GA after {end}. Show it"
}
