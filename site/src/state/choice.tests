import test_tabs { css, open_tab, wait }
import ../helpers { cards, click, delete_letters, names_on_cards, tap_track, text_of, track }

with test_tabs

test "a swap takes an insertion's place, and the track goes back to its usual height" {
  usual_box = open_tab("/?letter=1845042").attribute(track, "viewBox")
  tab = open_tab("/?letter=1845042&ins=gca")
  expect tab.attribute(track, "viewBox") != usual_box
  tab.press_in(track, "a")
  wait(1s)
  expect tab.attribute(track, "viewBox") == usual_box and names_on_cards(tab)[0] == "c.228T>A"
  expect tab.texts(css(".reason"))[0] == "Missense: phenylalanine 76 becomes leucine."
  expect tab.address().ends_with("&letter=1845042&strand=forward&to=a")
}

test "choosing the partner keeps an insertion, and the address keeps the strand it was asked on" {
  tab = open_tab("/?letter=1845042&ins=gca")
  tap_track(tab, 640.0, y: 75.0)
  expect names_on_cards(tab)[0] == "c.228_229insGCA"
  expect tab.address().ends_with("&strand=forward&ins=gca")
  expect text_of(tab, ".made") == "You're inserting TGC after 1,845,043. Show it"
}

test "choosing the partner keeps a swap, or no change, and the address goes by the new strand" {
  (to, name, partner) = each(("t", "c.229C>T", "a"), ("c", "", "g"))
  tab = open_tab("/?letter=1845043&to={to}")
  tap_track(tab, 640.0, y: 75.0)
  expect names_on_cards(tab)[0] == name and tab.address().ends_with("&strand=reverse&to={partner}")
  expect text_of(tab, ".bases [aria-pressed=true]").starts_with(partner.upper_ascii())
}

test "a refusal stays until the change is a different one" {
  tab = open_tab("/?letter=1845043&to=t")
  tap_track(tab, 640.0, y: 75.0)
  delete_letters(tab, "0")
  click(tab, "Change to A")
  expect tab.count(css(".refusal")) == 1
  click(tab, "Keep G")
  expect tab.count(css(".refusal")) == 0
}

test "choosing the same letter or its partner keeps a deletion, and another letter undoes it" {
  tab = open_tab("/?letter=1845043&del=3")
  before = cards(tab)
  for y in [50.0, 75.0] {
    tap_track(tab, 640.0, y: y)
    expect cards(tab) == before and tab.address().ends_with("strand=forward&del=3")
  }

  delete_letters(tab, "2")
  expect tab.address().ends_with("strand=reverse&del=2")
  tap_track(tab, 300.0, y: 50.0)
  expect cards(tab).is_empty()
}
