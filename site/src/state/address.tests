import test_tabs { BrowserTab, css, open_tab, wait }
import ../helpers { click, extent_of, location, names_on_cards, text_of, track }

with test_tabs

test "a reload comes back to the same view" {
  tab = open_tab("/?view=1001-2000")
  click(tab, "Zoom in")
  click(tab, "Zoom out")
  expect location(tab) == "1,001 – 2,000"
  click(tab, "Gene")
  click(tab, "Shrink gaps")
  tab.reload()
  expect location(tab) == "29,679 – 35,471" and tab.is_checked("Shrink gaps")
}

test "a damaged address opens the usual view" {
  tab = open_tab(
    each(
      "/?letter=0",
      "/?view=0-5",
      "/?view=1-2400001",
      "/?view=7&gaps=x",
      "/?view=1-99999999999999999999",
    )
  )
  expect location(tab) == "1,842,256 – 1,851,196"
}

test "a link carries the changed letter to another browser" {
  tab = open_tab("/")
  click(tab, "One letter, three outcomes")
  friend = open_tab(tab.address(), browser: "friend")
  expect location(friend) == location(tab) and text_of(friend, ".picker") == text_of(tab, ".picker")
  expect text_of(friend, ".verdict") == "Cut short | Unchanged | Altered"
}

test "a link to a letter opens on that letter, unless it has a view" {
  tab = open_tab("/?letter=1951081&to=a")
  expect location(tab) == "1,951,052 – 1,951,110" and extent_of(tab, ".ring") == [629.0, 22.0]
  expect tab.texts(css(".forward .letter"))[29] == "A"
  tab.visit("/?view=1842256-1851196&letter=1951081&to=a")
  wait(2s)
  expect location(tab) == "1,842,256 – 1,851,196"
}

test "a link with a letter and no valid view opens just where a search for the letter ends up" {
  set_time_limit(2m)

  // These are the chromosome's ends, an exon of a reverse gene, and the middle of a long gap.
  letter = each(1, 2_400_000, 1_904_362, 1_844_000)
  rest = each("gaps=shrunk", "view=0-5")
  searched = open_tab("/?{rest}")
  searched.set_frame_rate(5)
  searched.type("Go to", "{letter}")
  searched.press("enter")
  wait(2s)
  linked = open_tab("/?{rest}&letter={letter}")
  expect location(linked) == location(searched) and extent_of(linked, ".ring")[1] == 22.0
  wait(2s)
  expect linked.address() == searched.address()
}

test "an address with a refused change, or with several, chooses the letter and changes nothing" {
  rest = each(
    "del=31",
    "del=0",
    "ins=gau",
    "ins=",
    "del=1&to=a",
    "del=1&ins=a",
    "ins=a&to=a",
    "to=a&del=x",
    "del=1&ins=",
  )
  tab = open_tab("/?letter=1845043&{rest}")
  expect text_of(tab, ".picker h2") == "Letter 1,845,043"
  expect tab.count(css(".outcome")) == 3 and tab.count(css(".verdict")) == 0
}

fn is_in_view(tab: BrowserTab, position: Int) -> Bool {
  Span.read(location(tab)) is some(shown) and shown.has(position)
}

test "a reload on the way to a searched change keeps it, and opens on its letter" {
  set_time_limit(2m)
  tab = open_tab("/?letter=1845043&del=3")
  wait(1s)
  tab.type("Go to", "MOON5.1 c.310C>A")
  tab.press("enter")
  wait(each(150ms, 500ms, 900ms))
  tab.reload()
  expect names_on_cards(tab)[0] == "c.310C>A" and is_in_view(tab, 1_904_372)
}

test "so does a reload on the way to an example" {
  tab = open_tab("/")
  tab.click("An early stop")
  wait(500ms)
  tab.reload()
  expect names_on_cards(tab) == ["c.21T>A", "c.21T>A", "c.21T>A"]
}

test "a reload while the gaps are shrinking for an example opens where that would end" {
  tab = open_tab("/")
  tab.click("One letter, three outcomes")
  wait(100ms)
  tab.reload()
  expect tab.is_checked("Shrink gaps") and location(tab) == "1,902,704 – 1,904,411"
  expect names_on_cards(tab)[0] == "c.320T>G"
}

// Each of these chooses a letter, or makes or undoes a change.
type Deed = search | swap | put_back | delete | insert | key | step | escape | close

fn carry_out(tab: BrowserTab, deed: Deed) {
  match deed {
    :search => tab.press_in("Go to", "enter")
    :swap => tab.click("Change to G")
    :put_back => tab.click("Keep C")
    :delete => tab.click("Delete")
    :insert => tab.click("Insert")
    :key => tab.press_in(track, "a")
    :step => tab.press_in(track, "right")
    :escape => tab.press_in(track, "escape")
    :close => tab.click("Put the letter back and close")
  }
}

test "a reload keeps what the cards showed a tenth of a second before, even during a flight" {
  set_time_limit(2m)
  (deed, is_flying) = (each(Deed.all), each(false, true))
  tab = open_tab("/?letter=1845043&to=t")
  tab.type("Or insert these letters after it", "gca")
  wait(1s)
  if is_flying { tab.click("Zoom in") }
  if deed == :search { tab.type("Go to", "MOON5.1 c.310_312del") }
  wait(20ms)
  before = text_of(tab, ".picker h2, .outcomes")
  carry_out(tab, deed)
  shown = text_of(tab, ".picker h2, .outcomes")
  wait(100ms)
  tab.reload()
  expect shown != before and text_of(tab, ".picker h2, .outcomes") == shown
}

test "the address keeps up with a key that's held down" {
  set_time_limit(2m)
  tab = open_tab("/?letter=1845043")
  count = each(2, 3, 4, 20, 120)
  for _ in 0..count {
    wait(30ms)
    tab.press_in(track, "right")
  }

  wait(100ms)
  tab.reload()
  expect text_of(tab, ".picker h2") == "Letter {(1_845_043 + count).with_commas()}"
}

test "a reload on the way to a letter opens on it, even if it was already chosen" {
  set_time_limit(2m)
  tab = open_tab("/?view=1-2400000&gaps=shrunk&letter=1844000&del=1")
  tab.set_reduced_motion(each(false, true))
  wait(1s)
  tab.click(each("1,844,000", "Show it", "Letters"))
  wait(100ms)
  tab.reload()
  expect is_in_view(tab, 1_844_000) and extent_of(tab, ".ring")[1] == 22.0
}
