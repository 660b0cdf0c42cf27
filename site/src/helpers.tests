// Steps that the page's tests share. The window, and so the track, is 1,280 pixels wide.
import test_tabs { BrowserTab, css, wait }

pub const track = css("#track")

pub fn text_of(tab: BrowserTab, selector: Str) -> Text { tab.texts(css(selector)).join(" | ") }

pub fn location(tab: BrowserTab) -> Text { text_of(tab, ".location") }

pub fn drag_track(tab: BrowserTab, from: F64, to: F64) {
  tab.point_at(track, from, 150.0)
  tab.pointer_down()
  tab.point_at(track, to, 150.0)
  tab.pointer_up()
}

// Clicks, and waits for the view to come to rest.
pub fn click(tab: BrowserTab, target: Str) {
  tab.click(target)
  wait(1.5s)
}

// Searches, picks the first match, and waits for the view to come to rest.
pub fn go(tab: BrowserTab, query: Str) {
  tab.set_frame_rate(5)
  tab.type("Go to", query)
  tab.press("enter")
  wait(2s)
}

// The selector of one of the lanes, which count from 1.
pub fn lane(number: Int) -> Text { ":nth-child({number} of .lane)" }

// The left edge and the width of a box in one of the pictures.
pub fn exact_extent_of(tab: BrowserTab, selector: Str) -> List<F64> {
  ["x", "width"].map(
    name => tab.attribute(css(selector), name)?.to_float() else panic("that isn't a box")
  )
}

// The same, to the nearest pixel.
pub fn extent_of(tab: BrowserTab, selector: Str) -> List<F64> {
  exact_extent_of(tab, selector).map(number => number.round())
}

// The forward strand is at a height of 50, the reverse strand at 75, and the lanes below them.
pub fn tap_track(tab: BrowserTab, x: F64, y: F64 = 150.0) {
  tab.point_at(track, x, y)
  tab.pointer_down()
  tab.pointer_up()
  wait(1.5s)
}

pub fn delete_letters(tab: BrowserTab, count: Str) {
  tab.type("Or delete this many, starting here", count)
  click(tab, "Delete")
}

pub fn insert_letters(tab: BrowserTab, letters: Str) {
  tab.type("Or insert these letters after it", letters)
  click(tab, "Insert")
}

// A card that gives no name has an empty one here.
pub fn names_on_cards(tab: BrowserTab) -> List<Text> {
  List.filled_by(
    tab.count(css(".outcome")),
    i => text_of(tab, ".outcome:nth-child({i + 1}) .change-name"),
  )
}

// Each card's verdict, the word that begins its reason, and all that follows the first sentence.
pub fn cards(tab: BrowserTab) -> List<Text> {
  (verdicts, reasons) = (tab.texts(css(".verdict")), tab.texts(css(".reason")))
  List.filled_by(verdicts.size, i => {
    start = "{verdicts[i]} | {reasons[i].cut(':').0}"
    rest = reasons[i].cut_text(". ").1 else return start
    "{start} | {rest}"
  })
}
