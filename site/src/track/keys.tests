import test_tabs { BrowserTab, css, open_tab, wait }
import ../helpers { extent_of, location, text_of, track }

with test_tabs

fn press_all(tab: BrowserTab, names: Str) {
  tab.set_frame_rate(5)
  for name in names.split(' ') {
    tab.press_in(track, name)
    wait(2s)
  }
}

test "the keys move, zoom and go from gene to gene" {
  tab = open_tab("/?view=1001-2000")
  press_all(tab, "right right left up up down")
  expect location(tab) == "1,351 – 1,850"
  press_all(tab, "p n n p")
  expect location(tab) == "29,679 – 35,471"
}

test "a letter can be chosen, changed and put back without a pointer" {
  tab = open_tab("/?view=1904311-1904411")
  press_all(tab, "g enter right g")
  expect text_of(tab, ".verdict") == "Cut short | Unchanged | Altered"
  press_all(tab, "escape")
  expect tab.count(css(".verdict, .triplet.new")) == 0
}

test "the choice stops at the chromosome's first letter" {
  tab = open_tab("/?view=1-50&letter=2")
  press_all(tab, "left left")
  expect text_of(tab, ".picker h2") == "Letter 1"
}

test "stepping into a shrunk gap opens it, and the step can be taken back" {
  tab = open_tab("/?view=1842901-1843620&gaps=shrunk&letter=1842932")
  press_all(tab, "right")
  expect text_of(tab, ".picker h2") == "Letter 1,842,933" and not tab.is_checked("Shrink gaps")
  press_all(tab, "left")
  expect text_of(tab, ".picker h2") == "Letter 1,842,932"
}

test "each step chooses the next letter and shows it as wide as the last, from any side of a gap" {
  // These are the stretch before the first gene, and a gap in that gene.
  fold = camera.folds[each(0, 1)]
  (arrow, direction, first) = each(("right", 1, fold.start - 2), ("left", -1, fold.end + 1))
  tab = open_tab("/?view=1-40000&letter={first}&gaps={each("open", "shrunk")}")
  tab.set_frame_rate(5)
  tab.click("Letters")
  for steps in 1..=4 {
    press_all(tab, arrow)
    expect text_of(tab, ".picker h2") == "Letter {(first + direction * steps).with_commas()}"
    ring = extent_of(tab, ".ring")
    expect 0.0 <= ring[0] <= 1280.0 - 22.0 and ring[1] == 22.0
  }
}

test "the tape can be laid without a pointer" {
  tab = open_tab("/?view=1001-2001")
  press_all(tab, "m enter right enter s")
  expect text_of(tab, ".tape-reading") == "1,501 and 1,601 are 100 letters apart."
  expect tab.is_checked("Shrink gaps")
}

test "every key and zoom button does the same, whether or not the view has come to rest" {
  set_time_limit(2m)
  (setup, moving) = each(("escape", "n"), ("escape", "enter"), ("m", "s"))
  buttons = ["Chromosome", "Region", "Gene", "Letters", "Zoom in", "Zoom out"]
  index = each(0..commands.size + buttons.size)
  endings = [3s, 450ms].map(pause => {
    tab = open_tab("/", browser: "after {pause}")
    tab.resize(400, 800)
    press_all(tab, setup)
    tab.press(moving)
    wait(pause)
    match commands.get(index) {
      some(command) => tab.press(command.keys)
      none => tab.click(buttons[index - commands.size])
    }

    wait(3s)
    (tab.address(), text_of(tab, ".tape-reading"))
  })

  expect endings[1] == endings[0]
}
