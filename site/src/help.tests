import test_tabs { open_tab, role }

with test_tabs

test "the guide lists the keys, and says what its terms mean" {
  tab = open_tab("/")
  tab.click("Guide")
  expect tab.has_text(role(:dialog), "Next gene")
  expect tab.has_text(role(:dialog), "cut short if reading meets a stop earlier in the message")
  expect tab.has_text(role(:dialog), "Frameshift.") and tab.has_text(role(:dialog), "In frame.")
  expect tab.has_text(role(:dialog), "c.228_229insGCA inserts GCA after c.228")
  expect tab.has_text(role(:dialog), "the last that breaks no splice signal in any version")
  tab.click("Close")
  expect tab.count(role(:dialog)) == 0
}
