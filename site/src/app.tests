import test_tabs { open_tab }
import ./helpers { drag_track, location }

with test_tabs

test "dragging moves along the chromosome" {
  tab = open_tab("/")
  expect location(tab) == "297,000 – 301,499"
  drag_track(tab, 700.0, 572.0)
  expect location(tab) == "297,450 – 301,949"
}
