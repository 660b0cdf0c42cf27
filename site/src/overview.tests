import test_tabs { css, open_tab }
import ./helpers { extent_of, location }

test "the marker shows what's in view, and follows the pointer only while it's pressed"
    with test_tabs {
  tab = open_tab("/?view=1-600001")
  expect extent_of(tab, ".marker") == [21.0, 314.0]
  tab.point_at(css("#overview"), 100.0, 15.0)
  tab.pointer_down()
  tab.point_at(css("#overview"), 640.0, 15.0)
  tab.pointer_up()
  tab.point_at(css("#overview"), 900.0, 15.0)
  expect location(tab) == "900,000 – 1,500,000" and extent_of(tab, ".marker") == [483.0, 314.0]
}
