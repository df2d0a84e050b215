import test_tabs { css, open_tab, wait }

with test_tabs

test "the ballroom is painted" {
  tab = open_tab("/")
  wait(100ms)
  box = tab.bounding_box(css("#ballroom"))
  expect tab.color_at(css("#ballroom"), box.width / 2.0, box.height / 2.0).a == 255
}
