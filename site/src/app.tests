import test_tabs { css, open_tab, wait }

with test_tabs

test "a black shawl hangs in the middle of a lit stage" {
  tab = open_tab("/")
  wait(100ms)
  stage = tab.bounding_box(css(".stage"))
  expect tab.color_at(css("canvas:first-child"), stage.width / 2.0, stage.height / 2.0).r < 40
  expect tab.color_at(css("canvas:first-child"), stage.width / 2.0, 5.0).r > 150
}
