import test_tabs { css, open_tab }

test "each plate is drawn with one color in both patches" with test_tabs {
  tab = open_tab("/")
  expect tab.count(css(".picture")) == 5
  expect tab.attribute(css("#plate-shadow .left-patch"), "fill") == "#777777ff"
  expect tab.attribute(css("#plate-shadow .right-patch"), "fill") == "#777777ff"
}
