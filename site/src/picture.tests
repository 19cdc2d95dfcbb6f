// A finding says where the reference was, and takes the sign of the bias from that. If a picture
// were drawn the other way round, every reader would be told the opposite of what she saw.
import test_tabs { BrowserTab, css, open_tab }
import ./reader { fill, open_screen }

with test_tabs

test "the reference begins on the dark ground, and on blue" {
  tab = open_tab("/")
  expect fill(tab, ".left-ground") == "#141c38ff"
  open_screen(tab, "Warm and cool")
  expect fill(tab, ".left-ground") == "#8ea6fcff"
  expect tab.bounding_box(css(".left-patch")).overlaps(tab.bounding_box(css(".left-ground")))
}

fn covers_an_even_stripe(tab: BrowserTab, patch: Str) -> Bool {
  y = tab.attribute(css("{patch} rect:first-child"), "y") else panic("a bar has a y")
  tab.count(css(".even-stripes rect[y='{y}']")) == 1
}

test "the reference begins on the dark stripes, and so between light ones" {
  tab = open_tab("/")
  open_screen(tab, "Stripes")
  expect fill(tab, ".even-stripes") == "#16182bff"
  expect covers_an_even_stripe(tab, ".left-patch")
  expect not covers_an_even_stripe(tab, ".right-patch")
}

fn tile_under(tab: BrowserTab, patch: Str) -> Text {
  points = tab.attribute(css("{patch} polygon"), "points") else panic("a tile has points")
  fill(tab, ".tile:has([points='{points}'])")
}

test "the reference begins as a light tile in the shadow, and the reader's as a dark one outside" {
  tab = open_tab("/")
  open_screen(tab, "Shadow")
  expect tile_under(tab, ".left-patch") == "#c8c8c8ff"
  expect tile_under(tab, ".right-patch") == "#666666ff"
  shadow = tab.bounding_box(css(".shadow polygon"))
  expect shadow.overlaps(tab.bounding_box(css(".left-patch")))
  expect not shadow.overlaps(tab.bounding_box(css(".right-patch")))
}
