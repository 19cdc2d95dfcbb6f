// Screenshots of the bridge's knob, which mustn't touch any paint. test/knob.sh runs these.
import test_tabs { BrowserTab, browser_only, css, open_tab }
import ./plate { Plate }
import ./reader { open_screen, open_with_reference, submit_misses }
import ./scene { Layout }
import ./screenshots { Screenshots, body_of, expect_true_paint }

with test_tabs
with Screenshots = process("../../support/screenshots.mjs")

test "the knob leaves the reference's bars their color" {
  browser_only()
  tab = open_with_reference(46)
  tab.resize(1280, 800)
  submit_misses(tab, :stripes, List.filled(Plate.stripes.match_count, 9))
  tab.screenshot("bars")
  expect Screenshots.colors("bars", body_of(tab, ".left-patch"), []) == ["#287a65"]
}

// A key moves the knob first, so that it has its focus ring.
fn expect_knob_clear(tab: BrowserTab, reaches: [Int], reference: Text) {
  tab.press_in("Bridge", "home")
  for reach in reaches {
    tab.type("Bridge", "{reach}")
    expect tab.count(css("#bridge:focus-visible + .knob")) == 1
    expect_true_paint(tab, "knob", reference)
  }
}

test "a focused knob keeps off the bars and the bridge, on a laptop and a phone" {
  browser_only()
  set_time_limit(120s)
  tab = open_with_reference(46)
  tab.resize(each(1280, 390), 800)
  submit_misses(tab, :stripes, List.filled(Plate.stripes.match_count, 9))
  expect_knob_clear(tab, [0, 50, 100], "#287a65")
}

test "the knob touches no paint, whatever the layout, the window and the reach" {
  browser_only()
  set_time_limit(240s)
  tab = open_tab("/")
  open_screen(tab, "Studio")

  // The faintest shadow shows on a paint this pale, and so does the knob's white.
  tab.type("Both patches", "#fffff0")
  for (width, height) in [(1280, 800), (390, 800), (320, 800), (740, 320), (1920, 1080)] {
    tab.resize(width, height)
    for layout in Layout.all {
      tab.click(layout.title)
      expect_knob_clear(tab, [0, 10, 50, 90, 100], "#fffff0")
    }
  }
}
