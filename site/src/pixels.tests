// What really reaches the screen, once the styles have had their say. test/pixels.sh runs these.
// After a failure, the last pictures that the test took are in tmp/screenshots.
import test_tabs { browser_only, css, open_tab }
import ./plate { Plate }
import ./reader { adjust, finish_every_plate, open_screen }
import ./screenshots { Screenshots, body_of, expect_true_paint, paint }

with test_tabs
with Screenshots = process("../../support/screenshots.mjs")

test "a reference's pixels stay the same through every swap, fade and reload" {
  browser_only()
  set_time_limit(240s)
  tab = open_tab("/")
  for plate in Plate.all {
    open_screen(tab, plate.title)
    reference = paint(tab, ".left-patch")
    for miss in [0, -15, 15, -6, 21, -21][..plate.match_count] {
      expect_true_paint(tab, "plate", reference)
      adjust(tab, plate, miss)
      expect_true_paint(tab, "plate", reference)
      tab.click("They look the same")
    }

    for (slider, setting) in [
      ("Bridge", "0"),
      ("Bridge", "100"),
      ("Bridge", "30"),
      ("Fade the surroundings", "50"),
      ("Fade the surroundings", "100"),
    ] {
      tab.type(slider, setting)
      expect_true_paint(tab, "plate", reference)
    }

    tab.reload()
    open_screen(tab, plate.title)
    expect_true_paint(tab, "plate", reference)
  }
}

test "the results and the studio show their paints unchanged" {
  browser_only()
  set_time_limit(240s)
  tab = open_tab("/")
  finish_every_plate(tab)
  for plate in Plate.all[1..] {
    open_screen(tab, plate.title)
    reference = paint(tab, ".left-patch")
    open_screen(tab, "Your results")
    card = "#result-{plate.name}"
    expect_true_paint(tab, "results", reference, frame: card)
    pair = Screenshots.colors("results", body_of(tab, "{card} .pair"), [])
    expect pair == [reference, paint(tab, "{card} .right-patch")]
  }

  open_screen(tab, "Studio")
  tab.type("Both patches", "#4080c0")
  for button in ["Swap sides", "In stripes", "In shadow", "Swap sides", "On grounds"] {
    tab.click(button)
    expect_true_paint(tab, "studio", "#4080c0")
  }
}

test "a pointer, dark mode, a phone and print styles leave the paint alone" {
  browser_only()
  set_time_limit(240s)
  tab = open_tab("/")
  reference = paint(tab, ".left-patch")
  tab.hover(css(".left-patch"))
  expect_true_paint(tab, "device", reference)
  tab.set_dark_mode(true)
  expect_true_paint(tab, "device", reference)
  tab.resize(390, 800)
  expect_true_paint(tab, "device", reference)
  tab.set_printing(true)
  expect_true_paint(tab, "device", reference)
}
