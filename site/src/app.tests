import test_tabs { css, open_tab }
import ./reader {
  begin_measurement, finish_every_plate, keep_measurement, measure, open_screen,
  submit_to_measurement,
}

with test_tabs

const titles = ["First look", "Warm and cool", "Shadow", "Your results", "Studio"]

test "the screens fit a small phone, before the matches and after" {
  set_time_limit(120s)
  tab = open_tab("/")
  tab.resize(340, 700)
  for is_finished in [false, true] {
    if is_finished { finish_every_plate(tab) }
    for title in titles {
      open_screen(tab, title)
      expect not tab.overflows_horizontally(css("html, main"))
    }
  }
}

test "a phone has room for a measurement, and for five studies in the results" {
  set_time_limit(240s)
  tab = open_tab("/")
  tab.resize(each(390, 340), 800)
  for idea in ["Ochre", "Moss", "Mint", "Dusk"] {
    keep_measurement(tab, idea, [9, -7, 8, -8, 7, -9])
  }

  begin_measurement(tab, "Coral")
  for miss in [12, -12, 12, -12, 12, -12] {
    submit_to_measurement(tab, [miss])
    expect not tab.overflows_horizontally(css("html, main"))
  }

  tab.type("Bridge", "100")
  for title in ["Studio", "Stripes", "Your results"] {
    open_screen(tab, title)
    expect not tab.overflows_horizontally(css("html, main"))
  }

  // The open table reaches 10 pixels into the page's margins, as Stet's look has it, but no
  // further.
  tab.click("Every match, with its colors")
  expect tab.is_visible("Remove Study 5")
  expect not tab.overflows_horizontally(css("html, details > div"))
}

test "a phone names the open plate, before its matches and after" {
  tab = open_tab("/")
  tab.resize(390, 800)
  open_screen(tab, "Stripes")
  for is_finished in [false, true] {
    if is_finished { measure(tab, :stripes, [9, -4, 12, -7, 10, -5]) }
    name = tab.bounding_box(css(".plate-name", text: "Stripes"))
    expect name.width > 50.0 and name.height > 14.0 and 0.0 < name.y < 200.0
  }
}

test "a tick covers under a tenth of its emblem, and isn't cut off" {
  tab = open_tab("/")
  tab.resize(each(390, 1280), 800)
  measure(tab, :first_look, [8])
  (emblem, tick) = (tab.bounding_box(css(".emblem:has(svg)")), tab.bounding_box(css(".emblem svg")))
  covered = (emblem.x + emblem.width - tick.x) * (tick.y + tick.height - emblem.y)
  expect tick.overlaps(emblem) and covered < 0.1 * emblem.width * emblem.height
  expect tick.y >= tab.bounding_box(css("[role=tablist]")).y
}

test "a picture and its controls are in view together on a short laptop" {
  tab = open_tab("/")
  tab.resize(1366, 620)
  bench = tab.bounding_box(css(".bench"))
  expect bench.y + bench.height <= 620.0
}

test "a phone on its side has room for the patches and the slider together" {
  tab = open_tab("/")
  tab.resize(740, 320)
  (patch, slider) = (tab.bounding_box(css(".left-patch")), tab.bounding_box("Your patch"))
  expect slider.y + slider.height - patch.y <= 320.0
}

test "in a window of any shape, the whole picture fits with its slider and its button" {
  set_time_limit(120s)
  tab = open_tab("/")
  open_screen(tab, "Warm and cool")
  for width in [340, 480, 568, 667, 740, 799, 800, 932, 1366, 2560] {
    for height in [300, 360, 430, 620, 1000] {
      // Below this width, the controls take three lines.
      if width < 544 and height < 430 { continue }
      tab.resize(width, height)
      (bench, picture) = (tab.bounding_box(css(".bench")), tab.bounding_box(css(".picture")))
      fits = bench.height <= F64(height) and picture.width >= 280.0
      expect (width, height, fits) == (width, height, true)
    }
  }
}

test "the page stands up to random use" {
  set_time_limit(120s)
  tab = open_tab("/")
  measure(tab, :stripes, [9, -4, 12, -7, 10, -5])
  tab.run_random_steps(80)
  expect tab.count(css("h1")) == 1
}
