import test_tabs { css, open_tab }
import ./plate { Plate }
import ./reader { fill, measure, open_screen, open_with_reference, submit_misses }

with test_tabs

// Turns "#0a141eff" into "R 10 G 20 B 30".
fn spelled_out(paint: Str) -> Text {
  channels = [1, 3, 5].map(at => paint[at..at + 2].parse_digits(16) else panic("that isn't hex"))
  "R {channels[0]} G {channels[1]} B {channels[2]}"
}

test "there's no bridge until the last match is in, and no figures until it lands" {
  tab = open_tab("/")
  for plate in Plate.all {
    open_screen(tab, plate.title)
    for _ in 0..plate.match_count {
      expect tab.count(css("#bridge, .bridge, .rgb, .tools")) == 0
      submit_misses(tab, plate, [6])
    }

    tab.type("Bridge", "60")
    expect tab.count(css(".bridge")) == 1 and tab.count(css(".rgb, .tools")) == 0
    tab.type("Bridge", "90")
    expect tab.count(css("#bridge, .bridge, .rgb, .tools")) == 5
  }
}

test "a bridge that stops just inside the reader's bars has landed" {
  tab = open_tab("/")
  submit_misses(tab, :stripes, [9, -9, 8, -8, 9, -8])
  tab.type("Bridge", "85")
  expect tab.texts(css("h2")) == ["The stripes moved you 8.5 steps."]
  expect tab.count(css(".landing")) == 1
}

test "on every plate, the result appears just when the bridge is drawn over the other patch" {
  set_time_limit(120s)
  tab = open_tab("/")
  for plate in Plate.all {
    submit_misses(tab, plate, List.filled(plate.match_count, 5))
    patch = tab.bounding_box(css(".right-patch"))
    for reach in 70..=100 {
      tab.type("Bridge", "{reach}")
      bridge = tab.bounding_box(css(".bridge"))
      covers_a_pixel = bridge.x + bridge.width >= patch.x + 1.0
      expect (plate, reach, tab.is_visible("Try again")) == (plate, reach, covers_a_pixel)
    }
  }
}

test "the bridge and the figures are of the paints that were matched" {
  tab = open_tab("/")
  open_screen(tab, "Stripes")
  reference = fill(tab, ".left-patch")
  chosen = [9, -4, 12, -7, 10, -5].map(miss => {
    reader.adjust(tab, :stripes, miss)
    seen = (fill(tab, ".right-patch"), fill(tab, ".odd-stripes"))
    tab.click("They look the same")
    seen
  })

  expect fill(tab, ".right-patch") == chosen[5].0
  tab.type("Bridge", "100")
  for index, (paint, stripes) in chosen {
    tab.click("Show match {index + 1}")
    expect fill(tab, ".left-patch") == reference and fill(tab, ".bridge") == reference
    expect fill(tab, ".right-patch") == paint and fill(tab, ".landing") == paint
    expect fill(tab, ".odd-stripes") == stripes
    expect tab.texts(css(".rgb")) == [spelled_out(reference), spelled_out(paint)]
  }
}

test "fading and shadowing touch only the surroundings, which lie under the patches" {
  tab = open_tab("/")
  measure(tab, :shadow, [9, -4, 12, -7, 10, -5])
  reference = fill(tab, ".left-patch")
  tab.type("Fade the surroundings", "75")
  expect tab.attribute(css(".surroundings"), "opacity") == "0.25"
  expect fill(tab, ".left-patch") == reference and reference.ends_with("ff")
  expect tab.count(css(".surroundings .shadow")) == 1
  expect tab.count(css(".picture > .surroundings + .left-patch + .right-patch")) == 1
}

test "the true match takes the place of the reader's, and gives it back" {
  tab = open_tab("/")
  measure(tab, :first_look, [8])
  chosen = fill(tab, ".right-patch")
  tab.click("Show the true match")
  expect fill(tab, ".right-patch") == fill(tab, ".left-patch")
  expect tab.has_text(css(".patch-labels"), "The true match")
  tab.click("Show the true match")
  expect fill(tab, ".right-patch") == chosen
}

test "the keys alone make a match and lay its bridge" {
  tab = open_tab("/")
  tab.press_in("Your patch", "right")
  tab.press("enter")
  expect tab.is_focused("Bridge")
  tab.press("end")
  expect tab.count(css(".rgb")) == 2
}

test "the finding waits for the bridge, and leads to the next plate" {
  tab = open_tab("/")
  submit_misses(tab, :first_look, [8])
  expect tab.texts(css("h2")) == ["They look the same. Are they?"]
  tab.type("Bridge", "100")
  expect tab.texts(css("h2")) == ["Yours is 8 steps lighter."] and tab.count(css(".chart")) == 0
  tab.click("Next: Light and dark")
  expect tab.is_visible("Match 1 of 6.")
  measure(tab, :light_and_dark, [12, -8, 10, -14, 11, -11])
  expect tab.texts(css("h2")) == ["The grounds moved you 11.0 steps."]
  expect tab.count(css(".chart")) == 1 and tab.count(css(".caveat")) == 0
}

test "a reader with no effect is told just her finding, here and in the results" {
  tab = open_tab("/")
  measure(tab, :light_and_dark, [20, 6, -3, -9, 4, -6])
  chart = "30 steps the other way true 30 steps the usual way "
    + "Bias 5.0 Scatter 10.0 Lean 2.0 lighter Match Swapped"
  expect tab.texts(css(".spread > :not(.bench)")) == [
    "No effect to claim here. With the reference on the dark ground, your matches were 20 steps "
      + "lighter, 3 steps darker and 4 steps lighter. With it on the light ground, they were "
      + "6 steps lighter, 9 steps darker and 6 steps darker.",
    "{chart} Bias is your average miss in the direction of the push. Scatter is how much your "
      + "repeats of the same picture disagree. It's an effect only if the bar clears the band. "
      + "Lean is your average miss to one side. Your bias is no larger than your scatter, so it "
      + "could be just shaky matching. This plate looks for lightness contrast, and these six "
      + "matches don't show it. Next: First look Try again",
  ]

  open_screen(tab, "Your results")
  expect tab.texts(css("#result-light_and_dark"))
    == ["Light and dark You said that these two looked the same. {chart} No effect to claim here."]
}

// These sliders all end at one level. Where they differ, she's a guesser, and may pass by chance.
test "a reader who shoves the slider to its end is told so, and is shown no effect" {
  tab = open_with_reference(50)
  open_screen(tab, "Shadow")
  for _ in 0..6 {
    tab.type("Your patch", "76")
    tab.click("They look the same")
  }

  tab.type("Bridge", "100")
  expect tab.texts(css("h2")) == ["No effect to claim here."]
  expect tab.has_text(css(".caveat"), "The slider was at its end for 6 matches")
  open_screen(tab, "Your results")
  expect tab.has_text(css("#result-shadow"), "The slider was at its end for 6 matches")
}

test "trying again asks first, and then seals the plate again" {
  tab = open_tab("/")
  measure(tab, :first_look, [8])
  tab.click("Try again")
  tab.click("Cancel")
  expect tab.is_visible("Yours is 8 steps lighter.")
  tab.click("Try again")
  tab.click("Erase and try again")
  submit_misses(tab, :first_look, [-2])
  expect tab.count(css(".bridge, .rgb")) == 0
  tab.type("Bridge", "100")
  expect tab.is_visible("Yours is 2 steps darker.")
}
