import test_tabs { BrowserTab, css, open_tab }
import ./plate { Plate }
import ./reader {
  adjust, fill, level_of, look_while_measurement_is_sealed, look_while_plates_are_sealed,
  open_screen, submit_misses,
}

with test_tabs

test "the reference keeps its paint through every adjustment and every swap" {
  tab = open_tab("/")
  for plate in Plate.all {
    open_screen(tab, plate.title)
    reference = fill(tab, ".left-patch")
    for _ in 0..plate.match_count {
      expect fill(tab, ".left-patch") == reference
      adjust(tab, plate, 7)
      expect fill(tab, ".left-patch") == reference
      tab.click("They look the same")
    }
  }
}

test "the surroundings change sides after each match" {
  tab = open_tab("/")
  open_screen(tab, "Light and dark")
  for index in 0..6 {
    ground = if index is 1 | 3 | 5 { "#dededeff" } else { "#101010ff" }
    expect tab.texts(css("[role=status] strong")) == ["Match {index + 1} of 6."]
    expect fill(tab, ".left-ground") == ground and fill(tab, ".right-ground") != ground
    submit_misses(tab, :light_and_dark, [1])
  }

  open_screen(tab, "Stripes")
  expect fill(tab, ".odd-stripes") == "#f3ecd8ff"
  submit_misses(tab, :stripes, [1])
  expect fill(tab, ".even-stripes") == "#f3ecd8ff"

  open_screen(tab, "Shadow")
  expect tab.attribute(css(".floor"), "transform") == "translate(0 0) scale(1 1)"
  submit_misses(tab, :shadow, [1])
  expect tab.attribute(css(".floor"), "transform") == "translate(960 0) scale(-1 1)"
}

test "the reader's patch first appears well under the answer twice, then over, then under" {
  tab = open_tab("/")
  for plate in Plate.all {
    open_screen(tab, plate.title)
    for index in 0..plate.match_count {
      gap = level_of(tab, plate, ".right-patch") - level_of(tab, plate, ".left-patch")
      expect if index is 2 | 3 { gap >= 10 } else { gap <= -10 }
      submit_misses(tab, plate, [1])
    }
  }
}

test "nothing on the page tells a right setting from a wrong one" {
  tab = open_tab("/")
  for plate in Plate.all {
    open_screen(tab, plate.title)
    screens = [0, 1, -9].map(miss => {
      adjust(tab, plate, miss)
      tab.screen().replace("\"{tab.value("Your patch")}\"", "")
    })

    expect screens[0] == screens[1] and screens[0] == screens[2]
  }
}

// These reach a reader by a tooltip or a screen reader, and are in no screenshot.
const unseen = [
  "title", "role", "aria-label", "aria-labelledby", "aria-description", "aria-describedby",
  "aria-valuetext", "aria-valuenow", "aria-invalid", "aria-pressed", "aria-current",
  "aria-disabled", "min", "max",
]

// Those attributes of an element, and of all that's inside it.
fn unseen_in(tab: BrowserTab, path: Str) -> List<Text> {
  bearers = unseen.map(name => "[{name}]").join(", ")
  var found = List<Text>()
  if tab.count(css("{path}:is({bearers})")) > 0 {
    found = unseen.filter_map(name => "{name}={try tab.attribute(css(path), name)}")
  }

  if tab.count(css("{path} :is({bearers})")) > 0 {
    for child in 1..=tab.count(css("{path} > *")) {
      found.append(unseen_in(tab, "{path} > :nth-child({child})"))
    }
  }

  found
}

test "no word, tooltip or label depends on the answer while it's sealed" {
  set_time_limit(240s)
  var when_right = Map<Text, (Text, List<Text>)>()
  look_while_plates_are_sealed(
    50,
    (tab, moment) => when_right[moment] = (tab.screen(), unseen_in(tab, "main")),
  )
  expect when_right.any((_, seen) => seen.1.has("aria-label=Your patch"))
  for reference in [51, 30] {
    look_while_plates_are_sealed(reference, (tab, moment) => {
      expect when_right.get(moment) == (tab.screen(), unseen_in(tab, "main"))
    })
  }
}

test "no word, tooltip or label depends on a study's answer while it's sealed" {
  set_time_limit(120s)
  var when_right = Map<Text, (Text, List<Text>)>()
  look_while_measurement_is_sealed(
    30,
    (tab, moment) => when_right[moment] = (tab.screen(), unseen_in(tab, "main")),
  )
  for answer in [31, 22] {
    look_while_measurement_is_sealed(answer, (tab, moment) => {
      expect when_right.get(moment) == (tab.screen(), unseen_in(tab, "main"))
    })
  }
}

test "the buttons move the patch by a step, and stop at the slider's ends" {
  tab = open_tab("/")
  start = level_of(tab, :first_look, ".right-patch")
  tab.click("lighter")
  expect level_of(tab, :first_look, ".right-patch") == start + 1
  tab.click("darker")
  expect level_of(tab, :first_look, ".right-patch") == start
  for (end, button) in [("0", "darker"), ("76", "lighter")] {
    tab.type("Your patch", end)
    tab.click(button)
    expect tab.value("Your patch") == end
  }
}

test "a double click or a second Enter submits one match" {
  tab = open_tab("/")
  open_screen(tab, "Stripes")
  expect tab.is_disabled("They look the same")
  adjust(tab, :stripes, 3)
  tab.double_click("They look the same")
  expect tab.is_visible("Match 2 of 6.")
  adjust(tab, :stripes, 3)
  tab.press("enter")
  tab.press("enter")
  expect tab.is_visible("Match 3 of 6.") and tab.is_focused("Your patch")
}

test "a reader who comes back to where the slider started can submit that" {
  tab = open_tab("/")
  tab.click("lighter")
  tab.click("darker")
  expect tab.is_enabled("They look the same")
}

test "a slider that isn't submitted starts over after a visit to the studio, or a reload" {
  tab = open_tab("/")
  open_screen(tab, "Stripes")
  start = tab.value("Your patch")
  adjust(tab, :stripes, 3)
  expect tab.value("Your patch") != start and tab.is_enabled("They look the same")
  if each(false, true) { tab.reload() } else { open_screen(tab, "Studio") }
  open_screen(tab, "Stripes")
  expect tab.value("Your patch") == start and tab.is_disabled("They look the same")
}
