import test_tabs { css, open_tab }
import ./reader { finish_every_plate, level_of, measure, open_screen, submit_misses }

with test_tabs

// The hues' pulls are 22, -12, 22, 20, 4 and 28: the largest bias, 14, but with a scatter of 16.7.
test "the results count and rank only the biases that exceed their scatter" {
  tab = open_tab("/")
  finish_every_plate(tab)
  tab.click("Next: Your results")
  expect tab.texts(css(".summary > *")) == [
    "The surroundings fooled you on 3 of 4 plates.",
    "The shadow moved you furthest: 13.0 steps, against a scatter of 2.0. On “Warm and cool” "
      + "your bias was no larger than your scatter, so nothing is claimed there.",
  ]
  expect tab.texts(css(".verdict")) == [
    "The grounds moved you 11.0 steps.",
    "No effect to claim here.",
    "The stripes moved you 5.0 steps, the unusual way.",
    "The shadow moved you 13.0 steps.",
  ]
  expect tab.texts(css(".band-key b")) == ["2.2", "16.7", "1.0", "2.0"]

  // Every chart has the same axis, of 30 steps each way.
  expect tab.attribute(css("#result-stripes .bias"), "x2") == "41.7%"
  expect tab.attribute(css("#result-shadow .bias"), "x2") == "71.7%"
}

test "a plate is pictured by its most typical match" {
  tab = open_tab("/")
  measure(tab, :shadow, [15, -13, 10, -14, 14, -12])
  reference = level_of(tab, :shadow, ".left-patch")
  open_screen(tab, "Your results")
  expect tab.is_visible("The surroundings fooled you on 1 of 1 plate.")
  expect tab.name_of(css(".picture")).ends_with("the right one in shadow")
  for (left, right) in [
    (".left-patch", ".right-patch"),
    (".pair :first-child", ".pair :last-child"),
  ] {
    expect level_of(tab, :shadow, left) == reference
    expect level_of(tab, :shadow, right) == reference - 13
  }
}

test "the results give nothing away about a plate that isn't finished" {
  tab = open_tab("/")
  submit_misses(tab, :stripes, [9, -9, 9, -9, 9])
  submit_misses(tab, :shadow, [9, -9, 9, -9, 9, -9])
  open_screen(tab, "Your results")
  expect tab.is_visible("Nothing is measured yet.")
  expect tab.count(css(".picture, .pair, .chart, table")) == 0
  expect tab.texts(css(".blank p")) == [
    "0 of 6 matches made",
    "0 of 6 matches made",
    "5 of 6 matches made",
    "Waiting for its bridge",
  ]
  tab.click("Go to Stripes")
  expect tab.is_visible("Match 6 of 6.")
}

test "a reader with a true eye is told of no effect" {
  tab = open_tab("/")
  measure(tab, :light_and_dark, [0, 0, 0, 0, 0, 0])
  measure(tab, :stripes, [1, 1, -1, 0, 0, 1])
  measure(tab, :shadow, [0, 0, 0, 0, 0, 0])
  open_screen(tab, "Your results")
  expect tab.is_visible("Your matches don't show that you were fooled.")
  expect tab.texts(css(".summary p"))[0].starts_with("On “Light and dark”, “Stripes” and “Shadow” ")
}

test "starting over asks first, and then erases every plate" {
  tab = open_tab("/")
  measure(tab, :shadow, [15, -13, 10, -14, 14, -12])
  open_screen(tab, "Your results")
  tab.click("Start over")
  tab.press("escape")
  expect tab.count(css(".verdict")) == 1 and tab.count(css(".emblem svg")) == 1
  tab.click("Start over")
  tab.click("Erase everything")
  expect tab.is_visible("Can you make two colors match?")
  tab.reload()
  expect tab.count(css(".emblem svg")) == 0
}
