import test_tabs { css, open_tab }
import ./plate { Plate }
import ./reader { finish_every_plate, level_of, measure, open_screen, start_over, submit_misses }

with test_tabs

// The hues' pulls are 22, -12, 22, 20, 4 and 28: the largest bias, 14, but with a scatter of 16.7.
test "the results count and rank only the biases that exceed their scatter" {
  tab = open_tab("/")
  finish_every_plate(tab)
  tab.click("Next: Your results")
  expect tab.texts(css(".summary > *")) == [
    "The surroundings fooled you on 3 of 4 plates.",
    "The shadow moved you furthest: 13.0 steps, against a scatter of 2.0. On “Warm and cool” "
      + "your bias was no larger than your scatter, so nothing is claimed there.",
  ]
  expect tab.texts(css(".verdict")) == [
    "The grounds moved you 11.0 steps.",
    "No effect to claim here.",
    "The stripes moved you 5.0 steps, the unusual way.",
    "The shadow moved you 13.0 steps.",
  ]
  expect tab.texts(css(".band-key b")) == ["2.2", "16.7", "1.0", "2.0"]

  // Every chart has the same axis, of 30 steps each way.
  expect tab.attribute(css("#result-stripes .bias"), "x2") == "41.7%"
  expect tab.attribute(css("#result-shadow .bias"), "x2") == "71.7%"
}

// `figures` are the bias, the scatter and the lean, and `reason` is part of the conclusion.
fn expect_result(plate: Plate, misses: [Int], headline: Str, figures: [Str], reason: Str) {
  tab = open_tab("/", browser: "{plate.name}-{misses[0]}")
  keys = css(".bias-key, .band-key, .lean")
  shown = ["Bias {figures[0]}", "Scatter {figures[1]}", "Lean {figures[2]}"]
  measure(tab, plate, misses)
  expect tab.texts(css("h2")) == [headline] and tab.texts(keys) == shown
  expect tab.has_text(css(".rest"), reason)
  open_screen(tab, "Your results")
  expect tab.texts(css(".verdict")) == [headline] and tab.texts(keys) == shown
}

test "misses that repeat exactly have no scatter" {
  moved = "The shadow moved you 10.5 steps."
  looked = "looked lighter in the shadow"
  expect_result(:shadow, [20, -1, 20, -1, 20, -1], moved, ["10.5", "0.0", "9.5 lighter"], looked)
}

test "five steps more on every miss change only the lean" {
  (plate, moved) = (Plate.light_and_dark, "The grounds moved you 11.0 steps.")
  looked = "looked lighter on the dark ground"
  expect_result(plate, [12, -8, 10, -14, 11, -11], moved, ["11.0", "2.2", "0.0"], looked)
  expect_result(plate, [17, -3, 15, -9, 16, -6], moved, ["11.0", "2.2", "5.0 lighter"], looked)
}

const no_effect = "No effect to claim here."

test "an effect is claimed once the bias is past the scatter, and not at a tie" {
  (plate, moved) = (Plate.light_and_dark, "The grounds moved you 2.5 steps.")
  expect_result(plate, [4, -4, 2, -2, 0, 0], no_effect, ["2.0", "2.0", "0.0"], "shaky matching")
  expect_result(plate, [5, -4, 3, -2, 1, 0], moved, ["2.5", "2.0", "0.5 lighter"], "looked lighter")
}

test "a habit is blamed only if the lean exceeds the scatter" {
  (habit, shaky) = ("a habit or an unevenly lit screen", "shaky matching")
  expect_result(:stripes, [7, 7, 7, 7, 7, 7], no_effect, ["0.0", "0.0", "7.0 lighter"], habit)
  expect_result(:stripes, [1, 1, 20, 1, 1, 1], no_effect, ["3.2", "7.8", "4.2 lighter"], shaky)
}

test "there can be an effect though every match was too blue" {
  moved = "The hues moved you 4.0 steps, the unusual way."
  misses = [-9, -1, -10, -2, -11, -3]
  expect_result(:warm_and_cool, misses, moved, ["4.0", "1.0", "6.0 bluer"], "looked bluer on blue")
}

test "a plate stays sealed after its fourth match and its fifth" {
  tab = open_tab("/")
  submit_misses(tab, :shadow, [20, -1, 20])
  for (miss, made) in [(-1, "4 of 6 matches made"), (20, "5 of 6 matches made")] {
    submit_misses(tab, :shadow, [miss])
    expect tab.count(css("#bridge, .bridge, .rgb, .chart")) == 0
    open_screen(tab, "Your results")
    expect tab.texts(css("#result-shadow p")) == [made] and tab.count(css(".chart, table")) == 0
  }

  measure(tab, :shadow, [-1])
  open_screen(tab, "Your results")
  tab.click("Every match, with its colors")
  tab.click("Download as CSV")
  expect tab.count(css("tbody tr")) == 6
  expect tab.downloads()[0].text().lines().count(it => it.starts_with("Shadow,")) == 6
}

test "a plate is pictured by its most typical match" {
  tab = open_tab("/")
  measure(tab, :shadow, [15, -13, 10, -14, 14, -12])
  reference = level_of(tab, :shadow, ".left-patch")
  open_screen(tab, "Your results")
  expect tab.is_visible("The surroundings fooled you on 1 of 1 plate.")
  expect tab.name_of(css(".picture")).ends_with("the right one in shadow")
  for (left, right) in [
    (".left-patch", ".right-patch"),
    (".pair :first-child", ".pair :last-child"),
  ] {
    expect level_of(tab, :shadow, left) == reference
    expect level_of(tab, :shadow, right) == reference - 13
  }
}

test "the results give nothing away about a plate that isn't finished" {
  tab = open_tab("/")
  submit_misses(tab, :stripes, [9, -9, 9, -9, 9])
  submit_misses(tab, :shadow, [9, -9, 9, -9, 9, -9])
  open_screen(tab, "Your results")
  expect tab.is_visible("Nothing is measured yet.")
  expect tab.count(css(".picture, .pair, .chart, table")) == 0
  expect tab.texts(css(".blank p")) == [
    "0 of 6 matches made",
    "0 of 6 matches made",
    "5 of 6 matches made",
    "Waiting for its bridge",
  ]
  tab.click("Go to Stripes")
  expect tab.is_visible("Match 6 of 6.")
}

test "a reader with a true eye is told of no effect" {
  tab = open_tab("/")
  measure(tab, :light_and_dark, [0, 0, 0, 0, 0, 0])
  measure(tab, :stripes, [1, 1, -1, 0, 0, 1])
  measure(tab, :shadow, [0, 0, 0, 0, 0, 0])
  open_screen(tab, "Your results")
  expect tab.is_visible("Your matches don't show that you were fooled.")
  expect tab.texts(css(".summary p"))[0].starts_with("On “Light and dark”, “Stripes” and “Shadow” ")
}

test "the method explains each figure, and owns up to chance" {
  tab = open_tab("/")
  open_screen(tab, "Your results")
  expect tab.texts(css(".method dt")) == ["A step", "Bias", "Lean", "Scatter", "An effect"]
  odds = "about one time in 14 on a plate, so about one guesser in four passes somewhere"
  expect tab.has_text(css(".method"), odds)
}

test "starting over asks first, and then erases every plate" {
  tab = open_tab("/")
  measure(tab, :shadow, [15, -13, 10, -14, 14, -12])
  open_screen(tab, "Your results")
  tab.click("Start over")
  tab.press("escape")
  expect tab.count(css(".verdict")) == 1 and tab.count(css(".emblem svg")) == 1
  start_over(tab)
  expect tab.is_visible("Can you make two colors match?")
  tab.reload()
  expect tab.count(css(".emblem svg")) == 0
}
