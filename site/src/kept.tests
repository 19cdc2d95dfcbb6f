// Measurements, as they're kept in the results.
import test_tabs { css, open_tab }
import ./reader {
  begin_measurement, csv_rows, fill, keep_measurement, kept_titles, measure, measure_study,
  open_screen, start_over, submit_to_measurement,
}
import ./samples { eight_lighter }

with test_tabs

const no_plates = "None of the four plates is measured yet."

test "studies follow the plates and keep their colors, until they're removed or erased" {
  tab = open_tab("/")
  measure(tab, :light_and_dark, [12, -8, 10, -14, 11, -11])
  keep_measurement(tab, "Ochre", eight_lighter)
  keep_measurement(tab, "Ochre", [14, -2, 13, -3, 12, -4])
  tab.click("Moss")
  tab.reload()
  expect kept_titles(tab) == ["Study 1", "Study 2"]
  expect tab.texts(css(".summary > *")) == [
    "The surroundings fooled you on 1 of 1 plate.",
    "The grounds moved you 11.0 steps, against a scatter of 2.2.",
  ]
  for card in ["#study-1", "#study-2"] {
    expect tab.texts(css("{card} :is(header p, .verdict, .advice)")) == [
      "Lightness",
      "Your colors moved you 8.0 steps.",
      "To look like #b98a3e on #2f7fa6, use #d09f52 on #f7a41d.",
    ]
    parts = ["left-patch", "left-ground", "right-patch", "right-ground"]
    expect parts.map(it => fill(tab, "{card} .{it}"))
      == ["#b98a3eff", "#2f7fa6ff", "#d09f52ff", "#f7a41dff"]
  }

  rows = csv_rows(tab)
  expect rows.size == 18 and tab.count(css("tbody tr")) == 18
  expect rows[8] == "Study 1,3,on #2f7fa6,#b98a3e,#d09f52,8,8 steps lighter"
  expect rows[17].starts_with("Study 2,6,on #f7a41d,#b98a3e,")

  for button in ["Remove Study 1", "Cancel"] { tab.click(button) }
  expect kept_titles(tab) == ["Study 1", "Study 2"]
  for button in ["Remove Study 1", "Remove it"] { tab.click(button) }
  expect tab.count(css("tbody tr")) == 12
  keep_measurement(tab, "Moss", eight_lighter)
  tab.click("Measure this study")
  expect kept_titles(tab) == ["Study 2", "Study 3"]

  tab.click("Start over")
  expect tab.has_text(css("dialog"), "erases your measured studies too, with any unfinished one")
  tab.click("Erase everything")
  expect kept_titles(tab).is_empty()
  open_screen(tab, "Studio")
  expect tab.value("Both patches") == "#93a061"
  keep_measurement(tab, "Moss", eight_lighter)
  expect kept_titles(tab) == ["Study 1"]
}

test "a study gets its card and its number only from its bridge" {
  tab = open_tab("/")
  begin_measurement(tab, "Ochre")
  submit_to_measurement(tab, eight_lighter)
  expect kept_titles(tab).is_empty() and tab.count(css("table")) == 0
  open_screen(tab, "Studio")
  for button in ["Abandon", "Discard it"] { tab.click(button) }
  measure_study(tab, "Plum", [4, -4, 2, -2, 0, 0], :green_to_red)
  expect kept_titles(tab) == ["Study 1"] and tab.is_visible(no_plates)
  expect tab.texts(css("#study-1 :is(header p, .ticks, .verdict, .advice)")) == [
    "Green to red",
    "10 steps greener true 10 steps redder",
    "No effect to claim here.",
    "These matches give no reason to change your paint.",
  ]
}

test "with no plate measured, the headline says whether a study is kept" {
  tab = open_tab("/")
  measure(tab, :first_look, [8])
  keep_measurement(tab, "Ochre", eight_lighter)

  // Its card stays while the same colors are measured again.
  tab.click("Measure this study")
  expect kept_titles(tab) == ["Study 1"] and tab.texts(css("h2")) == [no_plates]
  for button in ["Remove Study 1", "Remove it"] { tab.click(button) }
  expect tab.texts(css(".summary h2")) == ["Nothing is measured yet."]
}

test "a finding stays in the studio through a reload, until it's removed from the results" {
  tab = open_tab("/")
  measure_study(tab, "Ochre", eight_lighter)
  tab.reload()
  open_screen(tab, "Studio")
  expect tab.texts(css("h2")) == ["Your colors moved you 8.0 steps."]
  expect tab.value("Bridge") == "100"
  open_screen(tab, "Your results")
  for button in ["Remove Study 1", "Remove it"] { tab.click(button) }
  open_screen(tab, "Studio")
  expect tab.is_visible("Make one color look like two.") and tab.value("Both patches") == "#b98a3e"
}

test "with no color to advise, a card pictures the most typical match" {
  tab = open_tab("/")
  measure_study(tab, "Ochre", [12, 6, -3, -9, 8, -4])
  expect tab.texts(css("h2, .chart b")) == ["No effect to claim here.", "4.0", "7.7", "1.7 lighter"]
  open_screen(tab, "Your results")
  parts = ["left-patch", "left-ground", "right-patch", "right-ground"]
  expect parts.map(it => fill(tab, "#study-1 .{it}"))
    == ["#b98a3eff", "#f7a41dff", "#ae8034ff", "#2f7fa6ff"]
  expect tab.texts(css("#study-1 .pair + p")) == ["You said that these two looked the same."]
}

test "the charts' shared axis has room for a study's misses" {
  tab = open_tab("/")
  measure(tab, :shadow, eight_lighter)
  measure_study(tab, "Ochre", [22, -20, 22, -20, 22, -20])
  open_screen(tab, "Your results")
  expect tab.texts(css(".ticks :last-child")) == ["30 steps the usual way", "30 steps lighter"]
}

test "the table has every match of five studies, however it's sorted" {
  set_time_limit(120s)
  tab = open_tab("/")
  for _ in 0..5 { keep_measurement(tab, "Coral", eight_lighter) }
  open_screen(tab, "Your results")
  expect csv_rows(tab).size == 30 and tab.count(css("tbody tr")) == 30
  tab.click("Yours was")
  rows = tab.texts(css("tbody tr"))
  expect rows.size == 30 and rows[0].ends_with("9 steps darker")
}

test "a late yes to removing spares a new study of the same number" {
  (one, other) = (open_tab("/"), open_tab("/"))
  keep_measurement(one, "Ochre", eight_lighter)
  open_screen(one, "Your results")
  one.click("Remove Study 1")
  start_over(other)
  keep_measurement(other, "Moss", eight_lighter)
  one.click("Remove it")
  expect kept_titles(one) == ["Study 1"]
}
