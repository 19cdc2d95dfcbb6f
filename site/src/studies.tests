// Measured studies, as they're kept in the results.
import test_tabs { css, open_tab }
import ./reader {
  begin_study, csv_rows, fill, keep_study, measure, measure_study, open_screen, study_titles,
  submit_misses, submit_to_study,
}
import ./samples { earlier_notebook }

with test_tabs

const eight_lighter = [9, -7, 8, -8, 7, -9]
const no_plates = "None of the four plates is measured yet."

test "studies follow the plates and keep their colors, until they're removed or erased" {
  tab = open_tab("/")
  measure(tab, :light_and_dark, [12, -8, 10, -14, 11, -11])
  keep_study(tab, "Ochre", eight_lighter)
  keep_study(tab, "Ochre", [14, -2, 13, -3, 12, -4])
  tab.click("Moss")
  tab.reload()
  expect study_titles(tab) == ["Study 1", "Study 2"]
  expect tab.texts(css(".summary > *")) == [
    "The surroundings fooled you on 1 of 1 plate.",
    "The grounds moved you 11.0 steps, against a scatter of 2.2.",
  ]
  for card in ["#study-1", "#study-2"] {
    expect tab.texts(css("{card} :is(header p, .verdict, .advice)")) == [
      "Lightness",
      "Your colors moved you 8.0 steps.",
      "To look like #b98a3e on #2f7fa6, use #d09f52 on #f7a41d.",
    ]
    parts = ["left-patch", "left-ground", "right-patch", "right-ground"]
    expect parts.map(it => fill(tab, "{card} .{it}"))
      == ["#b98a3eff", "#2f7fa6ff", "#d09f52ff", "#f7a41dff"]
  }

  rows = csv_rows(tab)
  expect rows.size == 18 and tab.count(css("tbody tr")) == 18
  expect rows[8] == "Study 1,3,on #2f7fa6,#b98a3e,#d09f52,8,8 steps lighter"
  expect rows[17].starts_with("Study 2,6,on #f7a41d,#b98a3e,")

  for button in ["Remove Study 1", "Cancel"] { tab.click(button) }
  expect study_titles(tab) == ["Study 1", "Study 2"]
  for button in ["Remove Study 1", "Remove it"] { tab.click(button) }
  expect tab.count(css("tbody tr")) == 12
  keep_study(tab, "Moss", eight_lighter)
  tab.click("Measure this study")
  expect study_titles(tab) == ["Study 2", "Study 3"]

  tab.click("Start over")
  expect tab.has_text(css("dialog"), "erases your measured studies too, with any unfinished one")
  tab.click("Erase everything")
  expect study_titles(tab).is_empty()
  open_screen(tab, "Studio")
  expect tab.value("Both patches") == "#93a061"
  keep_study(tab, "Moss", eight_lighter)
  expect study_titles(tab) == ["Study 1"]
}

test "a study gets its card and its number only from its bridge" {
  tab = open_tab("/")
  begin_study(tab, "Ochre")
  submit_to_study(tab, eight_lighter)
  expect study_titles(tab).is_empty() and tab.count(css("table")) == 0
  open_screen(tab, "Studio")
  for button in ["Abandon", "Discard it"] { tab.click(button) }
  measure_study(tab, "Plum", [4, -4, 2, -2, 0, 0], :green_to_red)
  expect study_titles(tab) == ["Study 1"] and tab.is_visible(no_plates)
  expect tab.texts(css("#study-1 :is(header p, .ticks, .verdict, .advice)")) == [
    "Green to red",
    "10 steps greener true 10 steps redder",
    "No effect to claim here.",
    "These matches give no reason to change your paint.",
  ]
}

test "with no plate measured, the headline says whether a study is kept" {
  tab = open_tab("/")
  measure(tab, :first_look, [8])
  keep_study(tab, "Ochre", eight_lighter)

  // Its card stays while the same colors are measured again.
  tab.click("Measure this study")
  expect study_titles(tab) == ["Study 1"] and tab.texts(css("h2")) == [no_plates]
  for button in ["Remove Study 1", "Remove it"] { tab.click(button) }
  expect tab.texts(css(".summary h2")) == ["Nothing is measured yet."]
}

test "a finding stays in the studio through a reload, until it's removed from the results" {
  tab = open_tab("/")
  measure_study(tab, "Ochre", eight_lighter)
  tab.reload()
  open_screen(tab, "Studio")
  expect tab.texts(css("h2")) == ["Your colors moved you 8.0 steps."]
  expect tab.value("Bridge") == "100"
  open_screen(tab, "Your results")
  for button in ["Remove Study 1", "Remove it"] { tab.click(button) }
  open_screen(tab, "Studio")
  expect tab.is_visible("Make one color look like two.") and tab.value("Both patches") == "#b98a3e"
}

test "with no color to advise, a card pictures the most typical match" {
  tab = open_tab("/")
  measure_study(tab, "Ochre", [12, 6, -3, -9, 8, -4])
  expect tab.texts(css("h2, .chart b")) == ["No effect to claim here.", "4.0", "7.7", "1.7 lighter"]
  open_screen(tab, "Your results")
  parts = ["left-patch", "left-ground", "right-patch", "right-ground"]
  expect parts.map(it => fill(tab, "#study-1 .{it}"))
    == ["#b98a3eff", "#f7a41dff", "#ae8034ff", "#2f7fa6ff"]
  expect tab.texts(css("#study-1 .pair + p")) == ["You said that these two looked the same."]
}

test "the charts' shared axis has room for a study's misses" {
  tab = open_tab("/")
  measure(tab, :shadow, eight_lighter)
  measure_study(tab, "Ochre", [22, -20, 22, -20, 22, -20])
  open_screen(tab, "Your results")
  expect tab.texts(css(".ticks :last-child")) == ["30 steps the usual way", "30 steps lighter"]
}

test "the table has every match of five studies, however it's sorted" {
  set_time_limit(120s)
  tab = open_tab("/")
  for _ in 0..5 { keep_study(tab, "Coral", eight_lighter) }
  open_screen(tab, "Your results")
  expect csv_rows(tab).size == 30 and tab.count(css("tbody tr")) == 30
  tab.click("Yours was")
  rows = tab.texts(css("tbody tr"))
  expect rows.size == 30 and rows[0].ends_with("9 steps darker")
}

test "a late yes to removing spares a new study of the same number" {
  (one, other) = (open_tab("/"), open_tab("/"))
  keep_study(one, "Ochre", eight_lighter)
  for tab in [one, other] { open_screen(tab, "Your results") }
  one.click("Remove Study 1")
  for button in ["Start over", "Erase everything"] { other.click(button) }
  keep_study(other, "Moss", eight_lighter)
  one.click("Remove it")
  expect study_titles(one) == ["Study 1"]
}

const unread = "Your saved results couldn't be read."

test "unreadable studies or plates get the notice until any match, and spare each other" {
  (key, way_on) = (each("portfolio", "notebook"), each("plate", "study", "start over"))
  tab = open_tab("/")
  measure(tab, :shadow, eight_lighter)
  keep_study(tab, "Ochre", eight_lighter)
  tab.store(:local, key, "garbled")
  tab.reload()
  for title in ["First look", "Studio", "Your results"] {
    open_screen(tab, title)
    expect tab.is_visible(unread)
  }

  spared = if key == "portfolio" { "Shadow" } else { "Study 1" }
  expect tab.texts(css("article:has(.chart) h3")) == [spared]
  match way_on {
    "plate" => submit_misses(tab, :stripes, [3])
    "study" => {
      begin_study(tab, "Ochre")
      submit_to_study(tab, [3])
    }
    else => for button in ["Start over", "Erase everything"] { tab.click(button) }
  }

  expect not tab.is_visible(unread)
  tab.reload()
  expect not tab.is_visible(unread) and tab.stored(:local, "{key}.unread") == "garbled"
}

test "beginning a measurement ends the notice for the portfolio, but not for the notebook" {
  key = each("portfolio", "notebook")
  tab = open_tab("/")
  tab.store(:local, key, "garbled")
  tab.reload()
  open_screen(tab, "Studio")
  expect tab.is_visible(unread)
  tab.click("Measure this study")
  if key == "notebook" {
    expect tab.is_visible(unread) and tab.stored(:local, "notebook") == "garbled"
    submit_to_study(tab, [3])
  }

  expect not tab.is_visible(unread) and tab.stored(:local, "{key}.unread") == "garbled"
}

test "saved measurements that are out of shape are refused" {
  (right, wrong) = each(
    (`"is_bridged":false`, `"is_bridged":true`),
    (`"is_bridged":true`, `"is_bridged":false`),
    (`"next_number":2`, `"next_number":1`),
    (`"submitted":[]`, `"submitted":[76]`),
    (`"below":`, `"below":1`),
  )
  tab = open_tab("/")
  keep_study(tab, "Ochre", eight_lighter)
  tab.click("Measure this study")
  saved = tab.stored(:local, "portfolio") else panic("nothing was saved")
  tab.store(:local, "portfolio", saved.replace(right, wrong))
  tab.reload()
  expect tab.is_visible(unread)
}

test "a browser that can't save still measures a study, whatever it couldn't read" {
  tab = open_tab("/")
  tab.store(:local, each("portfolio", "notebook", "something else"), "garbled")
  tab.reload()
  tab.set_storage_full(true)
  keep_study(tab, "Moss", eight_lighter)
  expect study_titles(tab) == ["Study 1"] and not tab.is_visible(unread)
}

test "results from before there were studies open as they were" {
  tab = open_tab("/")
  tab.store(:local, "notebook", earlier_notebook)
  tab.reload()
  open_screen(tab, "Shadow")
  expect tab.texts(css(".chart b")) == ["13.0", "2.0", "0.0"] and not tab.is_visible(unread)
  expect fill(tab, ".left-patch") == "#7f7f7fff"
  open_screen(tab, "Stripes")
  expect tab.is_visible("Match 3 of 6.") and fill(tab, ".left-patch") == "#287a65ff"
}
