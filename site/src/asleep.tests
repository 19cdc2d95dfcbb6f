// A tab that's frozen, or away on another page, while another tab goes on.
import test_tabs { BrowserTab, css, open_blank_tab, open_tab }
import ./reader {
  begin_study, fill, level_of, measure, measure_study, open_screen, study_gap, submit_misses,
  submit_to_study,
}
import ./studies { study_titles }

with test_tabs

// The steps are taken on a copy of the tab's storage, so that it sees only how they ended.
fn sleep_through(tab: BrowserTab, steps: fn(BrowserTab)) {
  other = open_blank_tab(browser: "awake")
  for key in tab.stored_keys(:local) { other.store(:local, key, tab.stored(:local, key)) }
  other.visit("/")
  steps(other)
  for key in other.stored_keys(:local) { tab.store(:local, key, other.stored(:local, key)) }
}

fn use_every_tool(tab: BrowserTab) {
  tab.click("Show match 2")
  tab.type("Fade the surroundings", "100")
  tab.click("Show the true match")
}

fn expect_sealed(tab: BrowserTab) {
  expect tab.attribute(css(".stage .surroundings"), "opacity") == "1"
  expect tab.texts(css(".patch-labels p")) == ["A Reference", "B Yours"]
  expect tab.value("Bridge") == "0" and tab.count(css(".bridge")) == 0
  expect tab.is_visible("Take back")
}

test "a tab that slept on a plate's finding wakes to the new attempt, sealed" {
  tab = open_tab("/")
  measure(tab, :light_and_dark, [9, -9, 9, -9, 9, -9])
  use_every_tool(tab)
  sleep_through(tab, other => {
    open_screen(other, "Light and dark")
    for button in ["Try again", "Erase and try again"] { other.click(button) }
    submit_misses(other, :light_and_dark, [12, -8, 10, -14, 11, 20])
  })

  expect_sealed(tab)
  (left, right) = (level_of(tab, :light_and_dark, ".left-patch"), fill(tab, ".right-patch"))
  expect level_of(tab, :light_and_dark, ".right-patch") == left + 20
  expect fill(tab, ".left-ground") == "#dededeff"
  tab.press_in("Bridge", "left")
  expect_sealed(tab)
  tab.press("end")
  expect tab.is_visible("No effect to claim here.") and fill(tab, ".right-patch") == right
  expect tab.value("Fade the surroundings") == "0" and not tab.is_checked("Show the true match")
}

test "a tab that slept on one study's finding wakes to the next study, sealed" {
  tab = open_tab("/")
  measure_study(tab, "Ochre", [9, -7, 8, -8, 7, -9])
  use_every_tool(tab)
  sleep_through(tab, other => {
    open_screen(other, "Studio")
    other.click("Back to the studio")
    begin_study(other, "Plum")
    submit_to_study(other, [5, -5, 5, -5, 5, 12])
  })

  expect_sealed(tab)
  expect fill(tab, ".left-patch") == "#94689cff" and fill(tab, ".left-ground") == "#d9c3cfff"
  expect study_gap(tab) == 12 and study_titles(tab) == ["Study 1"]
}
