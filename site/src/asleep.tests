// A tab that's frozen, or away on another page, while another tab goes on.
import test_tabs { BrowserTab, css, open_blank_tab, open_tab }
import ./reader {
  begin_measurement, expect_sealed, fill, gap_from_paint, kept_titles, level_of, measure,
  measure_study, open_screen, open_with_reference, replace_in_saved, start_over, submit_misses,
  submit_to_measurement,
}

with test_tabs

// The steps are taken on a copy of the tab's storage, so that it sees only how they ended.
fn sleep_through(tab: BrowserTab, steps: fn(BrowserTab)) {
  other = open_blank_tab(browser: "awake")
  for key in tab.stored_keys(:local) { other.store(:local, key, tab.stored(:local, key)) }
  other.visit("/")
  steps(other)
  for key in other.stored_keys(:local) { tab.store(:local, key, other.stored(:local, key)) }
}

fn use_every_tool(tab: BrowserTab) {
  tab.click("Show match 2")
  tab.type("Fade the surroundings", "100")
  tab.click("Show the true match")
}

test "a tab that slept on a plate's finding wakes to the new attempt, sealed" {
  tab = open_tab("/")
  measure(tab, :light_and_dark, [9, -9, 9, -9, 9, -9])
  use_every_tool(tab)
  sleep_through(tab, other => {
    open_screen(other, "Light and dark")
    for button in ["Try again", "Erase and try again"] { other.click(button) }
    submit_misses(other, :light_and_dark, [12, -8, 10, -14, 11, 20])
  })

  expect_sealed(tab)
  (left, right) = (level_of(tab, :light_and_dark, ".left-patch"), fill(tab, ".right-patch"))
  expect level_of(tab, :light_and_dark, ".right-patch") == left + 20
  expect fill(tab, ".left-ground") == "#dededeff"
  tab.press_in("Bridge", "left")
  expect_sealed(tab)
  tab.press("end")
  expect tab.is_visible("No effect to claim here.") and fill(tab, ".right-patch") == right
  expect tab.value("Fade the surroundings") == "0" and not tab.is_checked("Show the true match")
}

test "a tab that slept on one study's finding wakes to the next study, sealed" {
  tab = open_tab("/")
  measure_study(tab, "Ochre", [9, -7, 8, -8, 7, -9])
  use_every_tool(tab)
  sleep_through(tab, other => {
    open_screen(other, "Studio")
    other.click("Back to the studio")
    begin_measurement(other, "Plum")
    submit_to_measurement(other, [5, -5, 5, -5, 5, 12])
  })

  expect_sealed(tab)
  expect fill(tab, ".left-patch") == "#94689cff" and fill(tab, ".left-ground") == "#d9c3cfff"
  expect gap_from_paint(tab) == 12 and kept_titles(tab) == ["Study 1"]
}

// The words, the controls and every paint of the picture.
fn words_and_paints(tab: BrowserTab) -> List<Text> {
  parts = [
    (".left-patch", "fill"),
    (".right-patch", "fill"),
    (".left-ground", "fill"),
    (".surroundings", "opacity"),
    (".bridge", "width"),
  ]
  [tab.screen()] + parts.map(((part, name)) => {
    target = css(".bench {part}")
    if tab.count(target) == 0 { "" } else { tab.attribute(target, name) else "" }
  })
}

type Stage = untouched | midway | nudged | drawn_out | bridged

// Takes an open plate or study as far as `stage`, and leaves every control out of its place.
fn play(tab: BrowserTab, stage: Stage, is_study: Bool) {
  if stage == :untouched { return }
  misses = [9, -7, 8, -8, 7, 14][..if stage == :midway { 2 } else { 6 }]
  if is_study {
    submit_to_measurement(tab, misses)
  } else {
    submit_misses(tab, :light_and_dark, misses)
  }

  match stage {
    :untouched | :midway => tab.click("lighter")
    :nudged => tab.type("Bridge", "4")
    :drawn_out => tab.type("Bridge", "60")
    :bridged => {
      tab.type("Bridge", "95")
      use_every_tool(tab)
    }
  }
}

// The new attempt has the old one's misses, and a second Ochre has its colors too.
test "wherever a tab slept, a new attempt at any stage looks as it does after a reload" {
  set_time_limit(120s)
  (next, left_at, found_at) =
    (each("Light and dark", "Ochre", "Plum"), each(Stage.all), each(Stage.all))
  is_study = next != "Light and dark"
  title = if is_study { "Studio" } else { next }
  tab = open_with_reference(50)
  if is_study { begin_measurement(tab, "Ochre") } else { open_screen(tab, title) }
  play(tab, left_at, is_study)
  sleep_through(tab, other => {
    start_over(other)
    if is_study { begin_measurement(other, next) } else { open_screen(other, title) }
    play(other, found_at, is_study)
  })

  // A plate that was being matched has to say that its reference has been replaced.
  notice = " This plate has been given a new reference since you opened it."
  is_replaced = not is_study and level_of(tab, :light_and_dark, ".left-patch") != 50
  is_told = is_replaced and [left_at, found_at].all(it => it is :untouched | :midway)
  expect tab.screen().contains(notice) == is_told
  usual = " The surroundings have changed sides. The reference hasn't changed at all."
  woken = words_and_paints(tab)
    .map(it => it.replace(notice, if found_at == :midway { usual } else { "" }))
  tab.reload()
  open_screen(tab, title)
  expect woken == words_and_paints(tab)
}

test "a new deal that has the old one's slider and reference starts the slider over" {
  tab = open_with_reference(50)
  open_screen(tab, "Stripes")
  tab.click("lighter")
  replace_in_saved(tab, "notebook", `"start":5}]}`, `"start":6}]}`)
  expect tab.value("Your patch") == "5" and tab.is_disabled("They look the same")
}

// That happens if this tab couldn't save its bridge, and another tab then saves.
test "a finding whose bridge is unlaid again is sealed, and its tools are off when it's next laid" {
  tab = open_tab("/")
  submit_misses(tab, :light_and_dark, [12, -8, 10, -14, 11, 20])
  (unseen, sealed) = (tab.stored(:local, "notebook"), words_and_paints(tab))
  tab.press("end")
  laid = words_and_paints(tab)
  use_every_tool(tab)
  tab.store(:local, "notebook", unseen)
  expect words_and_paints(tab) == sealed
  tab.press_in("Bridge", "left")
  expect words_and_paints(tab) == sealed
  tab.press("end")
  expect words_and_paints(tab) == laid
}
