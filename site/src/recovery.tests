import test_tabs { BrowserTab, css, open_tab }
import ./plate { Plate }
import ./reader {
  begin_measurement, fill, keep_measurement, kept_titles, measure, open_screen, replace_in_saved,
  saved_text, start_over, submit_misses, submit_to_measurement,
}
import ./samples { earlier_notebook, eight_lighter }
import ./screen { screens }

with test_tabs

const unread = "Your saved results couldn't be read."

test "saved text that has a bridge before its matches is refused" {
  tab = open_tab("/")
  submit_misses(tab, :stripes, [5])
  replace_in_saved(tab, "notebook", `"is_bridged":false`, `"is_bridged":true`)
  tab.reload()
  open_screen(tab, "Stripes")
  expect tab.is_visible("Match 1 of 6.")
}

test "opening the page doesn't replace saved text that it can't read" {
  tab = open_tab("/")
  tab.store(:local, "notebook", "from another version")
  tab.reload()
  expect tab.is_visible("Your patch") and tab.stored(:local, "notebook") == "from another version"
}

test "a reader is told that her results can't be read, until her next match" {
  tab = open_tab("/")
  expect not tab.is_visible(unread)
  measure(tab, :first_look, [8])
  tab.store(:local, "notebook", "garbled")
  tab.reload()
  expect tab.is_visible("Can you make two colors match?") and tab.is_visible(unread)
  open_screen(tab, "Your results")
  expect tab.is_visible(unread)
  submit_misses(tab, :first_look, [3])
  expect not tab.is_visible(unread)
  tab.reload()
  expect not tab.is_visible(unread) and tab.stored(:local, "notebook.unread") == "garbled"
}

test "a notebook of four-match plates can't be read, though the study beside it opens" {
  runs = Plate.all.map(plate => {
    count = if plate == :first_look { 1 } else { 4 }
    trials = List.filled(count, Text(`{"lowest":10,"start":5}`)).join(",")
    submitted = List.filled(count, Text("45")).join(",")
    `{"plate":"`
      + plate.name
      + `","reference":50,"trials":[`
      + trials
      + `],"submitted":[`
      + submitted
      + `],"is_bridged":true}`
  })

  saved = `{"runs":[` + runs.join(",") + `]}`
  study = `{"layout":"stripes","paint":"#0a141eff","first":"#2f7fa6ff","second":"#f7a41dff"}`
  tab = open_tab("/")
  tab.store(:local, "notebook", saved)
  tab.store(:local, "study", study)
  tab.reload()
  for title in ["First look", "Your results", "Studio"] {
    open_screen(tab, title)
    expect tab.is_visible(unread)
  }

  expect tab.value("Both patches") == "#0a141e" and fill(tab, ".stage .odd-stripes") == "#2f7fa6ff"
  submit_misses(tab, :first_look, [3])
  tab.reload()
  expect not tab.is_visible(unread) and tab.stored(:local, "notebook.unread") == saved
}

// Some of these leave text that can still be read, such as a notebook with a space before it.
type Damage = cut(at: u8) | insert(at: u8, added: Text) | replace(Text)

fn damage_saved(tab: BrowserTab, key: Str, damage: Damage) -> Text {
  saved = saved_text(tab, key)
  damaged: Text = match damage {
    :cut(at) => saved.first_bytes(at)
    :insert(at, added) => "{saved.first_bytes(at)}{added}{saved[saved.first_bytes(at).size..]}"
    :replace(other) => other
  }

  tab.store(:local, key, damaged)
  tab.reload()
  damaged
}

test "whatever befalls a saved notebook, its results are there or every screen says why not" (
  damage: Damage,
  starts_over: Bool,
  can_save: Bool,
) {
  set_time_limit(120s)
  tab = open_tab("/")
  measure(tab, :first_look, [8])
  damaged = damage_saved(tab, "notebook", damage)
  is_lost = tab.count(css(".emblem svg")) == 0
  tab.reload()
  for screen in screens {
    open_screen(tab, screen.title())
    expect tab.is_visible(unread) == is_lost
  }

  tab.set_storage_full(not can_save)
  if starts_over { start_over(tab) } else { submit_misses(tab, :shadow, [4]) }

  expect not tab.is_visible(unread)
  tab.reload()
  expect tab.is_visible(unread) == (is_lost and not can_save)
  kept_under = if can_save { "notebook.unread" } else { "notebook" }
  if is_lost { expect tab.stored(:local, kept_under) == damaged }
}

test "a tab that still has the results doesn't say that they're lost" {
  tab = open_tab("/")
  measure(tab, :first_look, [8])
  tab.store(:local, "notebook", "garbled")
  expect tab.is_visible("Yours is 8 steps lighter.") and not tab.is_visible(unread)
}

test "a match ends the notice in every tab, or in its own if it can't be saved" {
  can_save = each(true, false)
  one = open_tab("/")
  one.store(:local, "notebook", "garbled")
  other = open_tab("/")
  expect one.is_visible(unread) and other.is_visible(unread)
  one.set_storage_full(not can_save)
  submit_misses(one, :shadow, [4])
  expect not one.is_visible(unread) and other.is_visible(unread) == not can_save
}

test "whatever befalls a saved study, it's there or the studio says why not" (damage: Damage) {
  set_time_limit(120s)
  tab = open_tab("/")
  open_screen(tab, "Studio")
  first_paint = tab.value("Both patches")
  tab.type("Both patches", "#0a141e")
  _ = damage_saved(tab, "study", damage)
  open_screen(tab, "Studio")
  notice = "Your saved study couldn't be read."
  expect tab.is_visible(notice) == (tab.value("Both patches") == first_paint)
  expect not tab.is_visible(unread)
  tab.click("Swap sides")
  expect not tab.is_visible(notice)
}

test "unreadable studies or plates get the notice until any match, and spare each other" {
  (key, way_on) = (each("portfolio", "notebook"), each("plate", "study", "start over"))
  tab = open_tab("/")
  measure(tab, :shadow, eight_lighter)
  keep_measurement(tab, "Ochre", eight_lighter)
  tab.store(:local, key, "garbled")
  tab.reload()
  for title in ["First look", "Studio", "Your results"] {
    open_screen(tab, title)
    expect tab.is_visible(unread)
  }

  spared = if key == "portfolio" { "Shadow" } else { "Study 1" }
  expect tab.texts(css("article:has(.chart) h3")) == [spared]
  match way_on {
    "plate" => submit_misses(tab, :stripes, [3])
    "study" => {
      begin_measurement(tab, "Ochre")
      submit_to_measurement(tab, [3])
    }
    else => start_over(tab)
  }

  expect not tab.is_visible(unread)
  tab.reload()
  expect not tab.is_visible(unread) and tab.stored(:local, "{key}.unread") == "garbled"
}

test "beginning a measurement ends the notice for the portfolio, but not for the notebook" {
  key = each("portfolio", "notebook")
  tab = open_tab("/")
  tab.store(:local, key, "garbled")
  tab.reload()
  open_screen(tab, "Studio")
  expect tab.is_visible(unread)
  tab.click("Measure this study")
  if key == "notebook" {
    expect tab.is_visible(unread) and tab.stored(:local, "notebook") == "garbled"
    submit_to_measurement(tab, [3])
  }

  expect not tab.is_visible(unread) and tab.stored(:local, "{key}.unread") == "garbled"
}

test "saved measurements that are out of shape are refused" {
  (right, wrong) = each(
    (`"is_bridged":false`, `"is_bridged":true`),
    (`"is_bridged":true`, `"is_bridged":false`),
    (`"next_number":2`, `"next_number":1`),
    (`"submitted":[]`, `"submitted":[76]`),
    (`"below":`, `"below":1`),
  )
  tab = open_tab("/")
  keep_measurement(tab, "Ochre", eight_lighter)
  tab.click("Measure this study")
  replace_in_saved(tab, "portfolio", right, wrong)
  tab.reload()
  expect tab.is_visible(unread)
}

test "a browser that can't save still measures a study, whatever it couldn't read" {
  tab = open_tab("/")
  tab.store(:local, each("portfolio", "notebook", "something else"), "garbled")
  tab.reload()
  tab.set_storage_full(true)
  keep_measurement(tab, "Moss", eight_lighter)
  expect kept_titles(tab) == ["Study 1"] and not tab.is_visible(unread)
}

test "results from before there were studies open as they were" {
  tab = open_tab("/")
  tab.store(:local, "notebook", earlier_notebook)
  tab.reload()
  open_screen(tab, "Shadow")
  expect tab.texts(css(".chart b")) == ["13.0", "2.0", "0.0"] and not tab.is_visible(unread)
  expect fill(tab, ".left-patch") == "#7f7f7fff"
  open_screen(tab, "Stripes")
  expect tab.is_visible("Match 3 of 6.") and fill(tab, ".left-patch") == "#287a65ff"
}
