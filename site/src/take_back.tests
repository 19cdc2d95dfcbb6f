import test_tabs { BrowserTab, css, open_tab }
import ./reader {
  begin_measurement, csv_rows, fill, keep_measurement, kept_titles, measure, open_screen,
  submit_misses, submit_to_measurement,
}
import ./samples { earlier_notebook }
import ./screenshots { grown }

with test_tabs

// The words, the slider and the picture of the match that's being asked.
fn question_in(tab: BrowserTab) -> List<Text> {
  paints = [".left-patch", ".right-patch"].map(it => fill(tab, it))
  company = ["left-ground", "odd-stripes", "floor"]
    .filter(it => tab.count(css(".{it}")) > 0)
    .map(
      it => tab.attribute(css(".{it}"), if it == "floor" { "transform" } else { "fill" }) else ""
    )
  paints + company + [tab.screen(), tab.attribute("Your patch", "max") else ""]
}

test "a slip is asked again as it first was, and counts nowhere" {
  tab = open_tab("/")
  submit_misses(tab, :light_and_dark, [12, -8])
  third = question_in(tab)
  submit_misses(tab, :light_and_dark, [-20])
  tab.click("lighter")
  tab.click("Take back")
  expect tab.is_visible("Match 3 of 6.") and fill(tab, ".left-ground") == "#101010ff"
  expect tab.is_focused("Your patch") and tab.is_disabled("They look the same")
  tab.press("enter")
  expect question_in(tab) == third

  measure(tab, :light_and_dark, [10, -14, 11, -11])
  expect tab.texts(css("h2, .chart b"))
    == ["The grounds moved you 11.0 steps.", "11.0", "2.2", "0.0"]
  open_screen(tab, "Your results")
  misses: List<Text> = [
    "12 steps lighter", "8 steps darker", "10 steps lighter", "14 steps darker", "11 steps lighter",
    "11 steps darker",
  ]
  expect csv_rows(tab).map(row => Text(row.cut_last(',').1 else "")) == misses
  expect tab.texts(css("tbody td:last-child")) == misses
}

test "each press goes back one match, as far as the first, and spares another plate" {
  tab = open_tab("/")
  submit_misses(tab, :stripes, [5, -5])
  open_screen(tab, "Shadow")
  asked = [9, -9, 9].map(miss => {
    question = question_in(tab)
    submit_misses(tab, :shadow, [miss])
    question
  })

  for (number, shadow_side) in [(3, "left"), (2, "right"), (1, "left")] {
    tab.click("Take back")
    expect tab.is_visible("Match {number} of 6.") and question_in(tab) == asked[number - 1]
    expect tab.attribute(css(".picture"), "aria-label")
      == "Two tiles of a checkered floor, the {shadow_side} one in shadow"
  }

  expect not tab.is_visible("Take back") and tab.is_focused("Your patch")
  open_screen(tab, "Your results")
  expect tab.texts(css("#result-shadow p")) == ["0 of 6 matches made"]
  expect tab.texts(css("#result-stripes p")) == ["2 of 6 matches made"]
}

test "a study's slip at the slider's end leaves no caveat, and doesn't sway the advice" {
  tab = open_tab("/")
  begin_measurement(tab, "Plum", :green_to_red)
  expect not tab.is_visible("Take back")
  submit_to_measurement(tab, [-7, 6], :green_to_red)
  third = question_in(tab)
  tab.type("Your patch", "0")
  tab.click("They look the same")
  tab.click("Take back")
  expect question_in(tab) == third and tab.is_focused("Your patch")
  submit_to_measurement(tab, [-7, 6, -7, 6], :green_to_red)
  tab.type("Bridge", "100")
  for title in ["Studio", "Your results"] {
    open_screen(tab, title)
    expect tab.texts(css(".advice")) == ["To look like #94689c on #3a1a5c, use #896d9c on #d9c3cf."]
    expect not tab.has_text(css("main"), "The slider was at its end")
  }
}

test "a match that was saved before there was a button is taken back in every tab, for good" {
  saved = earlier_notebook.replace(
    `{"lowest":16,"start":9}],"submitted":[]`,
    `{"lowest":16,"start":9}],"submitted":[30,28,45,33]`,
  )
  (one, other) = (open_tab("/"), open_tab("/"))
  one.store(:local, "notebook", saved)
  for tab in [one, other] {
    tab.reload()
    open_screen(tab, "Warm and cool")
    expect tab.is_visible("Match 5 of 6.")
  }

  reference = fill(one, ".left-patch")
  other.click("yellower")
  one.click("Take back")
  for is_reloaded in [false, true] {
    for tab in [one, other] {
      if is_reloaded {
        tab.reload()
        open_screen(tab, "Warm and cool")
      }

      expect tab.is_visible("Match 4 of 6.") and fill(tab, ".left-patch") == reference
      expect tab.value("Your patch") == "69" and tab.is_disabled("They look the same")
    }
  }
}

test "on a phone the button keeps clear of the others, and moves nothing" {
  tab = open_tab("/")
  tab.resize(390, 800)
  is_study = each(false, true)
  if is_study { begin_measurement(tab, "Ochre") } else { open_screen(tab, "Stripes") }
  parts = [".picture", "#your-patch", ".bench .primary"]
  at_first = parts.map(it => tab.bounding_box(css(it)))
  for button in ["lighter", "They look the same"] { tab.click(button) }
  expect parts.map(it => tab.bounding_box(css(it))) == at_first
  expect not tab.overflows_horizontally(css("html, main"))

  // It's as tall as a thumb is wide, and at least that far from the others.
  box = tab.bounding_box("Take back")
  expect box.height >= 44.0
  margin = grown(box, 44.0, 44.0)
  expect not margin.overlaps(tab.bounding_box("They look the same"))
  if is_study { expect not margin.overlaps(tab.bounding_box("Abandon")) }

  tab.tap("Take back")
  expect tab.is_visible("Match 1 of 6.")
}

test "a study's last match is taken back, and uses up no number" {
  tab = open_tab("/")
  begin_measurement(tab, "Ochre")
  submit_to_measurement(tab, [9, -7, 8, -8, 7])
  sixth = question_in(tab)
  submit_to_measurement(tab, [14])
  tab.click("Take back")
  expect tab.is_visible("Match 6 of 6.")
    and question_in(tab) == sixth
    and tab.is_focused("Your patch")
  expect fill(tab, ".left-patch") == "#b98a3eff" and fill(tab, ".left-ground") == "#f7a41dff"
  submit_to_measurement(tab, [-9])
  tab.type("Bridge", "100")
  expect tab.texts(css("h2, .advice")) == [
    "Your colors moved you 8.0 steps.",
    "To look like #b98a3e on #2f7fa6, use #d09f52 on #f7a41d.",
  ]
  expect kept_titles(tab) == ["Study 1"]
}

test "the first look's only match is taken back" {
  tab = open_tab("/")
  first = question_in(tab)
  submit_misses(tab, :first_look, [-15])
  tab.click("Take back")
  expect tab.is_focused("Your patch") and not tab.is_visible("Take back")
  tab.reload()
  expect question_in(tab) == first
  measure(tab, :first_look, [8])
  expect tab.is_visible("Yours is 8 steps lighter.")
  open_screen(tab, "Your results")
  expect csv_rows(tab).size == 1 and tab.count(css("tbody tr")) == 1
}

test "two tabs take turns at a study's matches, and spare a kept study and a plate" {
  (one, other) = (open_tab("/"), open_tab("/"))
  submit_misses(one, :stripes, [5])
  keep_measurement(one, "Moss", [9, -7, 8, -8, 7, -9])
  open_screen(other, "Your results")
  results = other.screen()
  begin_measurement(one, "Ochre")
  submit_to_measurement(one, [9, -7, 8, -8, 7, 14])
  open_screen(other, "Studio")
  for (tab, number) in [(other, 6), (one, 5), (other, 4)] {
    tab.click("Take back")
    expect one.is_visible("Match {number} of 6.")
      and question_in(one)[..3] == question_in(other)[..3]
  }

  other.reload()
  open_screen(other, "Studio")
  expect other.is_visible("Match 4 of 6.")
  open_screen(other, "Your results")
  expect other.screen() == results
}

// Makes every match of "Stripes", or of a study in the "Studio".
fn make_six(tab: BrowserTab, title: Str) {
  if title == "Studio" { begin_measurement(tab, "Coral") } else { open_screen(tab, title) }
  for _ in 0..6 {
    for button in ["lighter", "They look the same"] { tab.click(button) }
  }
}

test "once a bridge has been drawn out, however far, no tab can take a match back" {
  set_time_limit(120s)
  (title, reach) = (each("Stripes", "Studio"), each("6", "79", "100"))
  (one, other) = (open_tab("/"), open_tab("/"))
  make_six(one, title)
  other.reload()
  open_screen(other, title)
  expect one.is_visible("Take back") and other.is_visible("Take back")
  one.type("Bridge", reach)
  expect one.count(css(".bridge")) == 1
  one.type("Bridge", "0")
  expect not one.is_visible("Take back") and not other.is_visible("Take back")
  one.reload()
  open_screen(one, title)
  expect not one.is_visible("Take back")
  one.type("Bridge", "100")
  expect one.count(css(".chart")) == 1
}

test "a stray key on the knob draws no bridge, and the last match can still be taken back" {
  tab = open_tab("/")
  make_six(tab, each("Stripes", "Studio"))
  for _ in 0..5 { tab.press("right") }
  expect tab.value("Bridge") == "5" and tab.count(css(".bridge")) == 0
  for number in [6, 5] {
    tab.click("Take back")
    expect tab.is_visible("Match {number} of 6.")
  }
}

test "a tab that had the bridge out doesn't draw it over matches that can be taken back" {
  tab = open_tab("/")
  make_six(tab, "Stripes")
  unseen = tab.stored(:local, "notebook")
  tab.type("Bridge", "70")
  tab.store(:local, "notebook", unseen)
  expect tab.is_visible("Take back") and tab.count(css(".bridge")) == 0
}

test "six matches that were saved with no word of their bridge stand, and can be bridged" {
  tab = open_tab("/")
  tab.store(:local, "notebook", earlier_notebook.replace(`"is_bridged":true`, `"is_bridged":false`))
  tab.reload()
  open_screen(tab, "Shadow")
  expect not tab.is_visible("Take back")
  tab.type("Bridge", "100")
  expect tab.is_visible("The shadow moved you 13.0 steps.")
}

// The page saved this before there was a "Take back".
const earlier_portfolio = [
  `{"open":{"scene":{"layout":"grounds","first":"#2f7fa6ff","second":"#f7a41dff"},`,
  `"paint":"#b98a3eff","axis":"lightness","sliders":[{"below":30,"above":30,"start":5},`,
  `{"below":25,"above":35,"start":7},{"below":28,"above":31,"start":55},`,
  `{"below":33,"above":24,"start":50},{"below":24,"above":36,"start":3},`,
  `{"below":29,"above":27,"start":9}],"submitted":[39,18,0],"is_bridged":false},`,
  `"kept":[],"next_number":3}`,
].join("")

test "a measurement that was saved before there was a button can have its slip taken back" {
  tab = open_tab("/")
  tab.store(:local, "portfolio", earlier_portfolio)
  tab.reload()
  open_screen(tab, "Studio")
  tab.click("Take back")
  expect tab.is_visible("Match 3 of 6.") and tab.value("Your patch") == "55"
  submit_to_measurement(tab, [8, -8, 7, -9])
  tab.type("Bridge", "100")
  expect tab.is_visible("Your colors moved you 8.0 steps.") and kept_titles(tab) == ["Study 3"]
}

test "two quick presses take back two matches" {
  tab = open_tab("/")
  submit_misses(tab, :stripes, [5, -5, 5])
  tab.double_click("Take back")
  expect tab.is_visible("Match 2 of 6.")
}

test "a double click on the last match doesn't take it back, though the button lands under it" {
  tab = open_tab("/")
  tab.resize(390, 600)
  submit_misses(tab, :stripes, [5, -5, 5, -5, 5])
  tab.click("lighter")
  submit = "They look the same"
  tab.scroll_by(css(".progress"), 0.0, tab.bounding_box(submit).y - 490.0)
  tab.point_at(submit, 40.0, 22.0)
  pressed = tab.bounding_box(submit)
  tab.double_click(submit)
  expect tab.is_visible("Bridge") and tab.bounding_box("Take back").y.is_near(pressed.y, 20.0)
}
