import test_tabs { BrowserTab, css, open_tab }
import ./pixels { grown }
import ./reader { begin_study, fill, measure, open_screen, submit_misses, submit_to_study }
import ./studies { csv_rows, earlier_notebook }

with test_tabs

// The words, the slider and the picture of the match that's being asked.
fn on_show(tab: BrowserTab) -> List<Text> {
  paints = [".left-patch", ".right-patch"].map(it => fill(tab, it))
  company = ["left-ground", "odd-stripes", "floor"]
    .filter(it => tab.count(css(".{it}")) > 0)
    .map(
      it => tab.attribute(css(".{it}"), if it == "floor" { "transform" } else { "fill" }) else ""
    )
  paints + company + [tab.screen(), tab.attribute("Your patch", "max") else ""]
}

test "a slip is asked again as it first was, and counts nowhere" {
  tab = open_tab("/")
  submit_misses(tab, :light_and_dark, [12, -8])
  third = on_show(tab)
  submit_misses(tab, :light_and_dark, [-20])
  tab.click("lighter")
  tab.click("Take back")
  expect tab.is_visible("Match 3 of 6.") and fill(tab, ".left-ground") == "#101010ff"
  expect tab.is_focused("Your patch") and tab.is_disabled("They look the same")
  tab.press("enter")
  expect on_show(tab) == third

  measure(tab, :light_and_dark, [10, -14, 11, -11])
  expect tab.texts(css("h2, .chart b"))
    == ["The grounds moved you 11.0 steps.", "11.0", "2.2", "0.0"]
  open_screen(tab, "Your results")
  misses: List<Text> = [
    "12 steps lighter", "8 steps darker", "10 steps lighter", "14 steps darker", "11 steps lighter",
    "11 steps darker",
  ]
  expect csv_rows(tab).map(row => Text(row.cut_last(',').1 else "")) == misses
  expect tab.texts(css("tbody td:last-child")) == misses
}

test "each press goes back one match, as far as the first, and spares another plate" {
  tab = open_tab("/")
  submit_misses(tab, :stripes, [5, -5])
  open_screen(tab, "Shadow")
  asked = [9, -9, 9].map(miss => {
    question = on_show(tab)
    submit_misses(tab, :shadow, [miss])
    question
  })

  for (number, shadow_side) in [(3, "left"), (2, "right"), (1, "left")] {
    tab.click("Take back")
    expect tab.is_visible("Match {number} of 6.") and on_show(tab) == asked[number - 1]
    expect tab.attribute(css(".picture"), "aria-label")
      == "Two tiles of a checkered floor, the {shadow_side} one in shadow"
  }

  expect not tab.is_visible("Take back") and tab.is_focused("Your patch")
  open_screen(tab, "Your results")
  expect tab.texts(css("#result-shadow p")) == ["0 of 6 matches made"]
  expect tab.texts(css("#result-stripes p")) == ["2 of 6 matches made"]
}

test "a study's slip at the slider's end leaves no caveat, and doesn't sway the advice" {
  tab = open_tab("/")
  begin_study(tab, "Plum", :green_to_red)
  expect not tab.is_visible("Take back")
  submit_to_study(tab, [-7, 6], :green_to_red)
  third = on_show(tab)
  tab.type("Your patch", "0")
  tab.click("They look the same")
  tab.click("Take back")
  expect on_show(tab) == third and tab.is_focused("Your patch")
  submit_to_study(tab, [-7, 6, -7, 6], :green_to_red)
  tab.type("Bridge", "100")
  for title in ["Studio", "Your results"] {
    open_screen(tab, title)
    expect tab.texts(css(".advice")) == ["To look like #94689c on #3a1a5c, use #896d9c on #d9c3cf."]
    expect not tab.has_text(css("main"), "The slider was at its end")
  }
}

test "a match that was saved before there was a button is taken back in every tab, for good" {
  saved = earlier_notebook.replace(
    `{"lowest":16,"start":9}],"submitted":[]`,
    `{"lowest":16,"start":9}],"submitted":[30,28,45,33]`,
  )
  (one, other) = (open_tab("/"), open_tab("/"))
  one.store(:local, "notebook", saved)
  for tab in [one, other] {
    tab.reload()
    open_screen(tab, "Warm and cool")
    expect tab.is_visible("Match 5 of 6.")
  }

  reference = fill(one, ".left-patch")
  other.click("yellower")
  one.click("Take back")
  for is_reloaded in [false, true] {
    for tab in [one, other] {
      if is_reloaded {
        tab.reload()
        open_screen(tab, "Warm and cool")
      }

      expect tab.is_visible("Match 4 of 6.") and fill(tab, ".left-patch") == reference
      expect tab.value("Your patch") == "69" and tab.is_disabled("They look the same")
    }
  }
}

test "on a phone the button keeps clear of the others, and moves nothing" {
  tab = open_tab("/")
  tab.resize(390, 800)
  is_study = each(false, true)
  if is_study { begin_study(tab, "Ochre") } else { open_screen(tab, "Stripes") }
  parts = [".picture", "#your-patch", ".bench .primary"]
  at_first = parts.map(it => tab.bounding_box(css(it)))
  for button in ["lighter", "They look the same"] { tab.click(button) }
  expect parts.map(it => tab.bounding_box(css(it))) == at_first
  expect not tab.overflows_horizontally(css("html, main"))

  // It's as tall as a thumb is wide, and at least that far from the others.
  box = tab.bounding_box("Take back")
  expect box.height >= 44.0
  margin = grown(box, 44.0, 44.0)
  expect not margin.overlaps(tab.bounding_box("They look the same"))
  if is_study { expect not margin.overlaps(tab.bounding_box("Abandon")) }

  tab.tap("Take back")
  expect tab.is_visible("Match 1 of 6.")
}
