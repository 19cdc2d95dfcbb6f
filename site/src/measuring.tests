import test_tabs { BrowserTab, css, open_tab }
import ./reader {
  begin_measurement, fill, gap_from_paint, measure_study, open_screen, submit_to_measurement,
}

with test_tabs

const easel = "Make one color look like two."

// The headline, the bias, the scatter, the lean and the advice.
fn finding_in(tab: BrowserTab) -> List<Text> { tab.texts(css("h2, .chart b, .advice")) }

test "Ochre gets the same advice when the studio is swapped and the reader leans" {
  tab = open_tab("/")
  open_screen(tab, "Studio")
  for (misses, lean) in [
    ([9, -7, 8, -8, 7, -9], "0.0"),
    ([14, -2, 13, -3, 12, -4], "5.0 lighter"),
  ] {
    on_the_easel = fill(tab, ".stage .left-ground")
    tab.click("Measure this study")
    for index, miss in misses {
      expect fill(tab, ".left-patch") == "#b98a3eff"
      expect fill(tab, ".left-ground") == if index is 0 | 2 | 4 { "#2f7fa6ff" } else { "#f7a41dff" }
      submit_to_measurement(tab, [miss])
      expect tab.count(css(".rgb, .chart, .advice, .ideas")) == 0 and tab.is_visible("Abandon")
    }

    tab.type("Bridge", "100")
    sentence = "To look like #b98a3e on #2f7fa6, use #d09f52 on #f7a41d."
    expect finding_in(tab) == ["Your colors moved you 8.0 steps.", "8.0", "1.0", lean, sentence]
    expect ["left-patch", "left-ground", "right-patch", "right-ground"].map(
      it => fill(tab, ".rest .{it}")
    ) == ["#b98a3eff", "#2f7fa6ff", "#d09f52ff", "#f7a41dff"]
    expect tab.texts(css(".onward button")) == ["Back to the studio"]
    tab.click("Back to the studio")
    expect fill(tab, ".stage .left-ground") == on_the_easel
    tab.click("Swap sides")
  }
}

test "Plum's half step rounds away from zero, and nothing calls it unusual" {
  tab = open_tab("/")
  measure_study(tab, "Plum", [-7, 6, -7, 6, -7, 6], :green_to_red)
  sentence = "To look like #94689c on #3a1a5c, use #896d9c on #d9c3cf."
  expect finding_in(tab)
    == ["Your colors moved you 6.5 steps.", "6.5", "0.0", "0.5 greener", sentence]
  expect tab.texts(css(".ticks span")) == ["10 steps greener", "true", "10 steps redder"]
  expect tab.texts(css(".dot-key")) == ["Match", "Swapped, turned round"]
  expect not tab.screen().contains("usual")
}

test "Dusk gets a color to use only when the bias exceeds the scatter" {
  tab = open_tab("/")
  measure_study(tab, "Dusk", [5, -5, 5, -5, 5, -5], :blue_to_yellow)
  expect tab.is_visible("To look like #7a665c in the shadow, use #7c6654 in the light.")
  tab.click("Back to the studio")
  measure_study(tab, "Dusk", [4, -4, 2, -2, 0, 0], :blue_to_yellow)
  sentence = "These matches give no reason to change your paint."
  expect finding_in(tab) == ["No effect to claim here.", "2.0", "2.0", "0.0", sentence]
  expect tab.has_text(css(".rest"), "shaky matching") and tab.count(css(".rest .picture")) == 0
}

test "Coral gives up chroma to go lighter" {
  tab = open_tab("/")
  measure_study(tab, "Coral", [12, -12, 12, -12, 12, -12])
  expect tab.texts(css(".advice"))
    == ["To look like #ee5a52 between #ffd92e stripes, use #ff8b7e between #3730c9 stripes."]
}

test "a dark gray's sliders reach far enough, and its bias can pass the scale's end" {
  tab = open_tab("/")
  open_screen(tab, "Studio")
  tab.type("Both patches", "#313131")
  tab.click("Measure this study")
  for index in 0..6 {
    last = tab.attribute("Your patch", "max") else panic("a slider has an end")
    tab.type("Your patch", last)
    tab.click("lighter")
    expect tab.value("Your patch") == last and gap_from_paint(tab) >= 22
    tab.type("Your patch", "0")
    expect gap_from_paint(tab) <= -15
    if index is 1 | 3 | 5 { tab.type("Your patch", last) }
    tab.click("They look the same")
  }

  tab.type("Bridge", "100")
  expect tab.texts(css(".advice")) == ["No color on this screen goes far enough."]
  expect tab.has_text(css(".caveat"), "for 6 matches") and tab.count(css(".rest .picture")) == 0
}

test "a measurement holds the studio in every tab, until it's abandoned" {
  tab = open_tab("/")
  begin_measurement(tab, "Ochre")
  submit_to_measurement(tab, [9, -7, 8])
  open_screen(tab, "Your results")
  expect tab.count(css(".picture, .chart, .advice, table")) == 0
  tab.reload()
  other = open_tab("/")
  for either in [tab, other] {
    open_screen(either, "Studio")
    expect either.is_visible("Match 4 of 6.") and not either.is_visible(easel)
    expect either.count(css(".picture")) == 1 and either.count(css(".rgb")) == 0
  }

  for button in ["Abandon", "Cancel"] { tab.click(button) }
  expect tab.is_visible("Match 4 of 6.")
  if each(false, true) { submit_to_measurement(other, [-8, 7, -9]) }
  for button in ["Abandon", "Discard it"] { tab.click(button) }
  for either in [tab, other] {
    expect either.is_visible(easel) and either.value("Both patches") == "#b98a3e"
  }
}

test "a measurement keeps its colors when another tab replaces the study" {
  (one, other) = (open_tab("/"), open_tab("/"))
  open_screen(other, "Studio")
  other.type("Both patches", "#808182")
  other.click("Coral")
  open_screen(one, "Studio")
  one.click("Measure this study")
  other.click("Replace my colors")
  submit_to_measurement(one, [9, -7, 8])
  submit_to_measurement(other, [-8, 7, -9])
  one.type("Bridge", "100")
  expect other.is_visible("To look like #808182 on #2f7fa6, use #959697 on #f7a41d.")
  one.click("Back to the studio")
  expect one.value("Both patches") == "#ee5a52"
}

test "a late yes to abandoning spares a measurement that another tab has bridged" {
  (one, other) = (open_tab("/"), open_tab("/"))
  begin_measurement(one, "Ochre")
  submit_to_measurement(one, [9, -7, 8, -8, 7, -9])
  one.click("Abandon")
  open_screen(other, "Studio")
  other.type("Bridge", "100")
  one.click("Discard it")
  expect one.is_visible("Your colors moved you 8.0 steps.")
}

test "each measurement of a study has the answer in new places" {
  tab = open_tab("/")
  rounds = List.filled_by(3, _ => {
    begin_measurement(tab, "Ochre")
    places = List.filled_by(6, _ => {
      tab.type("Your patch", "0")
      place = -gap_from_paint(tab)
      tab.click("They look the same")
      place
    })

    for button in ["Abandon", "Discard it"] { tab.click(button) }
    places
  })

  expect Set.of(rounds).size == 3 and rounds.all(places => Set.of(places).size > 1)
}
