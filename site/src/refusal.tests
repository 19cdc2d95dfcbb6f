import test_tabs { BrowserTab, css, open_tab }
import ./reader {
  begin_measurement, fill, kept_titles, open_screen, replace_in_saved, set_colors,
  submit_to_measurement,
}
import ./samples { ochres_company }
import ./scene { hex }

fn in_ochres_company(paint: Str, axis: Axis) -> Text? {
  Refusal.of(ochres_company, hex(paint), axis).map(it => it.sentence())
}

expect in_ochres_company("#b98a3e", :blue_to_yellow) == "This paint can't go 20 steps yellower."
expect in_ochres_company("#303030", :lightness) == "This paint can't go 20 steps darker."
expect in_ochres_company("#c7c7c7", :lightness) == "This paint can't go 20 steps lighter."
expect in_ochres_company("#ee5a52", :green_to_red) == "This paint can't go 20 steps redder."
expect in_ochres_company("#ffffff", :green_to_red) == "This paint can't go 20 steps greener."
expect in_ochres_company("#ffffff", :blue_to_yellow) == "This paint can't go 20 steps bluer."

expect in_ochres_company("#313131", :lightness) is none
  and in_ochres_company("#c6c6c6", :lightness) is none

const near_first = "This paint is too close to Company 1 to measure."
const near_second = "This paint is too close to Company 2 to measure."
const alike = "The two companies are too alike to measure."

fn open_studio() -> BrowserTab {
  tab = open_tab("/")
  open_screen(tab, "Studio")
  tab
}

fn alerts(tab: BrowserTab) -> List<Text> { tab.texts(css("main .alert")) }

// Presses "Measure this study", and gives the refusal, or "starts".
fn try_to_measure(tab: BrowserTab) -> Text {
  tab.click("Measure this study")
  if tab.is_visible("Match 1 of 6.") { return "starts" }
  expect tab.is_visible("Make one color look like two.") and tab.stored(:local, "portfolio") is none
  alerts(tab).join(" ")
}

test "a paint without room is refused, until the paint or the scale changes" with test_tabs {
  tab = open_studio()
  for (paint, axis, way) in [
    ("#b98a3e", Axis.blue_to_yellow, "yellower"),
    ("#303030", Axis.lightness, "darker"),
    ("#ffffff", Axis.green_to_red, "greener"),
  ] {
    tab.type("Both patches", paint)
    tab.type("Scale", axis.title)
    expect try_to_measure(tab) == "This paint can't go 20 steps {way}."
  }

  if each(true, false) {
    tab.type("Scale", "Lightness")
  } else {
    tab.type("Both patches", "#fefefe")
  }

  expect alerts(tab).is_empty()
}

test "Dusk is refused on grounds and in stripes, and starts in shadow" with test_tabs {
  tab = open_studio()
  for button in ["Dusk", each("On grounds", "In stripes")] { tab.click(button) }
  expect try_to_measure(tab) == near_first
  tab.click("In shadow")
  expect alerts(tab).is_empty() and try_to_measure(tab) == "starts"
}

test "a paint is refused by the first color along a patch's edge that it's close to"
    with test_tabs {
  (layout, paint, first, second, expected) = each(
    ("On grounds", "#777777", "#000000", "#7e7e7e", near_second),
    ("On grounds", "#777777", "#000000", "#7f7f7f", "starts"),
    ("In shadow", "#606060", "#c0c0c0", "#ffffff", near_first),
    ("On grounds", "#606060", "#c0c0c0", "#ffffff", "starts"),
    ("In shadow", "#777777", "#777777", "#777777", near_second),
    ("On grounds", "#777777", "#777777", "#777777", near_first),
    ("On grounds", "#101010", "#101010", "#101010", "This paint can't go 20 steps darker."),
  )
  tab = open_studio()
  tab.click(layout)
  set_colors(tab, paint, first, second)
  if each(false, true) { tab.click("Swap sides") }
  expect try_to_measure(tab) == expected
}

test "companies that are close to each other are refused, except in shadow" with test_tabs {
  layout = each("On grounds", "In stripes", "In shadow")
  (first, second, are_close) = each(
    ("#000000", "#000000", true),
    ("#202020", "#202020", true),
    ("#202020", "#262626", true),
    ("#202020", "#272727", false),
  )
  tab = open_studio()
  tab.click(layout)
  set_colors(tab, "#777777", first, second)
  expect try_to_measure(tab) == if are_close and layout != "In shadow" { alike } else { "starts" }
}

test "a refusal goes when she changes what it was about, and otherwise stays" with test_tabs {
  (control, setting, stays) = each(
    ("Both patches", "#787878", false),
    ("Company 1", "#787878", false),
    ("In stripes", "", false),
    ("Company 2", "#ff0000", true),
    ("Scale", "Green to red", true),
    ("Swap sides", "", true),
  )
  tab = open_studio()
  set_colors(tab, "#777777", "#777777", "#000000")
  expect try_to_measure(tab) == near_first
  if setting.is_empty() { tab.click(control) } else { tab.type(control, setting) }
  expect alerts(tab).size == if stays { 1 } else { 0 }
  expect try_to_measure(tab) == near_first
}

test "alike companies are refused until one of them or the layout changes" with test_tabs {
  tab = open_studio()
  set_colors(tab, "#777777", "#000000", "#000000")
  expect try_to_measure(tab) == alike
  tab.type("Both patches", "#808080")
  expect alerts(tab) == [alike]
  control = each("Company 1", "Company 2", "In shadow")
  if control == "In shadow" { tab.click(control) } else { tab.type(control, "#010101") }
  expect alerts(tab).is_empty()
}

test "a study that was begun before it would be refused goes on, and is kept" with test_tabs {
  tab = open_tab("/")
  begin_measurement(tab, "Dusk")
  replace_in_saved(tab, "portfolio", `"floor"`, `"stripes"`)
  tab.reload()
  open_screen(tab, "Studio")
  submit_to_measurement(tab, [9, -7, 8, -8, 7, -9])
  tab.type("Bridge", "100")
  tab.reload()
  expect kept_titles(tab) == ["Study 1"] and fill(tab, "#study-1 .odd-stripes") == "#7a665cff"
}

test "in shadow, Company 2 may equal Company 1 as the shadow darkens it" with test_tabs {
  tab = open_studio()
  tab.click("In shadow")
  set_colors(tab, "#999999", "#c0c0c0", "#606060")
  expect try_to_measure(tab) == "starts"
}

// #686868 is 3.28 units from #606060, though only 2.86 from #616161.
test "the shadow's halving rounds down, and a refusal returns with its choices" with test_tabs {
  tab = open_studio()
  tab.click("In shadow")
  set_colors(tab, "#676767", "#c1c1c1", "#ffffff")
  expect try_to_measure(tab) == near_first
  tab.type("Both patches", "#686868")
  expect alerts(tab).is_empty()
  tab.type("Both patches", "#676767")
  expect alerts(tab) == [near_first]
  tab.type("Both patches", "#686868")
  expect try_to_measure(tab) == "starts"
}
