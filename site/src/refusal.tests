// Studies that can't be measured, and what the studio says of them.
import test_tabs { BrowserTab, css, open_tab }
import ./reader { open_screen, set_colors }

with test_tabs

const near_first = "This paint is too close to Company 1 to measure."
const near_second = "This paint is too close to Company 2 to measure."

fn open_studio() -> BrowserTab {
  tab = open_tab("/")
  open_screen(tab, "Studio")
  tab
}

fn alerts(tab: BrowserTab) -> List<Text> { tab.texts(css("main .alert")) }

// Presses "Measure this study", and gives the refusal, or "starts".
fn outcome(tab: BrowserTab) -> Text {
  tab.click("Measure this study")
  if tab.is_visible("Match 1 of 6.") { return "starts" }
  expect tab.is_visible("Make one color look like two.") and tab.stored(:local, "portfolio") is none
  alerts(tab).join(" ")
}

test "Dusk is refused on grounds and in stripes, and starts in shadow" {
  tab = open_studio()
  for button in ["Dusk", each("On grounds", "In stripes")] { tab.click(button) }
  expect outcome(tab) == near_first
  tab.click("In shadow")
  expect alerts(tab).is_empty() and outcome(tab) == "starts"
}

test "a paint is refused by the first color along a patch's edge that it's close to" {
  (layout, paint, first, second, expected) = each(
    ("On grounds", "#777777", "#000000", "#7e7e7e", near_second),
    ("On grounds", "#777777", "#000000", "#7f7f7f", "starts"),
    ("In shadow", "#606060", "#c0c0c0", "#ffffff", near_first),
    ("On grounds", "#606060", "#c0c0c0", "#ffffff", "starts"),
    ("In shadow", "#777777", "#777777", "#777777", near_second),
    ("On grounds", "#777777", "#777777", "#777777", near_first),
    ("On grounds", "#101010", "#101010", "#101010", "This paint can't go 20 steps darker."),
  )
  tab = open_studio()
  tab.click(layout)
  set_colors(tab, paint, first, second)
  if each(false, true) { tab.click("Swap sides") }
  expect outcome(tab) == expected
}
