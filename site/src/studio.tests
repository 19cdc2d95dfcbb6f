import test_tabs { css, open_tab }
import ./reader { fill, open_screen }

with test_tabs

test "both patches keep the chosen paint, whatever their company" {
  tab = open_tab("/")
  open_screen(tab, "Studio")
  tab.type("Both patches", "#0a141e")
  tab.type("Company 1", "#ff0000")
  tab.type("Company 2", "#00ff00")
  expect fill(tab, ".stage .left-ground") == "#ff0000ff"
  for button in ["Swap sides", "In stripes", "In shadow", "On grounds"] {
    tab.click(button)
    expect fill(tab, ".stage .left-patch") == "#0a141eff"
    expect fill(tab, ".stage .right-patch") == "#0a141eff"
  }

  expect fill(tab, ".stage .left-ground") == "#00ff00ff"
  expect tab.texts(css(".rgb")) == ["R 10 G 20 B 30", "R 10 G 20 B 30"]
}

test "an idea sets the picture and the pickers, and outlasts a visit to another screen" {
  tab = open_tab("/")
  open_screen(tab, "Studio")
  tab.click("Coral")
  open_screen(tab, "Your results")
  tab.click("Next: Studio")
  expect fill(tab, ".stage .odd-stripes") == "#ffd92eff"
  expect tab.value("Both patches") == "#ee5a52"
}

test "the reader's paint outlasts a reload" {
  tab = open_tab("/")
  open_screen(tab, "Studio")
  tab.type("Both patches", "#0a141e")
  tab.reload()
  open_screen(tab, "Studio")
  expect tab.value("Both patches") == "#0a141e"
}

test "an idea asks before it replaces a color of the reader's own" {
  picker = each("Both patches", "Company 1", "Company 2")
  tab = open_tab("/")
  open_screen(tab, "Studio")
  tab.type(picker, "#0a141e")
  tab.click("Coral")
  expect tab.value(picker) == "#0a141e"
  tab.click("Replace my colors")
  expect tab.value("Both patches") == "#ee5a52"

  // Now she has none to lose.
  tab.click("In shadow")
  tab.click("Moss")
  expect tab.value("Both patches") == "#93a061"
}
