import test_tabs { BrowserTab, css, open_tab }
import ./reader { fill, open_screen, start_over, submit_to_measurement }

with test_tabs

test "both patches keep the chosen paint, whatever their company" {
  tab = open_tab("/")
  open_screen(tab, "Studio")
  tab.type("Both patches", "#0a141e")
  tab.type("Company 1", "#ff0000")
  tab.type("Company 2", "#00ff00")
  expect fill(tab, ".stage .left-ground") == "#ff0000ff"
  for button in ["Swap sides", "In stripes", "In shadow", "On grounds"] {
    tab.click(button)
    expect fill(tab, ".stage .left-patch") == "#0a141eff"
    expect fill(tab, ".stage .right-patch") == "#0a141eff"
  }

  expect fill(tab, ".stage .left-ground") == "#00ff00ff"
  expect tab.texts(css(".rgb")) == ["R 10 G 20 B 30", "R 10 G 20 B 30"]
}

test "an idea sets the picture and the pickers, and outlasts a visit to another screen" {
  tab = open_tab("/")
  open_screen(tab, "Studio")
  tab.click("Coral")
  open_screen(tab, "Your results")
  tab.click("Next: Studio")
  expect fill(tab, ".stage .odd-stripes") == "#ffd92eff"
  expect tab.value("Both patches") == "#ee5a52"
}

test "the reader's paint outlasts a reload" {
  tab = open_tab("/")
  open_screen(tab, "Studio")
  tab.type("Both patches", "#0a141e")
  tab.reload()
  open_screen(tab, "Studio")
  expect tab.value("Both patches") == "#0a141e"
}

test "an idea asks before it replaces a color of the reader's own" {
  picker = each("Both patches", "Company 1", "Company 2")
  tab = open_tab("/")
  open_screen(tab, "Studio")
  tab.type(picker, "#0a141e")
  tab.click("Coral")
  expect tab.value(picker) == "#0a141e"
  tab.click("Replace my colors")
  expect tab.value("Both patches") == "#ee5a52"

  // Now she has none to lose.
  tab.click("In shadow")
  tab.click("Moss")
  expect tab.value("Both patches") == "#93a061"
}

fn study_in(tab: BrowserTab) -> List<Text> {
  beside_left = ".stage :is(.left-ground, .odd-stripes, .floor)"
  ["Both patches", "Company 1", "Company 2"].map(picker => tab.value(picker))
    + tab.texts(css("[aria-pressed=true]"))
    + ["fill", "transform"].filter_map(name => tab.attribute(css(beside_left), name))
}

table Control | label: Str {
  paint       | "Both patches"
  first       | "Company 1"
  second      | "Company 2"
  grounds     | "On grounds"
  stripes     | "In stripes"
  floor       | "In shadow"
  swap        | "Swap sides"
  scale       | "Scale"
  idea        | "Mint"
}

test "a choice stays until the reader replaces it, and a reload changes nothing in the studio" (
  steps: [(Control, u8); 5],
) {
  set_time_limit(120s)
  tab = open_tab("/")
  open_screen(tab, "Studio")
  var picked = Map<Text, Text>()
  for (control, number) in steps {
    if control is :paint | :first | :second {
      color = "#{number.hex(2)}141e"
      tab.type(control.label, color)
      picked[control.label] = color
    } else if control == :scale {
      axis = Axis.all[number % 3]
      tab.type(control.label, axis.title)
      picked[control.label] = axis.name
    } else {
      tab.click(control.label)
      if tab.is_visible("Cancel") { tab.click("Cancel") }
    }
  }

  made = (study_in(tab), tab.screen())
  tab.reload()
  open_screen(tab, "Studio")
  expect (study_in(tab), tab.screen()) == made
  for field, choice in picked { expect tab.value(field) == choice }
}

fn scale_in(tab: BrowserTab) -> Text {
  open_screen(tab, "Studio")
  tab.value("Scale")
}

test "the scale outlasts an idea, other screens, a reload, measurements and starting over" {
  tab = open_tab("/")
  open_screen(tab, "Studio")
  tab.type("Scale", "Green to red")
  tab.click("Plum")
  open_screen(tab, "Your results")
  expect scale_in(tab) == "green_to_red"
  tab.reload()
  expect scale_in(tab) == "green_to_red" and scale_in(open_tab("/")) == "green_to_red"
  for button in ["Measure this study", "Abandon", "Discard it", "Measure this study"] {
    tab.click(button)
  }

  expect tab.texts(css(".adjuster button")) == ["greener", "redder"]
  submit_to_measurement(tab, [-7, 6, -7, 6, -7, 6], :green_to_red)
  tab.type("Bridge", "100")
  tab.click("Back to the studio")
  expect scale_in(tab) == "green_to_red"
  start_over(tab)
  expect scale_in(tab) == "green_to_red"
}

test "a studio that was saved without a scale opens with its colors, on Lightness" {
  tab = open_tab("/")
  colors_chosen = `"paint":"#0a141eff","first":"#2f7fa6ff","second":"#f7a41dff"`
  tab.store(:local, "study", `{"layout":"stripes",` + colors_chosen + `,"is_swapped":true}`)
  tab.reload()
  expect scale_in(tab) == "lightness" and tab.count(css("main .alert")) == 0
  expect study_in(tab) == ["#0a141e", "#2f7fa6", "#f7a41d", "In stripes", "#f7a41dff"]
}

test "a scale that's chosen in one tab is the one that another, already open, measures" {
  (one, other) = (open_tab("/"), open_tab("/"))
  for tab in [one, other] { open_screen(tab, "Studio") }
  one.type("Scale", "Blue to yellow")
  other.click("Dusk")
  other.click("Measure this study")
  for tab in [one, other] {
    expect tab.texts(css(".adjuster button")) == ["bluer", "yellower"]
  }
}
