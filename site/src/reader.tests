// Steps that the page tests share. This reader cheats, by reading the patches' paint.
import colors
import test_tabs { BrowserTab, css, open_blank_tab, wait }
import ./axis { Axis }
import ./plate { Plate }
import ./scene { hex }

pub fn fill(tab: BrowserTab, selector: Str) -> Text {
  tab.attribute(css(selector), "fill") else panic("that has no fill")
}

pub fn level_of(tab: BrowserTab, plate: Plate, selector: Str) -> Int {
  paint = colors.parse(fill(tab, selector))
  for level in 0..=100 {
    if paint == plate.scale.color(level) { return level }
  }

  panic("that color isn't on the plate's scale")
}

pub fn open_screen(tab: BrowserTab, title: Str) { tab.click(css("[role=tab]", showing: title)) }

// Sets the reader's patch this many steps above the reference.
pub fn adjust(tab: BrowserTab, plate: Plate, miss: Int) {
  notch = tab.value("Your patch").to_int() else panic("a slider holds a number")
  gap = level_of(tab, plate, ".right-patch") - level_of(tab, plate, ".left-patch")

  // An untouched slider can't be submitted, so if it starts there she moves it off and back.
  if gap == miss { tab.click(plate.scale.more()) }
  tab.type("Your patch", "{notch - gap + miss}")
}

pub fn submit_misses(tab: BrowserTab, plate: Plate, misses: [Int]) {
  open_screen(tab, plate.title)
  for miss in misses {
    adjust(tab, plate, miss)
    tab.click("They look the same")
  }
}

pub fn measure(tab: BrowserTab, plate: Plate, misses: [Int]) {
  submit_misses(tab, plate, misses)
  tab.type("Bridge", "100")
}

// This reader shows the usual effect twice, a reversed one on the stripes, and none for hues.
pub fn finish_every_plate(tab: BrowserTab) {
  measure(tab, :first_look, [8])
  measure(tab, :light_and_dark, [12, -8, 10, -14, 11, -11])
  measure(tab, :warm_and_cool, [22, 12, 22, -20, 4, -28])
  measure(tab, :stripes, [-5, 5, -6, 4, -4, 6])
  measure(tab, :shadow, [15, -13, 10, -14, 14, -12])
}

pub fn start_over(tab: BrowserTab) {
  open_screen(tab, "Your results")
  for button in ["Start over", "Erase everything"] { tab.click(button) }
}

// The matches are all in, but nothing shows the answer, and the last can still be taken back.
pub fn expect_sealed(tab: BrowserTab) {
  expect tab.attribute(css(".stage .surroundings"), "opacity") == "1"
  expect tab.texts(css(".patch-labels p")) == ["A Reference", "B Yours"]
  expect tab.value("Bridge") == "0" and tab.count(css(".bridge")) == 0
  expect tab.is_visible("Take back")
}

pub fn saved_text(tab: BrowserTab, key: Str) -> Text {
  tab.stored(:local, key) else panic("nothing was saved")
}

// The page hears this as another tab's save.
pub fn replace_in_saved(tab: BrowserTab, key: Str, from: Str, to: Str) {
  tab.store(:local, key, saved_text(tab, key).replace(from, to))
}

// Opens the page in a new browser, where every plate has this reference, and the same sliders
// whatever that is.
pub fn open_with_reference(reference: Int) -> BrowserTab {
  runs = Plate.all.map(plate => {
    trials = List.filled(plate.match_count, Text(`{"lowest":10,"start":5}`)).join(",")
    `{"plate":"` + plate.name + `","reference":` + "{reference}" + `,"trials":[` + trials + `]}`
  })

  tab = open_blank_tab(browser: "reference-{reference}")
  tab.store(:local, "notebook", `{"runs":[` + runs.join(",") + `]}`)
  tab.visit("/")
  tab
}

pub fn set_colors(tab: BrowserTab, paint: Str, first: Str, second: Str) {
  tab.type("Both patches", paint)
  tab.type("Company 1", first)
  tab.type("Company 2", second)
}

// `idea` is the title of one of the studio's ideas, such as "Ochre".
pub fn begin_measurement(tab: BrowserTab, idea: Str, axis: Axis = :lightness) {
  open_screen(tab, "Studio")
  tab.click(idea)
  tab.type("Scale", axis.title)
  tab.click("Measure this study")
}

// How many steps the reader's patch is from a measurement's reference.
pub fn gap_from_paint(tab: BrowserTab, axis: Axis = :lightness) -> Int {
  (paint, patch) = (hex(fill(tab, ".left-patch")), hex(fill(tab, ".right-patch")))
  room = axis.room(paint)
  for steps in -room.less..=room.more {
    if axis.color(paint, steps) == patch { return steps }
  }

  panic("that color isn't on the study's scale")
}

pub fn submit_to_measurement(tab: BrowserTab, misses: [Int], axis: Axis = :lightness) {
  for miss in misses {
    tab.type("Your patch", "0")
    tab.type("Your patch", "{miss - gap_from_paint(tab, axis)}")
    tab.click("They look the same")
  }
}

pub fn measure_study(tab: BrowserTab, idea: Str, misses: [Int], axis: Axis = :lightness) {
  begin_measurement(tab, idea, axis)
  submit_to_measurement(tab, misses, axis)
  tab.type("Bridge", "100")
}

pub fn keep_measurement(tab: BrowserTab, idea: Str, misses: [Int]) {
  measure_study(tab, idea, misses)
  tab.click("Back to the studio")
}

pub fn kept_titles(tab: BrowserTab) -> List<Text> {
  open_screen(tab, "Your results")
  tab.texts(css("article h3"))[4..]
}

pub fn csv_rows(tab: BrowserTab) -> List<Text> {
  for control in ["Every match, with its colors", "Download as CSV"] { tab.click(control) }
  text = tab.downloads()[0].text()
  text.lines()[1..].map(line => Text(line))
}

// Sets every patch to level 50, and calls `look` at each moment when the answer is still sealed.
// The reader's steps don't depend on `reference`, so nothing else on the page may.
pub fn look_while_plates_are_sealed(reference: Int, look: fn(BrowserTab, Str)) {
  tab = open_with_reference(reference)
  for plate in Plate.all {
    open_screen(tab, plate.title)
    expect level_of(tab, plate, ".left-patch") == reference
    look(tab, "{plate.name}-untouched")
    for number in 1..=plate.match_count {
      if number >= 5 {
        open_screen(tab, "Your results")
        look(tab, "{plate.name}-{number}-results")
        open_screen(tab, plate.title)
      }

      tab.type("Your patch", "40")
      expect level_of(tab, plate, ".right-patch") == 50

      // A hint might wait for the pointer, or for a pause.
      tab.hover(if number == 3 { "They look the same" } else { css("h1") })
      wait(1m)
      look(tab, "{plate.name}-match-{number}")
      tab.click("They look the same")
    }

    look(tab, "{plate.name}-unbridged")
  }

  tab.close()
}

// Sets each slider of a measurement to 30, and calls `look` at each moment when the answer is still
// sealed. The paint is always the same, and every slider has it at the notch `answer`.
pub fn look_while_measurement_is_sealed(answer: Int, look: fn(BrowserTab, Str)) {
  slider = "\{\"below\":{answer},\"above\":{60 - answer},\"start\":5\}"
  colors_chosen =
    `"scene":{"layout":"grounds","first":"#2f7fa6","second":"#f7a41d"},"paint":"#b98a3e"`
  deal = colors_chosen + `,"axis":"lightness","sliders":[` + List.filled(6, slider).join(",") + `]`
  tab = open_blank_tab(browser: "answer-{answer}")
  tab.store(:local, "portfolio", `{"open":{` + deal + `},"kept":[],"next_number":1}`)
  tab.visit("/")
  for number in 1..=6 {
    open_screen(tab, "Your results")
    look(tab, "study-{number}-results")
    open_screen(tab, "Studio")
    tab.type("Your patch", "30")
    expect gap_from_paint(tab) == 30 - answer
    wait(1m)
    look(tab, "study-match-{number}")
    tab.click("They look the same")
  }

  look(tab, "study-unbridged")
  tab.close()
}
