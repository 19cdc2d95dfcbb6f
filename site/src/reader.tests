// Steps that the page tests share. This reader cheats, by reading the patches' paint.
import colors
import test_tabs { BrowserTab, css }
import ./plate { Plate }

pub fn fill(tab: BrowserTab, selector: Str) -> Text {
  tab.attribute(css(selector), "fill") else panic("that has no fill")
}

pub fn level_of(tab: BrowserTab, plate: Plate, selector: Str) -> Int {
  paint = colors.parse(fill(tab, selector))
  for level in 0..=100 {
    if paint == plate.scale.color(level) { return level }
  }

  panic("that color isn't on the plate's scale")
}

pub fn open_screen(tab: BrowserTab, title: Str) { tab.click(css("[role=tab]", showing: title)) }

// Sets the reader's patch this many steps above the reference.
pub fn adjust(tab: BrowserTab, plate: Plate, miss: Int) {
  notch = tab.value("Your patch").to_int() else panic("a slider holds a number")
  gap = level_of(tab, plate, ".right-patch") - level_of(tab, plate, ".left-patch")
  tab.type("Your patch", "{notch - gap + miss}")
}

pub fn submit_misses(tab: BrowserTab, plate: Plate, misses: [Int]) {
  open_screen(tab, plate.title)
  for miss in misses {
    adjust(tab, plate, miss)
    tab.click("They look the same")
  }
}

pub fn measure(tab: BrowserTab, plate: Plate, misses: [Int]) {
  submit_misses(tab, plate, misses)
  tab.type("Bridge", "100")
}

// This reader shows the usual effect twice, a reversed one on the stripes, and none for hues.
pub fn finish_every_plate(tab: BrowserTab) {
  measure(tab, :first_look, [8])
  measure(tab, :light_and_dark, [12, -8, 10, -14])
  measure(tab, :warm_and_cool, [22, 8, 22, -20])
  measure(tab, :stripes, [-5, 5, -6, 4])
  measure(tab, :shadow, [15, -13, 10, -14])
}
