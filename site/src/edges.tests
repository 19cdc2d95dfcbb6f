// What really lies along the patches' edges, read from screenshots. test/edges.sh runs this.
import random { Rng }
import test_tabs { BoundingBox, BrowserTab, browser_only, css, open_tab }
import ./reader { open_screen, set_colors }
import ./scene { Layout }
import ./screenshots { Screenshots, boxes }

with test_tabs
with Screenshots = process("../../support/screenshots.mjs")

// A pixel just outside the middle of each side.
fn beside(box: BoundingBox) -> List<BoundingBox> {
  (across, down) = (box.width / 2.0 + 4.0, box.height / 2.0 + 4.0)
  [(-across, 0.0), (across, 0.0), (0.0, -down), (0.0, down)].map(((right, below)) => BoundingBox {
    x: box.x + box.width / 2.0 + right,
    y: box.y + box.height / 2.0 + below,
    width: 1.0,
    height: 1.0,
  })
}

// Reads both arrangements of the studio's study, and then abandons it.
fn colors_along_edges(tab: BrowserTab) -> Set<Text> {
  var found = Set<Text>()
  tab.click("Measure this study")
  for _ in 0..2 {
    tab.screenshot("edges")
    places = boxes(tab, ":is(.left-patch, .right-patch) :is(rect, polygon)").flat_map(beside)
    for color in Screenshots.colors("edges", places, []) { _ = found.add(color) }
    for button in ["lighter", "They look the same"] { tab.click(button) }
  }

  for button in ["Abandon", "Discard it"] { tab.click(button) }
  found
}

// Its scale has room, even when it's halved.
fn draw_company(edit rng: Rng) -> Text {
  "#" + List.filled_by(3, _ => rng.between(110, 190).hex(2)).join("")
}

test "no color that the screen shows along a patch's edge can be measured as the paint" {
  browser_only()
  set_time_limit(120s)
  layout = each(Layout.all)
  tab = open_tab("/")
  open_screen(tab, "Studio")
  tab.click(layout.title)
  var rng = random.new(Int(layout))
  for _ in 0..3 {
    (first, second) = (draw_company(edit rng), draw_company(edit rng))
    set_colors(tab, "#cc2222", first, second)
    neighbors = colors_along_edges(tab)
    expect neighbors.size >= 2
    for neighbor in neighbors {
      tab.type("Both patches", neighbor)
      tab.click("Measure this study")
      expect (neighbor, tab.has_text(css("main"), "is too close to Company")) == (neighbor, true)
    }
  }
}
