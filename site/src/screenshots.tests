// Helpers for the tests that read screenshots. support/screenshots.mjs answers the port.
import test_tabs { BoundingBox, BrowserTab, css }
import ./reader { fill }

pub port Screenshots {
  // Each color, such as "#0a141e", that's in one of the boxes `inside` and none of those `outside`.
  colors(name: Str, inside: [BoundingBox], outside: [BoundingBox]) -> List<Text>

  // The first place, such as "20, 30", where two screenshots differ outside these boxes.
  difference(name: Str, other: Str, outside: [BoundingBox]) -> Text?
}

pub fn boxes(tab: BrowserTab, selector: Str) -> List<BoundingBox> {
  if tab.count(css(selector)) == 0 { [] } else { tab.bounding_boxes(css(selector)) }
}

pub fn grown(box: BoundingBox, across: F64, down: F64) -> BoundingBox {
  BoundingBox {
    x: box.x - across,
    y: box.y - down,
    width: box.width + 2.0 * across,
    height: box.height + 2.0 * down,
  }
}

// A patch without its outermost pixels, which are smoothed into their surroundings.
pub fn body_of(tab: BrowserTab, patch: Str) -> List<BoundingBox> {
  if tab.count(css("{patch} polygon")) == 1 { return rows_of_tile(tab, "{patch} polygon") }
  boxes(tab, "{patch} rect").map(box => grown(box, -1.0, -1.0))
}

// A tile's sides slant, so each row of its pixels needs a box of its own. The picture is snapped to
// whole pixels, which can put a side half a pixel from where it's said to be.
fn rows_of_tile(tab: BrowserTab, tile: Str) -> List<BoundingBox> {
  box = tab.bounding_box(css(tile))
  points = tab.attribute(css(tile), "points") else panic("a tile has points")
  numbers = points.replace(",", " ").words().list().filter_map(it => it.to_float())
  [far_left, far, far_right, _, near_right, near, near_left, _] =
    numbers else panic("a tile has four corners")
  zoom = box.height / (near - far)
  rows = box.height.floor().to_int() else panic("a tile has a height")
  List.filled_by(rows - 2, row => {
    down = (F64(row) + 1.5) / box.height
    left = far_left + down * (near_left - far_left)
    right = far_right + down * (near_right - far_right)
    BoundingBox {
      x: box.x + zoom * (left - min(far_left, near_left)) + 1.5,
      y: box.y + F64(row) + 1.0,
      width: zoom * (right - left) - 3.0,
      height: 1.0,
    }
  })
}

pub fn paint(tab: BrowserTab, selector: Str) -> Text { fill(tab, selector)[..7] }

// Every pixel of the reference and the bridge is `reference`, and the other patch is its own paint.
pub fn expect_true_paint(tab: BrowserTab, shot: Str, reference: Text, frame: Str = ".bench") {
  tab.screenshot(shot)
  (left, right) = ("{frame} .left-patch", "{frame} .right-patch")
  bridge = boxes(tab, "{frame} .bridge")
  landing = boxes(tab, "{frame} .landing").map(box => grown(box, -1.0, -1.0))
  letters = boxes(tab, "{frame} .letter").map(box => grown(box, 2.0, 2.0))

  expect Screenshots.colors(shot, body_of(tab, left), letters) == [reference]
  expect Screenshots.colors(
    shot,
    body_of(tab, right) + landing,
    letters + bridge.map(box => grown(box, 1.0, 1.0)),
  ) == [paint(tab, right)]
  for box in bridge {
    expect Screenshots.colors(shot, [grown(box, -1.0, -1.0)], []) == [reference]
  }
}
