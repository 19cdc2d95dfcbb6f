// What fingers and mice may do to a bridge.
import random { Rng }
import test_tabs { BoundingBox, BrowserTab, css, open_blank_tab, open_tab }
import ./plate { Plate }
import ./reader {
  begin_measurement, expect_sealed, kept_titles, open_screen, submit_misses, submit_to_measurement,
}

with test_tabs

const stage = css(".stage")

// Where a place is, in pixels from the picture's top left corner.
data Point { x: F64, y: F64 }

fn center_of(tab: BrowserTab, selector: Str) -> Point {
  (frame, box) = (tab.bounding_box(stage), tab.bounding_box(css(".stage {selector}")))
  Point { x: box.x + box.width / 2.0 - frame.x, y: box.y + box.height / 2.0 - frame.y }
}

fn midway(tab: BrowserTab) -> Point {
  (left, right) = (center_of(tab, ".left-patch"), center_of(tab, ".right-patch"))
  Point { x: (left.x + right.x) / 2.0, y: left.y }
}

fn open_touch_screen(across: Int, down: Int) -> BrowserTab {
  tab = open_blank_tab()
  tab.add_touch_screen()
  tab.resize(across, down)
  tab.visit("/")
  tab
}

type Pointer = finger | mouse

// Presses at the first point, and goes through the rest without letting go.
fn hold(tab: BrowserTab, pointer: Pointer, from: Point, through: [Point]) {
  match pointer {
    :finger => {
      tab.finger_down(stage, from.x, from.y)
      for point in through { tab.finger_move(stage, point.x, point.y) }
    }
    :mouse => {
      tab.point_at(stage, from.x, from.y)
      tab.pointer_down()
      for point in through { tab.point_at(stage, point.x, point.y) }
    }
  }
}

fn stroke(tab: BrowserTab, pointer: Pointer, from: Point, through: [Point] = []) {
  hold(tab, pointer, from, through)
  if pointer == :finger { tab.finger_up() } else { tab.pointer_up() }
}

// Scrolls the page to its top, or as near as leaves the knob in the window.
fn scroll_back(tab: BrowserTab, window_height: Int) {
  tab.scroll_by(css(".lead"), 0.0, -2000.0)
  knob = tab.bounding_box(css(".knob"))
  tab.scroll_by(css("h1"), 0.0, max(0.0, knob.y + knob.height - F64(window_height)))
}

test "a swipe up from patch B, from between the patches or from the knob only scrolls" {
  set_time_limit(120s)
  (across, down) = each((844, 390), (390, 664))
  tab = open_touch_screen(across, down)
  submit_misses(tab, :light_and_dark, [12, -8, 10, -14, 11, 20])
  for from in [center_of(tab, ".right-patch"), midway(tab), center_of(tab, ".knob")] {
    scroll_back(tab, down)
    page = tab.bounding_box(css("html"))
    has_room = page.y + page.height > F64(down) + 1.0
    stroke(tab, :finger, from, [Point { ..from, y: from.y - 100.0 }])
    expect (tab.bounding_box(css("html")).y < page.y) == has_room
    expect has_room or down > 390
    expect_sealed(tab)
  }

  tab.reload()
  open_screen(tab, "Light and dark")
  tab.click("Take back")
  submit_misses(tab, :light_and_dark, [-11])
  knob = center_of(tab, ".knob")
  stroke(tab, :finger, knob, [Point { ..knob, x: center_of(tab, ".right-patch").x }])
  expect tab.texts(css("h2")) == ["The grounds moved you 11.0 steps."]
}

test "a click or a tap on patch B or between the patches keeps no study" {
  set_time_limit(120s)
  tab = open_touch_screen(1280, 800)
  begin_measurement(tab, "Ochre")
  submit_to_measurement(tab, [9, -7, 8, -8, 7, 14])
  for pointer in [Pointer.mouse, :finger] {
    for point in [center_of(tab, ".right-patch"), midway(tab)] {
      stroke(tab, pointer, point)
      expect_sealed(tab)
    }
  }

  expect kept_titles(tab).is_empty()
  open_screen(tab, "Studio")
  tab.click("Take back")
  submit_to_measurement(tab, [-9])
  if each(true, false) {
    stroke(tab, :mouse, center_of(tab, ".left-patch"), [center_of(tab, ".right-patch")])
  } else {
    tab.press("end")
  }

  expect tab.texts(css(".advice")) == ["To look like #b98a3e on #2f7fa6, use #d09f52 on #f7a41d."]
}

type Percent = Int where 2 <= it <= 98
type Wobble = Int where -3 <= it <= 3

// A `swipe` goes up or down, and `drift` tilts it by up to 31 degrees. A `miss` goes sideways, but
// from somewhere that's well clear of the knob and the bridge's end.
type Motion = tap(Wobble, Wobble) | swipe(is_up: Bool, drift: Wobble) | miss(is_leftward: Bool)

// It starts at a place on the picture, or else at one on the knob.
data Gesture { pointer: Pointer, is_on_knob: Bool, across: Percent, down: Percent, motion: Motion }

fn perform(tab: BrowserTab, gesture: Gesture) {
  frame = tab.bounding_box(stage)
  area = if gesture.motion is :miss(_) {
    BoundingBox { ..frame, x: frame.x + 0.45 * frame.width, width: 0.55 * frame.width }
  } else if gesture.is_on_knob {
    tab.bounding_box(css(".knob"))
  } else {
    frame
  }

  x = area.x - frame.x + area.width * F64(gesture.across) / 100.0
  y = area.y - frame.y + area.height * F64(gesture.down) / 100.0
  moves: List<(Int, Int)> = match gesture.motion {
    :tap(right, down) => [(right, down)]
    :swipe(is_up, drift) => [1, 5].map(n => (4 * n * drift, n * if is_up { -20 } else { 20 }))
    :miss(is_leftward) => [(if is_leftward { -60 } else { 60 }, 0)]
  }

  // A finger can't leave a phone's screen, which is hardly wider than the picture.
  through = moves.map(((right, down)) => Point {
    x: (x + F64(right)).clamp(0.0, frame.width),
    y: y + F64(down),
  })

  stroke(tab, gesture.pointer, Point { x, y }, through)
}

fn draw_gesture(edit rng: Rng) -> Gesture {
  (wobble, is_back) = (rng.between(-3, 3), rng.below(2) == 0)
  Gesture {
    pointer: Pointer.all[rng.below(2)],
    is_on_knob: rng.below(2) == 0,
    across: rng.between(2, 98),
    down: rng.between(2, 98),
    motion: match rng.below(3) {
      0 => :tap(wobble, rng.between(-3, 3))
      1 => :swipe(is_back, wobble)
      else => :miss(is_back)
    },
  }
}

type Place = grounds | shadow | study_in_stripes | easel

// A run takes seconds in Chromium, so this draws from seeds of its own and not from parameters.
test "no gesture but a sideways drag of the knob or the bridge's end moves a bridge" {
  set_time_limit(120s)
  (place, across) = (each(Place.all), each(390, 1280))
  tab = open_touch_screen(across, 1000)
  match place {
    :grounds => submit_misses(tab, :first_look, [5])
    :shadow => submit_misses(tab, :shadow, [5, 5, 5, 5, 5, 5])
    :study_in_stripes => {
      begin_measurement(tab, "Coral")
      submit_to_measurement(tab, [5, 5, 5, 5, 5, 5])
    }
    :easel => open_screen(tab, "Studio")
  }

  var rng = random.stream(across, Int(place))
  corner = Gesture { pointer: :mouse, is_on_knob: true, across: 98, down: 98, motion: :tap(3, 3) }
  for gesture in [corner] + List.filled_by(15, _ => draw_gesture(edit rng)) {
    scroll_back(tab, 1000)
    perform(tab, gesture)
    expect (gesture, tab.value("Bridge")) == (gesture, "0")
  }

  expect tab.is_visible("Take back") == (place != :easel)
}

test "the knob moves just as far as the pointer, wherever it's held, and stops when it's let go" {
  set_time_limit(120s)
  tab = open_touch_screen(1280, 800)
  submit_misses(tab, :first_look, [5])
  pointer = each(Pointer.finger, :mouse)
  percent = tab.bounding_box(css(".span")).width / 100.0
  for (by, reach) in [(-10.0, "0"), (5.0, "5"), (35.0, "40"), (-20.0, "20")] {
    knob = center_of(tab, ".knob")
    edge = Point { ..knob, x: knob.x + 25.0 }
    stroke(tab, pointer, edge, [Point { ..edge, x: edge.x + by * percent }])
    tab.point_at(stage, edge.x, edge.y)
    expect tab.value("Bridge") == reach and tab.is_visible("Take back") == (reach is "0" | "5")
  }
}

test "a click on the picture leaves the keys to the knob, and moves the bridge once it's laid" {
  tab = open_touch_screen(1280, 800)
  submit_misses(tab, :first_look, [5])
  stroke(tab, :mouse, midway(tab))
  tab.press("end")
  expect tab.is_visible("Yours is 5 steps lighter.")
  stroke(tab, :mouse, midway(tab))
  expect tab.value("Bridge") == "50"
}

test "a drag begins after 6 pixels by mouse, and after 16 by finger" {
  set_time_limit(120s)
  tab = open_touch_screen(1280, 800)
  submit_misses(tab, :first_look, [5])
  for (pointer, pixels, reach) in [
    (Pointer.mouse, 5.0, "0"),
    (Pointer.mouse, 8.0, "2"),
    (Pointer.finger, 15.0, "0"),
    (Pointer.finger, 18.0, "4"),
  ] {
    tab.press_in("Bridge", "home")
    knob = center_of(tab, ".knob")
    stroke(tab, pointer, knob, [Point { ..knob, x: knob.x + pixels }])
    expect tab.value("Bridge") == reach and tab.is_visible("Take back")
  }
}

test "a click moves neither a bridge that's partway out nor the easel's" {
  set_time_limit(120s)
  tab = open_touch_screen(1280, 800)
  submit_misses(tab, :first_look, [5])
  stroke(tab, :mouse, center_of(tab, ".left-patch"), [midway(tab)])
  stroke(tab, :mouse, center_of(tab, ".right-patch"))
  expect tab.value("Bridge") == "50" and tab.texts(css("h2")) == ["They look the same. Are they?"]

  open_screen(tab, "Studio")
  stroke(tab, :mouse, center_of(tab, ".left-patch"), [center_of(tab, ".right-patch")])
  stroke(tab, :mouse, midway(tab))
  expect tab.value("Bridge") == "100"
}

test "a mouse drags the bridge from the center of one patch to the center of the other" {
  tab = open_tab("/")
  for plate in [Plate.first_look, :stripes, :shadow] {
    submit_misses(tab, plate, List.filled(plate.match_count, 5))
    (from, to) = (center_of(tab, ".left-patch"), center_of(tab, ".right-patch"))
    stroke(tab, :mouse, from, [Point { ..from, x: to.x }])
    bridge = tab.bounding_box(css(".bridge"))
    start = bridge.x - tab.bounding_box(stage).x
    expect start.is_near(from.x, 6.0) and (start + bridge.width).is_near(to.x, 6.0)
    expect tab.count(css(".rgb")) == 2
  }
}

test "the knob drags the bridge too, even by its lowest edge" {
  set_time_limit(120s)
  tab = open_tab("/")
  tab.resize(each(1280, 390), 800)
  for plate in [Plate.first_look, :stripes, :shadow] {
    submit_misses(tab, plate, List.filled(plate.match_count, 5))
    knob = center_of(tab, ".knob")
    edge = Point { ..knob, y: knob.y + tab.bounding_box(css(".knob")).height / 2.0 }
    stroke(tab, :mouse, edge, [Point { ..edge, x: 0.9 * tab.bounding_box(stage).width }])
    expect tab.value("Bridge") == "100"
  }
}

test "a finger that's interrupted halfway reveals nothing, and can go on" {
  tab = open_tab("/")
  tab.resize(390, 800)
  submit_misses(tab, :first_look, [5])
  halfway = Point { x: 180.0, y: 105.0 }
  hold(tab, :finger, Point { x: 90.0, y: 105.0 }, [halfway])
  tab.cancel_touch()
  expect tab.count(css(".bridge")) == 1 and tab.count(css(".rgb")) == 0
  stroke(tab, :finger, halfway, [Point { x: 290.0, y: 110.0 }])
  expect tab.count(css(".rgb")) == 2
}

test "a mouse draws a study's bridge out and lands it in one drag" {
  tab = open_tab("/")
  begin_measurement(tab, "Coral")
  submit_to_measurement(tab, [5, 5, 5, 5, 5, 5])
  stroke(tab, :mouse, center_of(tab, ".left-patch"), [midway(tab), center_of(tab, ".right-patch")])
  expect tab.count(css(".chart")) == 1
}
