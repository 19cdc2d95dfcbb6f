import ./scene { hex }

expect Axis.lightness.color(hex("#b98a3e"), 8) == hex("#d09f52")
expect Axis.green_to_red.color(hex("#94689c"), -7) == hex("#896d9c")
expect Axis.blue_to_yellow.color(hex("#7a665c"), 5) == hex("#7c6654")

// This coral can go only 5 steps lighter at full chroma.
expect Axis.lightness.color(hex("#ee5a52"), 12) == hex("#ff8b7e")
expect Axis.lightness.room(hex("#ee5a52")) == Room { less: 58, more: 41 }

expect Axis.blue_to_yellow.room(hex("#b98a3e")) == Room { less: 107, more: 18 }
expect Axis.green_to_red.room(hex("#94689c")) == Room { less: 50, more: 53 }
expect Axis.green_to_red.room(hex("#ffffff")) == Room { less: 0, more: 0 }
expect Axis.lightness.room(hex("#303030")) == Room { less: 19, more: 80 }
expect Axis.lightness.room(hex("#313131")) == Room { less: 20, more: 79 }
expect Axis.lightness.room(hex("#000000")) == Room { less: 0, more: 100 }
expect Axis.lightness.room(hex("#ffffff")) == Room { less: 100, more: 0 }

expect distance(hex("#777777"), hex("#7e7e7e")).is_near(2.77, 0.005)
expect distance(hex("#777777"), hex("#7f7f7f")).is_near(3.16, 0.005)
expect distance(hex("#b98a3e"), hex("#c18e46")).is_near(2.97, 0.005)

test "a paint's place in CIELAB is the one that CSS gives it" (red: u8, green: u8, blue: u8) {
  paint = colors.rgb(red, green, blue)
  expect Lab.of(paint).color() == paint and Lab.of(paint).is_on_screen()
}

// Rounding to 8 bits moves a color by up to a third of a step in lightness, and one in a or b.
test "a step is one unit along its axis, and a step of hue changes nothing else" (
  red: u8,
  green: u8,
  blue: u8,
  axis: Axis,
) {
  paint = colors.rgb(red, green, blue)
  (from, room) = (Lab.of(paint), axis.room(paint))
  for steps in -room.less..=room.more {
    to = Lab.of(axis.color(paint, steps))
    (lighter, redder, yellower) = (to.lightness - from.lightness, to.a - from.a, to.b - from.b)
    expect lighter.is_near(if axis == :lightness { F64(steps) } else { 0.0 }, 0.33)
    if axis == :green_to_red {
      expect redder.is_near(F64(steps), 1.0) and yellower.abs() < 1.0
    }

    if axis == :blue_to_yellow {
      expect yellower.is_near(F64(steps), 1.0) and redder.abs() < 1.0
    }
  }
}

fn expect_no_needless_dulling(paint: Color) {
  room = Axis.lightness.room(paint)
  for steps in -room.less..=room.more {
    wanted = Lab.of(paint).moved(:lightness, steps)
    shown = wanted.dulled_to_fit()
    expect shown.is_on_screen() and shown.lightness == wanted.lightness
    expect (shown.a * wanted.b).is_near(shown.b * wanted.a, 1e-6)
    expect shown.a * wanted.a >= 0.0 and shown.b * wanted.b >= 0.0
    expect shown.a.hypot(shown.b) <= wanted.a.hypot(wanted.b)
    for percent in 0..=100 {
      other = wanted.dulled(F64(percent) / 100.0)
      if other.is_on_screen() {
        expect other.a.hypot(other.b) <= shown.a.hypot(shown.b) + 0.001
      }
    }
  }
}

test "a step keeps its hue, and all the chroma that a screen can show" (
  red: u8,
  green: u8,
  blue: u8,
) {
  expect_no_needless_dulling(colors.rgb(red, green, blue))
}

test "a yellow that enters sRGB twice on its way to gray stops at the first edge" {
  expect_no_needless_dulling(hex(each("#c9cc0b", "#bbbf33", "#b1b812", "#ffff00")))
}
