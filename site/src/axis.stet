// The three ways to move a paint through CIELAB (D50), and how far a screen lets it go.
import colors { Color }

// `less` and `more` say how a paint changes as it goes down and up.
pub table Axis   | title: Str       | less: Str | more: Str {
  lightness      | "Lightness"      | "darker"  | "lighter"
  blue_to_yellow | "Blue to yellow" | "bluer"   | "yellower"
  green_to_red   | "Green to red"   | "greener" | "redder"
}

// How many whole steps a paint can go each way.
pub data Room { less: Int, more: Int }

pub fn Axis.room(self, paint: Color) -> Room {
  from = Lab.of(paint)
  Room { less: @steps_to_end(from, -1), more: @steps_to_end(from, 1) }
}

// sRGB is narrower than this along every axis. The bound only shows that a search ends.
const widest = 256

fn Axis.steps_to_end(self, from: Lab, sign: Int) -> Int {
  var steps = 0
  while steps < widest and @includes(from.moved(self, sign * (steps + 1))) { steps += 1 }

  steps
}

fn Axis.includes(self, point: Lab) -> Bool {
  if self == :lightness { is_fraction(point.lightness / 100.0) } else { point.is_on_screen() }
}

// The color that's this many steps from the paint, which should have room for them.
pub fn Axis.color(self, paint: Color, steps: Int) -> Color {
  claim if steps == 0 { result == paint }

  if steps == 0 { return paint }
  Lab.of(paint).moved(self, steps).dulled_to_fit().color()
}

pub data Lab { lightness: F64, a: F64, b: F64 }

// The matrices here and in `lights` are those of CSS Color 4, with D50's white scaled to 1.
fn Lab.of(color: Color) -> Lab {
  (red, green, blue) = (light_of(color.red()), light_of(color.green()), light_of(color.blue()))
  x = compress(0.452211658242 * red + 0.399412253943 * green + 0.148376087815 * blue)
  y = compress(0.222493177111 * red + 0.716887013094 * green + 0.060619809795 * blue)
  z = compress(0.016875340921 * red + 0.117659414256 * green + 0.865465244823 * blue)
  Lab { lightness: 116.0 * y - 16.0, a: 500.0 * (x - y), b: 200.0 * (y - z) }
}

// How many units of CIELAB apart two colors are, in a straight line.
pub fn distance(one: Color, other: Color) -> F64 {
  (from, to) = (Lab.of(one), Lab.of(other))
  (to.lightness - from.lightness).hypot(to.a - from.a).hypot(to.b - from.b)
}

pub fn Lab.color(self) -> Color {
  colors.parse("lab({@lightness} {@a} {@b})") else panic("CSS reads any finite lab color")
}

fn Lab.moved(self, axis: Axis, steps: Int) -> Lab {
  match axis {
    :lightness => Lab { ..self, lightness: @lightness + F64(steps) }
    :blue_to_yellow => Lab { ..self, b: @b + F64(steps) }
    :green_to_red => Lab { ..self, a: @a + F64(steps) }
  }
}

// The red, green and blue light that it would take, of which a screen has from 0 to 1.
fn Lab.lights(self) -> [F64; 3] {
  gray = (@lightness + 16.0) / 116.0
  (x, y, z) = (expand(gray + @a / 500.0), expand(gray), expand(gray - @b / 200.0))
  [
    3.022233652294 * x - 1.617385998018 * y - 0.404847654276 * z,
    -0.943848246152 * x + 1.916254377396 * y + 0.027593868756 * z,
    0.069386273939 * x - 0.228976759815 * y + 1.159590485876 * z,
  ]
}

fn Lab.is_on_screen(self) -> Bool { @lights().all(is_fraction) }

// Keeps the lightness and the hue, and as much of the chroma as a screen can show. On its way to
// gray, a light yellow can cross a thin corner of sRGB and leave it again. So as not to step over
// that, this fits one channel at a time.
fn Lab.dulled_to_fit(self) -> Lab {
  var share = 1.0
  while share > 0.0 {
    channel = @dulled(share).lights().find_where(light => not is_fraction(light)) else break
    share = @share_that_fits(channel, share)
  }

  @dulled(share)
}

// Walks down from `too_much` of the chroma until the channel fits, and closes in by halves.
fn Lab.share_that_fits(self, channel: Int, too_much: F64) -> F64 {
  var share = too_much, stride = too_much / 128.0
  while share > 0.0 and not is_fraction(@dulled(share).lights()[channel]) { share -= stride }

  for _ in 0..20 {
    stride /= 2.0
    if is_fraction(@dulled(share + stride).lights()[channel]) { share += stride }
  }

  share
}

fn Lab.dulled(self, share: F64) -> Lab { Lab { ..self, a: @a * share, b: @b * share } }

// The margin is for rounding, so that white and black are on the screen.
fn is_fraction(amount: F64) -> Bool { -1e-9 <= amount <= 1.0 + 1e-9 }

fn light_of(channel: u8) -> F64 { colors.srgb_to_linear(F64(channel) / 255.0) }

// CIELAB's curve is a cube root, with a straight piece near black.
const knee = 6.0 / 29.0

fn compress(light: F64) -> F64 {
  if light > knee * knee * knee { light.cbrt() } else { light / (3.0 * knee * knee) + 4.0 / 29.0 }
}

fn expand(seen: F64) -> F64 {
  if seen > knee { seen * seen * seen } else { 3.0 * knee * knee * (seen - 4.0 / 29.0) }
}
