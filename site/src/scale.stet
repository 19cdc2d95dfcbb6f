// The colors that a patch can take. A scale is a path through CIELAB with one unit to a step, so
// that a step is about as large to the eye on one scale as on another.
import colors { Color }
import ./axis { Axis, Lab }

pub type Level = Int where 0 <= it <= 100

// The plates have scales of their own, and a study's goes `through` the reader's paint.
pub type Scale = gray | clay | jade | blue_to_yellow | through(paint: Color, axis: Axis)

// The level of the paint that a scale runs through.
pub const paint_level = 50

pub fn Scale.color(self, level: Level) -> Color {
  position = F64(level)
  match self {
    :gray => lab(position, 0.0, 0.0)
    :clay => shade(position, a: 30.0, b: 30.0)
    :jade => shade(position, a: -30.0, b: 4.0)
    :blue_to_yellow => lab(66.0, 8.0, position - 50.0)
    :through(paint, axis) => axis.color(paint, level - paint_level)
  }
}

fn Scale.axis(self) -> Axis {
  match self {
    :gray | :clay | :jade => :lightness
    :blue_to_yellow => :blue_to_yellow
    :through(_, axis) => axis
  }
}

// These say how a patch changes as its level goes down and up.
pub fn Scale.less(self) -> Str { @axis().less }
pub fn Scale.more(self) -> Str { @axis().more }

// The word for a difference of this sign, such as "darker".
pub fn Scale.direction(self, steps: Int) -> Str {
  if steps < 0 { @less() } else { @more() }
}

// A screen has no vivid colors near black or white, so the hue fades toward both.
fn shade(lightness: F64, a: F64, b: F64) -> Color {
  from_middle = (lightness - 50.0) / 50.0
  strength = 1.0 - from_middle * from_middle
  lab(lightness, a * strength, b * strength)
}

fn lab(lightness: F64, a: F64, b: F64) -> Color { Lab { lightness, a, b }.color() }

pub fn rgb_text(color: Color) -> Text { "R {color.red()} G {color.green()} B {color.blue()}" }
