import ./plate { Plate }

// These are the published sRGB values of L* 0, 25, 50, 75 and 100.
expect [0, 25, 50, 75, 100].map(level => Scale.gray.color(level).red()) == [0, 59, 119, 185, 255]

expect rgb_text(colors.rgb(1, 20, 255)) == "R 1 G 20 B 255"
expect Scale.gray.direction(-1) == "darker" and Scale.blue_to_yellow.direction(3) == "yellower"

// Works back from sRGB to L* and b* by the textbook's formulas.
fn lightness_and_yellowness(color: Color) -> (F64, F64) {
  light = [color.red(), color.green(), color.blue()].map(c => colors.srgb_to_linear(F64(c) / 255.0))
  y = compress(0.2225 * light[0] + 0.7169 * light[1] + 0.0606 * light[2])
  z = compress((0.0139 * light[0] + 0.0971 * light[1] + 0.7141 * light[2]) / 0.8251)
  (116.0 * y - 16.0, 200.0 * (y - z))
}

fn compress(ratio: F64) -> F64 {
  if ratio > 0.008856 { ratio.cbrt() } else { 7.787 * ratio + 16.0 / 116.0 }
}

test "a step is one unit of CIELAB, to within half a step" {
  for scale in Plate.all.map(it => it.scale) {
    for level in 0..=100 {
      (lightness, yellowness) = lightness_and_yellowness(scale.color(level))
      measured = if scale == :blue_to_yellow { yellowness + 50.0 } else { lightness }
      expect measured.is_near(F64(level), 0.5)
    }
  }
}

test "no two levels of a scale have the same color" {
  for scale in Plate.all.map(it => it.scale) {
    expect Set.of(List.filled_by(101, level => scale.color(level).rgba)).size == 101
  }
}
