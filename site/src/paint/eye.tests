// Names a color as a player would, by its hue and how strong it is. It knows nothing of the ramp
// that the grass is painted from.
import test_tabs { TestColor }
import ./color { Color }

pub fn name_of(color: Color) -> Str {
  parts = [color.red, color.green, color.blue]
  (brightest, dimmest) = (parts.max() else 0.0, parts.min() else 0.0)
  strength = (brightest - dimmest) / max(brightest, 1.0)
  if strength < 0.16 and brightest > 130.0 { return "silver" }
  name_of_tint(hue_of(color).to_int_clamped(0, 360), (strength * 100.0).to_int_clamped(0, 100))
}

pub fn color_of(pixel: TestColor) -> Color {
  Color { red: F64(pixel.r), green: F64(pixel.g), blue: F64(pixel.b) }
}

// In degrees round the color wheel, where red is 0, green is 120 and blue is 240.
fn hue_of(color: Color) -> F64 {
  up = F64(3.0).sqrt() * (color.green - color.blue)
  across = 2.0 * color.red - color.green - color.blue
  up.atan2(across).to_degrees().floor_mod(360.0)
}

// A washed-out gold is cream, and nobody would pour in that.
table name_of_tint(degrees: Int, strength_percent: Int) -> Str {
  30..=52   | 35..=100 => "gold"
  62..=85   | 35..=100 => "lime"
  95..=150  | 25..=100 => "green"
  235..=285 | 16..=100 => "violet"
  _         | _        => "another color"
}

test "it agrees with the web's own names for colors" {
  // These are forestgreen, yellowgreen, goldenrod, silver and mediumpurple.
  expect [0x228b22, 0x9acd32, 0xdaa520, 0xc0c0c0, 0x9370db].map(code => name_of(color.hex(code)))
    == ["green", "lime", "gold", "silver", "violet"]

  // And these are yellow, bisque, red and black.
  expect name_of(color.hex(each(0xffff00, 0xffe4c4, 0xff0000, 0x000000))) == "another color"
}
