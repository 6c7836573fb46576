type Degrees = Int where 0 <= it <= 360
type Percent = Int where 0 <= it <= 100

fn from_whole_numbers(hue: Degrees, saturation: Percent, lightness: Percent) -> Color {
  Hsl {
    hue: Fraction(hue, 360),
    saturation: Fraction(saturation, 100),
    lightness: Fraction(lightness, 100),
  }.to_color(255)
}

test from_whole_numbers {
  0, 100, 50   => Color(255, 0, 0)
  360, 100, 50 => Color(255, 0, 0)
  120, 100, 25 => Color(0, 128, 0)
  240, 100, 75 => Color(128, 128, 255)
  30, 60, 50   => Color(204, 128, 51)
  200, 0, 50   => Color(128, 128, 128)
}

// The formula of CSS Color 4, section 7.1, before rounding.
fn css_channel(offset: F64, hue: F64, saturation: F64, lightness: F64) -> F64 {
  position = offset + hue / 30.0
  k = if position >= 12.0 { position - 12.0 } else { position }
  a = saturation * min(lightness, 1.0 - lightness)
  255.0 * (lightness - a * min(k - 3.0, 9.0 - k).clamp(-1.0, 1.0))
}

test "each channel is the nearest to CSS's" (
  hue: Degrees,
  saturation: Percent,
  lightness: Percent,
) {
  found = from_whole_numbers(hue, saturation, lightness)
  for (offset, channel) in [(0.0, found.red), (8.0, found.green), (4.0, found.blue)] {
    exact = css_channel(offset, F64(hue), F64(saturation) / 100.0, F64(lightness) / 100.0)
    expect (F64(channel) - exact).abs() < 0.500001
  }
}

test "a color comes back from its exact HSL" (original: Color) {
  expect Hsl.from_color(original).to_color(original.alpha) == original
}

test "the largest fractions don't overflow" {
  whole = 10_000_000_000_000_000
  nearly_all = Fraction(whole - 1, whole)
  largest = Hsl { hue: nearly_all, saturation: nearly_all, lightness: Fraction(whole / 2, whole) }
  expect largest.to_color(255) == Color(255, 0, 0)
}
