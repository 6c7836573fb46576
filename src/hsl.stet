// Converts between channels and hue, saturation and lightness, in exact arithmetic.
import ./color { Color }
import ./fraction { Fraction }

// The hue is a fraction of a turn from red. A gray has none.
pub data Hsl { hue: Fraction?, saturation: Fraction, lightness: Fraction }

// The fractions aren't reduced: one part of each stands for one level of a channel.
pub fn Hsl.from_color(color: Color) -> Hsl {
  claim (result.hue is none) == color.is_gray()

  (red, green, blue) = (Int(color.red), Int(color.green), Int(color.blue))
  high = max(red, max(green, blue))
  low = min(red, min(green, blue))
  chroma = high - low
  lightness = Fraction(high + low, 510)
  if chroma == 0 {
    return Hsl { hue: none, saturation: Fraction(0, 1), lightness }
  }

  turn = 6 * chroma
  angle = if high == red {
    if green >= blue { green - blue } else { turn + green - blue }
  } else if high == green {
    2 * chroma + blue - red
  } else {
    4 * chroma + red - green
  }

  saturation = Fraction(chroma, min(high + low, 510 - high - low))
  Hsl { hue: Fraction(angle, turn), saturation, lightness }
}

pub fn Hsl.to_color(self, alpha: u8) -> Color {
  hue = @hue else Fraction(0, 1)
  Color {
    red: @channel(strength(hue, primary: 0)),
    green: @channel(strength(hue, primary: 2)),
    blue: @channel(strength(hue, primary: 4)),
    alpha,
  }
}

// A position on the hue circle, in sixths of a turn.
type Sixths = Int where 0 <= it < 6

// How much of a primary is in a hue: all of it within a sixth of a turn, and none beyond a third.
fn strength(hue: Fraction, primary: Sixths) -> Fraction {
  one_way = (6 * hue.part - primary * hue.whole).abs()
  distance = min(one_way, 6 * hue.whole - one_way)
  Fraction((2 * hue.whole - distance).clamp(0, hue.whole), hue.whole)
}

// Returns the channel that's `rise` of the way from the color's lowest channel to its highest.
fn Hsl.channel(self, rise: Fraction) -> u8 {
  // Amounts are in units of 1 / (510 * half_level), so that rounding needs no fraction.
  half_level = i128(@lightness.whole) * @saturation.whole
  spread = i128(min(@lightness.part, @lightness.whole - @lightness.part)) * @saturation.part
  lowest = 510 * (i128(@lightness.part) * @saturation.whole - spread)
  chroma = 1020 * spread

  // This is chroma * rise, rounded down, without the product that would overflow.
  risen = chroma / rise.whole * rise.part + chroma % rise.whole * rise.part / rise.whole
  u8((lowest + risen + half_level) / (2 * half_level))
}
