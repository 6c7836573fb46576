// Converts between channels and hue, saturation and lightness, in exact arithmetic.
part proofs/hsl

import ./color { Color }
import ./fraction { Fraction }

// The hue is a fraction of a turn from red. A gray has none.
pub data Hsl { hue: Fraction?, saturation: Fraction, lightness: Fraction }

// The fractions aren't reduced: one part of each stands for one level of a channel.
pub fn Hsl.from_color(color: Color) -> Hsl {
  claim never panics
  claim (result.hue is none) == color.is_gray()

  // CSS's formula gives each channel back with nothing to round, so this is the color's own HSL.
  claim every primary: Primary {
    css_level(result, primary).is_exactly(primary.level_in(color))
  }

  (red, green, blue) = (Int(color.red), Int(color.green), Int(color.blue))
  high = max(red, max(green, blue))
  low = min(red, min(green, blue))
  chroma = high - low
  lightness = Fraction(high + low, 510)
  if chroma == 0 {
    return Hsl { hue: none, saturation: Fraction(0, 1), lightness }
  }

  turn = 6 * chroma
  angle = if high == red {
    if green >= blue { green - blue } else { turn + green - blue }
  } else if high == green {
    2 * chroma + blue - red
  } else {
    4 * chroma + red - green
  }

  saturation = Fraction(chroma, min(high + low, 510 - high - low))
  exact = Hsl { hue: Fraction(angle, turn), saturation, lightness }
  proof {
    level_from_slope(exact, css_slope(angle, turn, :red), red)
    level_from_slope(exact, css_slope(angle, turn, :green), green)
    level_from_slope(exact, css_slope(angle, turn, :blue), blue)
  }

  exact
}

pub fn Hsl.to_color(self, alpha: u8) -> Color {
  claim every primary: Primary { css_level(self, primary).rounds_to(primary.level_in(result)) }
  claim result.alpha == alpha
  claim never panics

  hue = @hue else Fraction(0, 1)
  Color {
    red: @channel(strength(hue, primary: 0)),
    green: @channel(strength(hue, primary: 2)),
    blue: @channel(strength(hue, primary: 4)),
    alpha,
  }
}

// A position on the hue circle, in sixths of a turn.
type Sixths = Int where 0 <= it < 6

// How much of a primary is in a hue: all of it within a sixth of a turn, and none beyond a third.
fn strength(hue: Fraction, primary: Sixths) -> Fraction {
  claim result.whole == hue.whole
  claim every which: Primary {
    if primary == 2 * Int(which) {
      result.whole - 2 * result.part == css_slope(hue.part, hue.whole, which)
    }
  }

  one_way = (6 * hue.part - primary * hue.whole).abs()
  distance = min(one_way, 6 * hue.whole - one_way)
  Fraction((2 * hue.whole - distance).clamp(0, hue.whole), hue.whole)
}

// Returns the channel that's `rise` of the way from the color's lowest channel to its highest.
fn Hsl.channel(self, rise: Fraction) -> u8 {
  claim never panics
  claim level_at(self, rise.whole - 2 * rise.part, rise.whole).rounds_to(result)

  // Amounts are in units of 1 / (510 * half_level), so that rounding needs no fraction.
  half_level = i128(@lightness.whole) * @saturation.whole
  spread = i128(min(@lightness.part, @lightness.whole - @lightness.part)) * @saturation.part
  lowest = 510 * (i128(@lightness.part) * @saturation.whole - spread)
  chroma = 1020 * spread

  // This is chroma * rise, rounded down, without the product that would overflow.
  risen = chroma / rise.whole * rise.part + chroma % rise.whole * rise.part / rise.whole

  // The sum stays within the highest level, so it fits in a byte.
  prove 0 <= risen <= chroma
  prove 0 <= lowest and lowest + chroma <= 510 * half_level
  proof rounding_down_first_is_harmless(lowest, chroma, rise.part, rise.whole, half_level)
  u8((lowest + risen + half_level) / (2 * half_level))
}

pub type Primary = red | green | blue

pub spec fn Primary.level_in(self, color: Color) -> Int {
  match self {
    :red => color.red
    :green => color.green
    :blue => color.blue
  }
}

// A channel before it's rounded, from 0 to 255.
pub spec data Level { part: Int, whole: Int }

pub spec fn Level.is_exactly(self, level: Int) -> Bool { @part == level * @whole }

// A half rounds up.
pub spec fn Level.rounds_to(self, level: Int) -> Bool {
  -@whole < 2 * (level * @whole - @part) <= @whole
}

// The formula of CSS Color 4, section 7.1.
pub spec fn css_level(hsl: Hsl, primary: Primary) -> Level {
  (angle, turn) = if hsl.hue is some(hue) { (hue.part, hue.whole) } else { (0, 1) }
  level_at(hsl, css_slope(angle, turn, primary), turn)
}

// This is max(-1, min(k - 3, 9 - k, 1)), in units of 1 / turn.
pub spec fn css_slope(angle: Int, turn: Int, primary: Primary) -> Int {
  offset = match primary {
    :red => 0
    :green => 8
    :blue => 4
  }

  position = offset * turn + 12 * angle
  k = if position >= 12 * turn { position - 12 * turn } else { position }
  max(-turn, min(min(k - 3 * turn, 9 * turn - k), turn))
}

// This is 255 * (lightness - saturation * min(lightness, 1 - lightness) * slope / turn).
spec fn level_at(hsl: Hsl, slope: Int, turn: Int) -> Level {
  (s, l) = (hsl.saturation, hsl.lightness)
  Level {
    part: 255 * (l.part * s.whole * turn - s.part * min(l.part, l.whole - l.part) * slope),
    whole: l.whole * s.whole * turn,
  }
}
