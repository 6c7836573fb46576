part of hsl

pub proof fn a_color_comes_back(color: Color) {
  claim Hsl.from_color(color).to_color(color.alpha) == color
}

// In the units that `from_color` uses, a channel's slope says how far it is below the lightness.
proof fn level_from_slope(hsl: Hsl, slope: Int, level: Int) {
  require hsl.lightness.whole == 510
  require hsl.saturation.whole == min(hsl.lightness.part, 510 - hsl.lightness.part)
  require slope == 6 * (hsl.lightness.part - 2 * level)
  claim level_at(hsl, slope, 6 * hsl.saturation.part).is_exactly(level)
}

proof fn rounding_down_first_is_harmless(
  lowest: Int,
  chroma: Int,
  part: Int,
  whole: Int,
  half: Int,
) {
  require lowest >= 0, chroma >= 0, part >= 0, whole > 0, half > 0

  spec risen = chroma / whole * part + chroma % whole * part / whole
  spec level = (lowest + risen + half) / (2 * half)
  claim -half * whole < 2 * level * half * whole - (lowest * whole + chroma * part) <= half * whole

  prove chroma * part == chroma / whole * part * whole + chroma % whole * part
}

// A primary's slope falls as its level rises.
pub proof fn hue_ranks_channels(color: Color, a: Primary, b: Primary) {
  claim if Hsl.from_color(color).hue is some(hue) {
    css_slope(hue.part, hue.whole, b) - css_slope(hue.part, hue.whole, a)
      == 12 * (a.level_in(color) - b.level_in(color))
  }

  claim if color.is_gray() { Hsl.from_color(color).saturation.part == 0 }
}

pub proof fn channels_follow_hue(hsl: Hsl, alpha: u8, a: Primary, b: Primary) {
  require hsl.saturation.part == 0
    or (hsl.hue is some(hue)
      and css_slope(hue.part, hue.whole, a) <= css_slope(hue.part, hue.whole, b))
  claim a.level_in(hsl.to_color(alpha)) >= b.level_in(hsl.to_color(alpha))

  color = hsl.to_color(alpha)
  rounding_keeps_order(css_level(hsl, a), css_level(hsl, b), a.level_in(color), b.level_in(color))
}

proof fn rounding_keeps_order(high: Level, low: Level, high_level: Int, low_level: Int) {
  require high.whole == low.whole, high.part >= low.part
  require high.rounds_to(high_level), low.rounds_to(low_level)
  claim high_level >= low_level
}

pub proof fn slope_scales(angle: Int, turn: Int, scale: Int) {
  require scale > 0
  claim every primary: Primary {
    css_slope(angle * scale, turn * scale, primary) == css_slope(angle, turn, primary) * scale
  }
}
