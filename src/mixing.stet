// Mixes two colors in HSL, as CSS's color-mix(in hsl, …) does, apart from nearly gray ones.
part proofs/mixing

import ./color { Color }
import ./fraction { Fraction }
import ./hsl { Hsl, Primary, css_level, css_slope }
import ./number

pub const whole_mix = 100 * number.one

// One color's part of a mix, in millionths of a percent.
pub type Share = Int where 0 <= it <= whole_mix

// `share` is the second color's, and the first has the rest.
pub fn mix(first: Color, second: Color, share: Share) -> Color {
  claim never panics

  // The channels are those of `mix_hsl`, rounded once, and the alpha is the nearest to the mean.
  claim result == mix_hsl(first, second, share).to_color(result.alpha)
  claim -whole_mix
    < 2 * ((result.alpha - first.alpha) * whole_mix - (second.alpha - first.alpha) * share)
    <= whole_mix

  alpha = Fraction(first.alpha * (whole_mix - share) + second.alpha * share, 255 * whole_mix)
  mix_hsl(first, second, share).to_color(alpha.to_byte())
}

fn mix_hsl(first: Color, second: Color, share: Share) -> Hsl {
  spec of_first = Hsl.from_color(first)
  spec of_second = Hsl.from_color(second)

  // If one part gives no hue, the mix has the other's. Otherwise the two hues are mixed.
  spec first_gives_none = gives_no_hue(first, second, share)
  spec second_gives_none = gives_no_hue(second, first, whole_mix - share)
  claim if first_gives_none { result.hue == of_second.hue }
  claim if second_gives_none { result.hue == of_first.hue }
  claim if not first_gives_none and not second_gives_none {
    of_first.hue is some(from)
      and of_second.hue is some(to)
      and result.hue == mix_hues(from, to, share)
  }

  // Saturation and lightness are means, weighted by share and opacity.
  spec weights = weights_of(first, second, share)
  claim is_mean(result.saturation, of_first.saturation, of_second.saturation, weights)
  claim is_mean(result.lightness, of_first.lightness, of_second.lightness, weights)

  (a, b) = (Hsl.from_color(first), Hsl.from_color(second))
  first_hue = if gives_hue(first, second, other_share: share) { a.hue } else { none }
  second_hue = if gives_hue(second, first, other_share: whole_mix - share) { b.hue } else { none }
  hue: Fraction? = match (first_hue, second_hue) {
    (some(from), some(to)) => mix_hues(from, to, share)
    else => first_hue else second_hue
  }

  weight = visible_share(first.alpha, second.alpha, share)
  prove weights == (weight.whole - weight.part, weight.part)
  Hsl {
    hue,
    saturation: interpolate(a.saturation, b.saturation, weight),
    lightness: interpolate(a.lightness, b.lightness, weight),
  }
}

// A gray has no hue to give. A nearly gray part's is mostly chance, so it mustn't turn a real one.
// But where the other part has no share, the mix is this part alone, and has to keep its hue.
fn gives_hue(part: Color, other: Color, other_share: Share) -> Bool {
  if part.is_gray() { return false }
  not part.is_nearly_gray() or other.is_nearly_gray() or other_share == 0
}

// A translucent color counts for less. If nothing in the mix is visible, the shares alone decide.
fn visible_share(first_alpha: u8, second_alpha: u8, share: Share) -> Fraction {
  visible = first_alpha * (whole_mix - share) + second_alpha * share
  if visible == 0 { Fraction(share, whole_mix) } else { Fraction(second_alpha * share, visible) }
}

fn interpolate(from: Fraction, to: Fraction, weight: Fraction) -> Fraction {
  proved require from.whole <= 510, to.whole <= 510, weight.whole <= 255 * whole_mix
  claim never panics
  claim is_mean(result, from, to, (weight.whole - weight.part, weight.part))

  part = from.part * to.whole * (weight.whole - weight.part) + to.part * from.whole * weight.part
  Fraction(part, from.whole * to.whole * weight.whole)
}

fn mix_hues(from: Fraction, to: Fraction, share: Share) -> Fraction {
  // The hue is on the shorter arc, when all three are measured in its own units.
  spec start = from.part * to.whole * whole_mix
  spec end = to.part * from.whole * whole_mix
  claim result.whole == from.whole * to.whole * whole_mix
  claim distance(start, result.part, result.whole) * whole_mix
    == distance(start, end, result.whole) * share
  claim distance(start, result.part, result.whole) + distance(result.part, end, result.whole)
    == distance(start, end, result.whole)

  turn = from.whole * to.whole
  angle = mix_angles(from.part * to.whole, to.part * from.whole, turn, share)
  Fraction(angle, turn * whole_mix)
}

// Goes `share` of the way between two angles on a circle of `turn` units. So that nothing is
// rounded, the result is on a circle of `turn * whole_mix` units.
fn mix_angles(from: Int, to: Int, turn: Int, share: Share) -> Int {
  require 0 <= from < turn and 0 <= to < turn

  // The result's distances from the two ends divide the shorter arc, in the ratio of the shares.
  spec apart = distance(from, to, turn)
  claim 0 <= result < turn * whole_mix
  claim distance(from * whole_mix, result, turn * whole_mix) == apart * share
  claim distance(result, to * whole_mix, turn * whole_mix) == apart * (whole_mix - share)

  var arc = to - from
  if 2 * arc > turn { arc -= turn } else if 2 * arc < -turn { arc += turn }
  (from * whole_mix + arc * share).floor_mod(turn * whole_mix)
}

spec fn gives_no_hue(part: Color, other: Color, other_share: Int) -> Bool {
  part.is_gray() or (looks_gray(part) and not looks_gray(other) and other_share > 0)
}

spec fn looks_gray(color: Color) -> Bool {
  every more: Primary, less: Primary { lead(color, more, less) <= 5 }
}

// How much more of one primary a color has than of another.
spec fn lead(color: Color, more: Primary, less: Primary) -> Int {
  more.level_in(color) - less.level_in(color)
}

spec fn distance(a: Int, b: Int, turn: Int) -> Int { min((a - b).abs(), turn - (a - b).abs()) }

spec fn weights_of(first: Color, second: Color, share: Share) -> (Int, Int) {
  visible = (first.alpha * (whole_mix - share), second.alpha * share)
  if visible == (0, 0) { (whole_mix - share, share) } else { visible }
}

spec fn is_mean(mean: Fraction, a: Fraction, b: Fraction, weights: (Int, Int)) -> Bool {
  opaque
  mean.part * a.whole * b.whole * (weights.0 + weights.1)
    == mean.whole * (a.part * b.whole * weights.0 + b.part * a.whole * weights.1)
}
