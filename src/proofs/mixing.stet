part of mixing

// If neither color has more green than red, say, then nor does their mix. The long way around the
// circle would break that, and so would a hue that came from a gray. It leaves out two hues that
// are both tied, like yellow and blue, since those may be opposite.
pub proof fn a_mix_adds_no_tint(
  first: Color,
  second: Color,
  share: Share,
  more: Primary,
  less: Primary,
) {
  require lead(first, more, less) >= 0, lead(second, more, less) >= 0
  require lead(first, more, less) + lead(second, more, less) > 0
    or first.is_gray()
    or second.is_gray()
  claim lead(mix(first, second, share), more, less) >= 0

  mixed = mix_hsl(first, second, share)
  hsl.hue_ranks_channels(first, more, less)
  hsl.hue_ranks_channels(second, more, less)
  if Hsl.from_color(first).hue is some(from) and Hsl.from_color(second).hue is some(to) {
    mixed_hue_keeps_the_lead(from, to, mix_hues(from, to, share), more, less)
  }

  hsl.channels_follow_hue(mixed, mix(first, second, share).alpha, more, less)
}

// Unless it's all of the mix, a nearly gray color leaves the other's hue exactly as it is,
// whichever comes first. So even after rounding, no channel overtakes another, and equal ones stay
// equal.
pub proof fn a_near_gray_shifts_no_hue(
  gray: Color,
  color: Color,
  share: Share,
  more: Primary,
  less: Primary,
) {
  require looks_gray(gray), not looks_gray(color), share > 0

  spec rest = whole_mix - share
  claim mix_hsl(gray, color, share).hue == Hsl.from_color(color).hue
  claim mix_hsl(color, gray, rest).hue == Hsl.from_color(color).hue
  claim if lead(color, more, less) >= 0 {
    lead(mix(gray, color, share), more, less) >= 0 and lead(mix(color, gray, rest), more, less) >= 0
  }

  hsl.hue_ranks_channels(color, more, less)
  if lead(color, more, less) >= 0 {
    hsl.channels_follow_hue(mix_hsl(gray, color, share), mix(gray, color, share).alpha, more, less)
    hsl.channels_follow_hue(mix_hsl(color, gray, rest), mix(color, gray, rest).alpha, more, less)
  }
}

spec fn hue_lead(angle: Int, turn: Int, more: Primary, less: Primary) -> Int {
  css_slope(angle, turn, less) - css_slope(angle, turn, more)
}

proof fn mixed_hue_keeps_the_lead(
  from: Fraction,
  to: Fraction,
  hue: Fraction,
  more: Primary,
  less: Primary,
) {
  spec start = from.part * to.whole * whole_mix
  spec end = to.part * from.whole * whole_mix
  spec from_lead = hue_lead(from.part, from.whole, more, less)
  spec to_lead = hue_lead(to.part, to.whole, more, less)

  require hue.whole == from.whole * to.whole * whole_mix
  require distance(start, hue.part, hue.whole) + distance(hue.part, end, hue.whole)
    == distance(start, end, hue.whole)
  require from_lead >= 0, to_lead >= 0, from_lead + to_lead > 0

  claim hue_lead(hue.part, hue.whole, more, less) >= 0

  lead_scales(from, to.whole * whole_mix, start, hue.whole, more, less)
  lead_scales(to, from.whole * whole_mix, end, hue.whole, more, less)
  shorter_arc_keeps_the_lead(start, end, hue.part, hue.whole, more, less)
}

proof fn lead_scales(
  hue: Fraction,
  scale: Int,
  angle: Int,
  turn: Int,
  more: Primary,
  less: Primary,
) {
  require scale > 0, angle == hue.part * scale, turn == hue.whole * scale
  claim 0 <= angle <= turn
  claim hue_lead(angle, turn, more, less).sign() == hue_lead(hue.part, hue.whole, more, less).sign()

  hsl.slope_scales(hue.part, hue.whole, scale)
}

proof fn shorter_arc_keeps_the_lead(
  start: Int,
  end: Int,
  angle: Int,
  turn: Int,
  more: Primary,
  less: Primary,
) {
  require 0 <= start <= turn, 0 <= end <= turn, 0 <= angle <= turn
  require distance(start, angle, turn) + distance(angle, end, turn) == distance(start, end, turn)

  spec start_lead = hue_lead(start, turn, more, less)
  spec end_lead = hue_lead(end, turn, more, less)

  require start_lead >= 0, end_lead >= 0, start_lead + end_lead > 0

  claim hue_lead(angle, turn, more, less) >= 0
}
