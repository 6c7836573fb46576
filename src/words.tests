// These tests move a color one level at a time, and list each place where its words change.

// Returns a list such as "0 red, 15 orange", with the first position of each run of one phrase.
fn edges(first: Int, last: Int, position: fn(Int) -> F64, phrase: fn(Int) -> Text) -> Text {
  changes = List
    .filled_by(last + 1 - first, index => first + index)
    .filter(step => { step == first or phrase(step) != phrase(step - 1) })

  changes.map(step => "{(10.0 * position(step)).round() / 10.0} {phrase(step)}").join(", ")
}

fn last_word(color: Color) -> Text { shade(color).words().last() else "" }

// Returns a fully saturated color whose highest and lowest channels add up to `total`.
fn vivid(half_degrees: Int, total: Int) -> Color {
  Hsl {
    hue: Fraction(half_degrees, 720),
    saturation: Fraction(1, 1),
    lightness: Fraction(total, 510),
  }.to_color(255)
}

fn percent_of_510(total: Int) -> F64 { F64(total) / 5.1 }

fn hue_edges(total: Int) -> Text {
  edges(0, 719, step => F64(step) / 2.0, step => last_word(vivid(step, total)))
}

// At both of these totals, half a degree is exactly one level.
test "the edges between hues, in degrees" {
  expect hue_edges(total: 120)
    == "0 red, 15 brown, 45 olive, 70 yellow-green, 100 green, 160 teal, 195 blue, 255 violet, "
      + "285 purple, 320 crimson, 345 red"
  expect hue_edges(total: 390)
    == "0 red, 15 orange, 45 yellow, 70 yellow-green, 100 green, 160 cyan, 195 blue, 255 violet, "
      + "285 magenta, 320 pink"
}

// Nearer to black or white than this, eight bits can't hold the hue.
fn names_by_lightness(degrees: Int) -> Text {
  edges(10, 500, percent_of_510, total => last_word(vivid(2 * degrees, total)))
}

test names_by_lightness {
  5   => "2 red"
  30  => "2 brown, 41.2 orange"
  60  => "2 olive, 35.1 yellow"
  85  => "2 yellow-green"
  130 => "2 green"
  180 => "2 teal, 40 cyan"
  225 => "2 blue"
  270 => "2 violet"
  300 => "2 purple, 40 magenta"
  330 => "2 crimson, 50 pink"
  352 => "2 red, 75.1 pink"
}

test "the edges of lightness, in percent" {
  expect edges(0, 510, percent_of_510, total => shade(vivid(480, total)))
    == "0 black, 0.2 very dark blue, 20 dark blue, 40 medium blue, 60 light blue, "
      + "80 very light blue, 100 white"
}

test "the edges between grays, in levels" {
  expect edges(0, 255, level => F64(level), level => shade(Color(u8(level), u8(level), u8(level))))
    == "0 black, 1 very dark gray, 51 dark gray, 102 medium gray, 153 light gray, "
      + "204 very light gray, 255 white"
}

test "a color is grayish below 20% saturation" {
  expect shade(Color(127, 127, 128)) == "medium grayish blue"
  expect shade(Color(102, 102, 152)) == "medium grayish blue"  // 19.7%
  expect shade(Color(102, 102, 153)) == "medium blue"          // exactly 20%
}

test "the edges of transparency, in levels" {
  expect edges(
    0,
    255,
    level => F64(level),
    level => { describe(Color(0, 0, 0, u8(level))).trim_prefix("black, ") },
  )
    == "0 fully transparent, 1 nearly transparent, 26 mostly transparent, 102 half transparent, "
      + "154 mostly opaque, 230 nearly opaque, 255 opaque"
}
