import colors
import random

fn parse(text: Str) -> Color {
  var input = scan.new(text), clamps = List<Clamp>()
  literal.eat(edit input, edit clamps) else fail input.error("not a color")
}

fn convert(text: Str, notation: Notation) -> Text { notation.write(parse(text)) }

test convert {
  "#CC8833FF", :hex => "#c83"
  "#c83", :rgb      => "rgb(204 136 51)"
  "#c830", :rgb     => "rgb(204 136 51 / 0)"
  "#cc883380", :rgb => "rgb(204 136 51 / .5)"
  "#cc883340", :rgb => "rgb(204 136 51 / .25)"
  "#cc8833fe", :rgb => "rgb(204 136 51 / .996)"
  "#cc8033", :hsl   => "hsl(30 60% 50%)"
  "#c83", :hsl      => "hsl(33.3 60% 50%)"
  "#000", :hsl      => "hsl(0 0% 0%)"
  "#fff3", :hsl     => "hsl(0 0% 100% / .2)"
  "#7f7f7f", :hsl   => "hsl(0 0% 49.8%)"
  "#ff0001", :hsl   => "hsl(359.8 100% 50%)"
}

test reads_back {
  "#f00", Color(255, 0, 0)          => true
  "#f00", Color(255, 0, 0, 254)     => false
  "#f00 and more", Color(255, 0, 0) => false
  "rgb(256 0 0)", Color(255, 0, 0)  => false
  "rgb(255 0", Color(255, 0, 0)     => false
}

test "a rewritten color reads back" (original: Color, notation: Notation) {
  expect parse(notation.write(original)) == original
}

test "the standard library reads hex and rgb() back too" (original: Color) {
  expected = colors.rgb(original.red, original.green, original.blue).with_alpha(original.alpha)
  expect colors.parse(Notation.hex.write(original)) == expected
  expect colors.parse(Notation.rgb.write(original)) == expected
}

// Red is exactly 25.5 and green 229.5. A reader that uses floats, as the standard library's does,
// may round such a channel down, so hsl() isn't compared with it.
test "an hsl() may rely on a half rounding up" {
  expect Notation.hsl.write(Color(26, 230, 83)) == "hsl(137 80% 50%)"
}

test "every gray and every alpha reads back" {
  level = u8(each(0..=255))
  original = Color(level, level, level, level)
  expect parse(each(Notation.all).write(original)) == original
}

fn digit_count(text: Str) -> Int { text.bytes.count(symbol => symbol.is_digit()) }

// Half of these are near 1, 10 or 100, where a number gains a digit.
fn draw_number(edit rng: random.Rng, top: F64) -> Text {
  value = if rng.below(2) == 0 {
    top * rng.float()
  } else {
    F64(10.pow(rng.below(3))) - rng.float()
  }

  text = value.to_fixed(rng.below(4))
  if text.starts_with("0.") { text[1..] } else { text }
}

test "no hsl() for a color has fewer digits than its rewrite" (seed: u64) {
  var rng = random.new(seed)
  for _ in 0..400 {
    hue = draw_number(edit rng, 360.0)
    saturation = draw_number(edit rng, 100.0)
    lightness = draw_number(edit rng, 100.0)
    typed = "hsl({hue} {saturation}% {lightness}%)"
    expect digit_count(convert(typed, :hsl)) <= digit_count(typed)
  }
}

// Some of these are too rare for random colors to find. slow/every_color.stet shows that none of
// them can do with fewer digits.
test "each way to spend decimal places is used where it's needed" {
  shortest_form = each(
    "hsl(135 17% 57%)",
    "hsl(314 88% 26.7%)",
    "hsl(266 26.5% 52%)",
    "hsl(269.5 88% 51%)",
    "hsl(354 87.4% 26.7%)",
    "hsl(109.5 92% 68.6%)",
    "hsl(273.4 85.5% 46%)",
    "hsl(286 85% 59.47%)",
    "hsl(263.5 92.5% 58.2%)",
  )

  expect convert(shortest_form, :hsl) == shortest_form
}

test "a rewrite doesn't add a digit before the point" {
  typed = each("hsl(147 99.6% 53%)", "hsl(9 27% 18.2%)", "hsl(0 99% .4%)")
  expect convert(typed, :hsl).size == typed.size
}
