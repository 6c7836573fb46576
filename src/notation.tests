import colors
import random

fn parse(text: Str) -> Color {
  var input = scan.new(text), clamps = List<Clamp>()
  literal.eat(edit input, edit clamps) else fail input.error("not a color")
}

fn convert(text: Str, notation: Notation) -> Text { notation.write(parse(text)) }

test convert {
  "#CC8833FF", :hex => "#c83"
  "#c83", :rgb      => "rgb(204 136 51)"
  "#c830", :rgb     => "rgb(204 136 51 / 0)"
  "#cc883380", :rgb => "rgb(204 136 51 / .5)"
  "#cc883340", :rgb => "rgb(204 136 51 / .25)"
  "#cc8833fe", :rgb => "rgb(204 136 51 / .996)"
  "#cc8033", :hsl   => "hsl(30 60% 50%)"
  "#c83", :hsl      => "hsl(33.3 60% 50%)"
  "#000", :hsl      => "hsl(0 0% 0%)"
  "#fff3", :hsl     => "hsl(0 0% 100% / .2)"
  "#7f7f7f", :hsl   => "hsl(0 0% 49.8%)"
  "#ff0001", :hsl   => "hsl(359.8 100% 50%)"
}

test reads_back {
  "#f00", Color(255, 0, 0)          => true
  "#f00", Color(255, 0, 0, 254)     => false
  "#f00 and more", Color(255, 0, 0) => false
  "rgb(256 0 0)", Color(255, 0, 0)  => false
  "rgb(255 0", Color(255, 0, 0)     => false
}

test "a rewritten color reads back" (original: Color, notation: Notation) {
  expect parse(notation.write(original)) == original
}

test "the standard library reads hex and rgb() back too" (original: Color) {
  expected = colors.rgb(original.red, original.green, original.blue).with_alpha(original.alpha)
  expect colors.parse(Notation.hex.write(original)) == expected
  expect colors.parse(Notation.rgb.write(original)) == expected
}

// Red is exactly 25.5 and green 229.5. A reader that uses floats, as the standard library's does,
// may round such a channel down, so hsl() isn't compared with it.
test "an hsl() may rely on a half rounding up" {
  expect Notation.hsl.write(Color(26, 230, 83)) == "hsl(137 80% 50%)"
}

test "every gray and every alpha reads back" {
  level = u8(each(0..=255))
  original = Color(level, level, level, level)
  expect parse(each(Notation.all).write(original)) == original
}

fn decimal_places(text: Str) -> Int {
  var count = 0, is_after_point = false
  for symbol in text.bytes {
    if not symbol.is_digit() {
      is_after_point = symbol == '.'
    } else if is_after_point {
      count += 1
    }
  }

  count
}

test "no hsl() for a color has fewer decimal places than its rewrite" (seed: u64) {
  var rng = random.new(seed)
  for _ in 0..50 {
    hue = (360.0 * rng.float()).to_fixed(rng.below(3))
    saturation = (100.0 * rng.float()).to_fixed(rng.below(3))
    lightness = (100.0 * rng.float()).to_fixed(rng.below(3))
    typed = "hsl({hue} {saturation}% {lightness}%)"
    expect decimal_places(convert(typed, :hsl)) <= decimal_places(typed)
  }
}

// Some of these are too rare for random colors to find. slow/every_color.stet shows that none of
// them can do with fewer places.
test "each way to spend decimal places is used where it's needed" {
  shortest_form = each(
    "hsl(135 17% 57%)",
    "hsl(314 88% 26.7%)",
    "hsl(266 26.5% 52%)",
    "hsl(269.5 88% 51%)",
    "hsl(354 87.4% 26.7%)",
    "hsl(109.5 92% 68.6%)",
    "hsl(273.4 85.5% 46%)",
    "hsl(286 85% 59.47%)",
    "hsl(263.5 92.5% 58.2%)",
  )

  expect convert(shortest_form, :hsl) == shortest_form
}

test "a rewrite doesn't add a digit before the point" {
  typed = each("hsl(147 99.6% 53%)", "hsl(9 27% 18.2%)", "hsl(0 99% .4%)")
  expect convert(typed, :hsl).size == typed.size
}
