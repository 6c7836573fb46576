// Describes a color's lightness, hue and transparency in words.
import ./color { Color }
import ./fraction { Fraction }
import ./hsl { Hsl }

type Percent = Int where 0 <= it <= 100
type Degrees = Int where 0 <= it <= 360

// Returns a phrase such as "dark blue, opaque".
pub fn describe(color: Color) -> Text { "{shade(color)}, {transparency_word(color.alpha)}" }

// Returns a phrase such as "dark blue".
pub fn shade(color: Color) -> Text {
  exact = Hsl.from_color(color)
  if exact.lightness.part == 0 { return "black" }
  if exact.lightness.part == exact.lightness.whole { return "white" }

  lightness = whole_percent(exact.lightness)
  hue = exact.hue else return "{lightness_word(lightness)} gray"
  dullness = if whole_percent(exact.saturation) < 20 { "grayish " } else { "" }
  "{lightness_word(lightness)} {dullness}{hue_word(360 * hue.part / hue.whole, lightness)}"
}

fn whole_percent(amount: Fraction) -> Percent { 100 * amount.part / amount.whole }

table lightness_word(lightness: Percent) -> Str {
  0..=19   => "very dark"
  20..=39  => "dark"
  40..=59  => "medium"
  60..=79  => "light"
  80..=100 => "very light"
}

table hue_word(hue: Degrees, lightness: Percent) -> Str {
  0..=14    | _      => "red"
  15..=44   | 0..=40 => "brown"
  15..=44   | _      => "orange"
  45..=69   | 0..=34 => "olive"
  45..=69   | _      => "yellow"
  70..=99   | _      => "yellow-green"
  100..=159 | _      => "green"
  160..=194 | 0..=39 => "teal"
  160..=194 | _      => "cyan"
  195..=254 | _      => "blue"
  255..=284 | _      => "violet"
  285..=319 | 0..=39 => "purple"
  285..=319 | _      => "magenta"
  320..=344 | 0..=49 => "crimson"
  320..=344 | _      => "pink"
  345..=360 | 0..=74 => "red"
  345..=360 | _      => "pink"
}

table transparency_word(alpha: u8) -> Str {
  0         => "fully transparent"
  1..=25    => "nearly transparent"
  26..=101  => "mostly transparent"
  102..=153 => "half transparent"
  154..=229 => "mostly opaque"
  230..=254 => "nearly opaque"
  255       => "opaque"
}

test describe {
  Color(255, 0, 255, 64)    => "medium magenta, mostly transparent"
  Color(153, 0, 51, 192)    => "dark crimson, mostly opaque"
  Color(0, 0, 0, 0)         => "black, fully transparent"
  Color(1, 1, 1, 1)         => "very dark gray, nearly transparent"
  Color(254, 254, 254, 254) => "very light gray, nearly opaque"
  Color(255, 255, 255, 128) => "white, half transparent"
  Color(204, 136, 51)       => "medium orange, opaque"
}

test shade {
  Color(154, 205, 50)  => "medium yellow-green"
  Color(0, 255, 255)   => "medium cyan"
  Color(138, 43, 226)  => "medium violet"
  Color(255, 105, 180) => "light pink"
  Color(255, 0, 0)     => "medium red"
  Color(255, 0, 1)     => "medium red"
  Color(139, 69, 19)   => "dark brown"
  Color(207, 103, 14)  => "medium orange"
  Color(255, 255, 0)   => "medium yellow"
  Color(128, 128, 0)   => "dark olive"
  Color(144, 238, 144) => "light green"
  Color(0, 128, 128)   => "dark teal"
  Color(112, 128, 144) => "medium grayish blue"
  Color(17, 34, 68)    => "very dark blue"
  Color(128, 0, 128)   => "dark purple"
  Color(255, 192, 203) => "very light pink"
}
