// Finds the numbers with the fewest digits that still stand for a color.
import ./color { Color }
import ./fraction { Fraction }
import ./hsl { Hsl }
import ./literal { full_turn }
import ./number { one }

const hundred = 100 * one

// Returns the alpha in millionths. Three places are always enough for 256 levels.
pub fn alpha(level: u8) -> Int {
  claim 0 <= result <= one and Fraction(result, one).to_byte() == level

  tenths = nearest_alpha(level, step: one / 10)
  if Fraction(tenths, one).to_byte() == level { return tenths }

  hundredths = nearest_alpha(level, step: one / 100)
  if Fraction(hundredths, one).to_byte() == level { return hundredths }

  nearest_alpha(level, step: one / 1000)
}

fn nearest_alpha(level: Int, step: Int) -> Int { (2 * level * (one / step) + 255) / 510 * step }

pub proof fn no_alpha_has_fewer_places(level: u8, other: Int) {
  require 0 <= other <= one and Fraction(other, one).to_byte() == level

  claim if other % 1_000_000 == 0 { alpha(level) % 1_000_000 == 0 }
  claim if other % 100_000 == 0 { alpha(level) % 100_000 == 0 }
  claim if other % 10_000 == 0 { alpha(level) % 10_000 == 0 }
}

// The three numbers of an hsl(), in millionths of a degree or of a percent.
pub data HslNumbers { hue: Int, saturation: Int, lightness: Int }

fn HslNumbers.reads_as(self, color: Color) -> Bool {
  exact = Hsl {
    hue: Fraction(@hue, full_turn),
    saturation: Fraction(@saturation, hundred),
    lightness: Fraction(@lightness, hundred),
  }

  exact.to_color(color.alpha) == color
}

fn HslNumbers.digit_count(self) -> Int {
  digit_count(@hue) + digit_count(@saturation) + digit_count(@lightness)
}

// Decimal places for hue, saturation and lightness. Between forms with as many digits, the earlier
// choice wins. No color is any shorter with a choice that isn't here.
const place_choices = [
  (0, 0, 0),
  (0, 0, 1),
  (0, 1, 0),
  (1, 0, 0),
  (0, 1, 1),
  (1, 0, 1),
  (1, 1, 0),
  (0, 0, 2),
  (1, 1, 1),
]

// One decimal place in each number is enough for any color, as in hsl(263.5 92.5% 58.2%).
const max_digits = 10

// Rounding each number alone isn't enough, since an error in one can make up for an error in
// another. So this tries them together.
pub fn hsl_numbers(color: Color) -> HslNumbers {
  claim result.reads_as(color)

  exact = Hsl.from_color(color)
  (hues, saturations) = if exact.hue is some(hue) {
    (Window.around(hue, full_turn), Window.around(exact.saturation, hundred))
  } else {
    (only_zero, only_zero)
  }

  lightnesses = Window.around(exact.lightness, hundred)
  for digits in 3..=max_digits {
    for (hue_places, saturation_places, lightness_places) in place_choices {
      spare = digits
        - hues.fewest_digits(hue_places)
        - saturations.fewest_digits(saturation_places)
        - lightnesses.fewest_digits(lightness_places)
      if spare < 0 { continue }

      lightness_candidates = lightnesses.candidates(lightness_places, spare)
      if lightness_candidates.is_empty() { continue }

      saturation_candidates = saturations.candidates(saturation_places, spare)
      for hue in hues.candidates(hue_places, spare) {
        for saturation in saturation_candidates {
          for lightness in lightness_candidates {
            numbers = HslNumbers { hue, saturation, lightness }
            if numbers.digit_count() == digits and numbers.reads_as(color) { return numbers }
          }
        }
      }
    }
  }

  panic("one decimal place in each number is enough for any color")
}

// The numbers that could stand for the fraction `exact` of `top`.
data Window { exact: Fraction, top: Int, low: Int, high: Int }

const only_zero = Window { exact: Fraction(0, 1), top: 0, low: 0, high: 0 }

// Moving every channel by half a level moves `exact` by one part at most, so nothing further away
// reads back.
fn Window.around(exact: Fraction, top: Int) -> Window {
  low = (max(exact.part - 1, 0) * top).ceil_div(exact.whole)
  high = min(exact.part + 1, exact.whole) * top / exact.whole
  Window { exact, top, low, high }
}

fn Window.fewest_digits(self, places: Int) -> Int { digits_with(@low, places) }

// Lists the window's numbers with this many places, nearest first. It leaves out those that need
// more than `spare` extra digits, or a color near white would have millions of forms to try.
fn Window.candidates(self, places: Int, spare: Int) -> List<Int> {
  step = one / 10.pow(places)
  first = @low.ceil_div(step)
  last = min(@high / step, 10.pow(@fewest_digits(places) + spare) - 1)

  var numbers = List.filled_by(last + 1 - first, index => (first + index) * step)
  numbers.sort_by(number => (number * @exact.whole - @exact.part * @top).abs())
  numbers
}

fn digit_count(value: Int) -> Int {
  var places = 0, rest = value % one
  while rest > 0 {
    places += 1
    rest = rest * 10 % one
  }

  digits_with(value, places)
}

// A number below 1 is written with no 0 before its point.
fn digits_with(value: Int, places: Int) -> Int {
  before_point = [one, 10 * one, hundred].count(power => value >= power)
  max(before_point + places, 1)
}
