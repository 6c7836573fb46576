// Finds the numbers with the fewest decimal places that still stand for a color.
import ./color { Color }
import ./fraction { Fraction }
import ./hsl { Hsl }
import ./literal { full_turn }
import ./number { one }

const hundred = 100 * one

// Returns the alpha in millionths. Three places are always enough for 256 levels.
pub fn alpha(level: u8) -> Int {
  claim 0 <= result <= one and Fraction(result, one).to_byte() == level

  tenths = nearest_alpha(level, step: one / 10)
  if Fraction(tenths, one).to_byte() == level { return tenths }

  hundredths = nearest_alpha(level, step: one / 100)
  if Fraction(hundredths, one).to_byte() == level { return hundredths }

  nearest_alpha(level, step: one / 1000)
}

fn nearest_alpha(level: Int, step: Int) -> Int { (2 * level * (one / step) + 255) / 510 * step }

pub proof fn no_alpha_has_fewer_places(level: u8, other: Int) {
  require 0 <= other <= one and Fraction(other, one).to_byte() == level

  claim if other % 1_000_000 == 0 { alpha(level) % 1_000_000 == 0 }
  claim if other % 100_000 == 0 { alpha(level) % 100_000 == 0 }
  claim if other % 10_000 == 0 { alpha(level) % 10_000 == 0 }
}

// The three numbers of an hsl(), in millionths of a degree or of a percent.
pub data HslNumbers { hue: Int, saturation: Int, lightness: Int }

fn HslNumbers.reads_as(self, color: Color) -> Bool {
  exact = Hsl {
    hue: Fraction(@hue, full_turn),
    saturation: Fraction(@saturation, hundred),
    lightness: Fraction(@lightness, hundred),
  }

  exact.to_color(color.alpha) == color
}

// Decimal places for hue, saturation and lightness: every way to spend up to two, and then one
// each, which is enough for any color.
const place_choices = [
  (0, 0, 0),
  (0, 0, 1),
  (0, 1, 0),
  (1, 0, 0),
  (0, 1, 1),
  (1, 0, 1),
  (1, 1, 0),
  (0, 0, 2),
  (0, 2, 0),
  (2, 0, 0),
  (1, 1, 1),
]

// Rounding each number alone isn't enough, since an error in one can make up for an error in
// another. So this tries them together.
pub fn hsl_numbers(color: Color) -> HslNumbers {
  claim result.reads_as(color)

  exact = Hsl.from_color(color)
  for (hue_places, saturation_places, lightness_places) in place_choices {
    lightnesses = candidates(exact.lightness, hundred, lightness_places)
    if lightnesses.is_empty() { continue }

    var hues: List<Int> = [0], saturations: List<Int> = [0]
    if exact.hue is some(exact_hue) {
      hues = candidates(exact_hue, full_turn, hue_places)
      saturations = candidates(exact.saturation, hundred, saturation_places)
    }

    for hue in hues {
      for saturation in saturations {
        for lightness in lightnesses {
          numbers = HslNumbers { hue, saturation, lightness }
          if numbers.reads_as(color) { return numbers }
        }
      }
    }
  }

  panic("one decimal place in each number is enough for any color")
}

// Lists the numbers from 0 to `top` that could stand for `exact`, nearest first. Moving every
// channel by half a level moves `exact` by one part at most, so nothing further away reads back.
fn candidates(exact: Fraction, top: Int, places: Int) -> List<Int> {
  step = one / 10.pow(places)
  step_count = top / step
  first = (max(exact.part - 1, 0) * step_count).ceil_div(exact.whole)
  last = min(exact.part + 1, exact.whole) * step_count / exact.whole

  var numbers = List.filled_by(last + 1 - first, index => (first + index) * step)
  numbers.sort_by(number => (number * exact.whole - exact.part * top).abs())
  numbers
}
