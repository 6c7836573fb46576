// Rewrites all 16.7 million opaque colors in hsl(). Each has to read back, which `write` checks,
// and to have as few digits as any hsl() for it with up to three decimal places in all, which this
// finds by trying every one.
import /src/color { Color }
import /src/notation { Notation }

const color_count = 1 << 24

// Numbers are in thousandths of a degree or of a percent.
const turn = 360_000
const twelfth = turn / 12
const full = 100_000

// CSS Color 4's formula, in whole numbers. It's kept apart from the program's own on purpose.
fn css_channel(offset: Int, hue: Int, saturation: Int, lightness: Int) -> Int {
  k = (offset * twelfth + hue) % turn
  slope = min(k - 3 * twelfth, 9 * twelfth - k).clamp(-twelfth, twelfth)
  part = lightness * full * twelfth - saturation * min(lightness, full - lightness) * slope
  whole = full * full * twelfth
  (510 * part + whole) / (2 * whole)
}

// Counts the digits of 30, 30.2 or .5, with no zero that it can do without.
fn digits_of(thousandths: Int) -> u8 {
  whole = if thousandths < 1000 { "" } else { "{thousandths / 1000}" }
  places = [10, 100, 1000].count(unit => thousandths % unit != 0)
  u8(max(whole.size + places, 1))
}

// Records the color of every hsl() that has at most these decimal places.
fn mark_all(edit fewest: [u8], hue_places: Int, saturation_places: Int, lightness_places: Int) {
  digits = List.filled_by(turn, digits_of)
  for hue in 0..turn by 10.pow(3 - hue_places) {
    for saturation in 0..=full by 10.pow(3 - saturation_places) {
      for lightness in 0..=full by 10.pow(3 - lightness_places) {
        at = css_channel(0, hue, saturation, lightness) * 65_536
          + css_channel(8, hue, saturation, lightness) * 256
          + css_channel(4, hue, saturation, lightness)
        fewest[at] = min(fewest[at], digits[hue] + digits[saturation] + digits[lightness])
      }
    }
  }
}

fn main() -> u8 {
  var fewest = List.filled(color_count, u8.max_value())
  for hue_places in 0..=3 {
    for saturation_places in 0..=3 - hue_places {
      mark_all(edit fewest, hue_places, saturation_places, 3 - hue_places - saturation_places)
    }
  }

  for at, digits in fewest {
    text = Notation.hsl.write(Color(u8(at / 65_536), u8(at / 256 % 256), u8(at % 256)))
    if text.bytes.count(symbol => symbol.is_digit()) != digits {
      Console.print("{text} should have {digits} digits")
      return 1
    }
  }

  Console.print("Every color reads back, with the fewest digits.")
  0
}
