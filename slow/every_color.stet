// Rewrites all 16.7 million opaque colors in hsl(). Each has to read back, which `write` checks,
// and to have as few decimal places as any hsl() for it, which this finds by trying them all.
import /src/color { Color }
import /src/notation { Notation }

const color_count = 1 << 24

// Numbers are in hundredths of a degree or of a percent.
const turn = 36_000
const twelfth = turn / 12
const full = 10_000

// CSS Color 4's formula, in whole numbers. It's kept apart from the program's own on purpose.
fn css_channel(offset: Int, hue: Int, saturation: Int, lightness: Int) -> Int {
  k = (offset * twelfth + hue) % turn
  slope = min(k - 3 * twelfth, 9 * twelfth - k).clamp(-twelfth, twelfth)
  part = lightness * full * twelfth - saturation * min(lightness, full - lightness) * slope
  whole = full * full * twelfth
  (510 * part + whole) / (2 * whole)
}

// Records the color of every hsl() that has these decimal places.
fn mark_all(edit fewest: [u8], hue_places: Int, saturation_places: Int, lightness_places: Int) {
  total = u8(hue_places + saturation_places + lightness_places)
  for hue in 0..turn by 10.pow(2 - hue_places) {
    for saturation in 0..=full by 10.pow(2 - saturation_places) {
      for lightness in 0..=full by 10.pow(2 - lightness_places) {
        at = css_channel(0, hue, saturation, lightness) * 65_536
          + css_channel(8, hue, saturation, lightness) * 256
          + css_channel(4, hue, saturation, lightness)
        fewest[at] = min(fewest[at], total)
      }
    }
  }
}

fn decimal_places(text: Str) -> Int {
  text.words().map(word => (word.cut('.').1 else "").bytes.count(byte => byte.is_digit())).sum()
}

fn main() -> u8 {
  var fewest = List.filled(color_count, u8(3))
  for hue_places in 0..=2 {
    for saturation_places in 0..=2 - hue_places {
      for lightness_places in 0..=2 - hue_places - saturation_places {
        mark_all(edit fewest, hue_places, saturation_places, lightness_places)
      }
    }
  }

  for at, places in fewest {
    text = Notation.hsl.write(Color(u8(at / 65_536), u8(at / 256 % 256), u8(at % 256)))
    if decimal_places(text) != places {
      Console.print("{text} should have {places} decimal places")
      return 1
    }
  }

  Console.print("Every color reads back, with the fewest decimal places.")
  0
}
