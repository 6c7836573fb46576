// Writes a color in its shortest faithful form in each notation.
import scan
import ./clamping { Clamp }
import ./color { Color }
import ./hex
import ./literal
import ./number
import ./shortest

pub type Notation = hex | rgb | hsl

pub fn Notation.write(self, color: Color) -> Text {
  claim reads_back(result, color)

  text = match self {
    :hex => "#{hex.write_digits(color)}"
    :rgb => "rgb({color.red} {color.green} {color.blue}{alpha_suffix(color)})"
    :hsl => write_hsl(color)
  }

  // People replace their palettes with this text, so stopping is better than changing a color.
  if not reads_back(text, color) { panic("a rewritten color doesn't read back") }
  text
}

fn write_hsl(color: Color) -> Text {
  numbers = shortest.hsl_numbers(color)
  hue = number.write(numbers.hue)
  saturation = number.write(numbers.saturation)
  lightness = number.write(numbers.lightness)
  "hsl({hue} {saturation}% {lightness}%{alpha_suffix(color)})"
}

fn alpha_suffix(color: Color) -> Text {
  if color.is_opaque() { "" } else { " / {number.write(shortest.alpha(color.alpha))}" }
}

// Whether the whole text is this color, with nothing clamped.
fn reads_back(text: Str, color: Color) -> Bool {
  var input = scan.new(text), clamps = List<Clamp>()
  found = literal.eat(edit input, edit clamps) catch _ { return false }
  found == color and input.is_at_end() and clamps.is_empty()
}
