// How a rewritten palette writes a color: in a notation, or as CSS's name where that's shorter.
import ./color { Color }
import ./notation { Notation }
import ./palette { Palette }

pub data Style { notation: Notation, prefers_names: Bool = false }

pub fn Style.write(self, color: Color, palette: Palette) -> Text {
  spec plain = @notation.write(color)
  claim if not @prefers_names { result == plain }

  // Anything but the notation is shorter, and is the same color in this palette.
  claim result == plain or (result.size < plain.size and palette.color_said_by(result) == color)
  claim if @prefers_names and palette.css_name(color) is some(name) and name.size < plain.size {
    result == name
  }

  literal = @notation.write(color)
  if not @prefers_names { return literal }

  // Both are ASCII, so their sizes count characters.
  if palette.css_name(color) is some(name) and name.size < literal.size { name } else { literal }
}
