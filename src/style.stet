// How a rewritten palette writes a color: in a notation, or as CSS's name where that's shorter.
import ./color { Color }
import ./notation { Notation }
import ./palette { Palette }

pub data Style { notation: Notation, prefers_names: Bool = false }

pub fn Style.write(self, color: Color, palette: Palette) -> Text {
  literal = @notation.write(color)
  if not @prefers_names { return literal }

  // Both are ASCII, so their sizes count characters.
  if palette.css_name(color) is some(name) and name.size < literal.size { name } else { literal }
}
