// Writes a palette again with all of its colors in one notation.
import printf
import ./notation { Notation }
import ./palette { Palette }

// Names, spacing, comments and blank lines stay as they were.
pub fn rewrite(palette: Palette, notation: Notation) -> Text {
  var values: List<Text> = List.filled(palette.lines.size, "")
  for swatch in palette.swatches {
    values[swatch.line_number - 1] = notation.write(swatch.color)
  }

  var text = ""
  for index, line in palette.lines {
    text.add("{printable(line.lead)}{values[index]}{printable(line.tail)}\n")
  }

  text
}

// Other people write a shared palette's comments, so those mustn't be able to control a terminal.
// A form feed is read as a space, so any other stand-in for it would spoil its line.
fn printable(text: Str) -> Text {
  spaced = text.replace("\u{c}", " ")
  spaced.split('\t').map(piece => printf.replace_control_chars(piece)).join("\t")
}
