// Writes a palette again with all of its colors in one notation.
import printf
import ./line { Line }
import ./notation { Notation }
import ./palette { Palette }

// Names, spacing, comments and blank lines stay as they were.
pub fn rewrite(palette: Palette, notation: Notation) -> Text {
  spec colors = written_colors(palette, notation)
  claim result.bytes == range_list(0, palette.lines.size)
    .flat_map(at => rewrite_line(palette.lines[at], colors[at]).bytes)

  values = written_colors(palette, notation)
  var text = ""
  for index, line in palette.lines { text.add(rewrite_line(line, values[index])) }
  text
}

// Returns the text of each line's color, which is empty if it has none.
fn written_colors(palette: Palette, notation: Notation) -> List<Text> {
  claim result.size == palette.lines.size
  claim every swatch in palette.swatches {
    result[swatch.line_number - 1] == notation.write(swatch.color)
  }

  claim every at, value in result {
    value.is_empty() or any swatch in palette.swatches { swatch.line_number == at + 1 }
  }

  var values: List<Text> = List.filled(palette.lines.size, "")
  for swatch in palette.swatches {
    values[swatch.line_number - 1] = notation.write(swatch.color)
  }

  values
}

fn rewrite_line(line: Line, value: Str) -> Text {
  claim result.bytes
    == printable(line.lead).bytes + value.bytes + printable(line.tail).bytes + ['\n']

  "{printable(line.lead)}{value}{printable(line.tail)}\n"
}

// Other people write a shared palette's comments, so those mustn't be able to control a terminal.
// A form feed is read as a space, so any other stand-in for it would spoil its line.
fn printable(text: Str) -> Text {
  spaced = text.replace("\u{c}", " ")
  spaced.split('\t').map(piece => printf.replace_control_chars(piece)).join("\t")
}
