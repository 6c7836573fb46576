// Writes a palette again with all of its colors in one style.
import ./line { join_lines }
import ./palette { Palette }
import ./style { Style }

pub fn rewrite(palette: Palette, style: Style) -> Text {
  spec colors = by_line(palette, written_colors(palette, style))
  claim result.bytes == range_list(0, palette.lines.size)
    .flat_map(at => palette.lines[at].with_value(colors[at]).bytes)

  with_values(palette, written_colors(palette, style))
}

fn written_colors(palette: Palette, style: Style) -> List<Text> {
  claim result.size == palette.swatches.size
  claim every at, swatch in palette.swatches { result[at] == style.write(swatch.color, palette) }

  palette.swatches.map(swatch => style.write(swatch.color, palette))
}

// Sets each swatch to its text in `values`. Names, spacing, comments and blank lines stay as they
// were.
pub fn with_values(palette: Palette, values: [Text]) -> Text {
  require values.size == palette.swatches.size

  spec placed = by_line(palette, values)
  claim result.bytes == range_list(0, palette.lines.size)
    .flat_map(at => palette.lines[at].with_value(placed[at]).bytes)

  join_lines(palette.lines, by_line(palette, values))
}

// Returns each line's value, which is empty if it has no swatch.
fn by_line(palette: Palette, values: [Text]) -> List<Text> {
  require values.size == palette.swatches.size

  claim result.size == palette.lines.size
  claim every at, swatch in palette.swatches { result[swatch.line_number - 1] == values[at] }
  claim every at, value in result {
    value.is_empty() or any swatch in palette.swatches { swatch.line_number == at + 1 }
  }

  var placed: List<Text> = List.filled(palette.lines.size, "")
  for at, swatch in palette.swatches { placed[swatch.line_number - 1] = values[at] }
  placed
}
