// Lays out what the command prints about a palette.
import unicode
import ./notation { Notation }
import ./palette { Palette }
import ./rewriting
import ./words

pub fn write(palette: Palette, notation: Notation) -> Text {
  [
    section("Colors", color_rows(palette, notation)),
    "Palette in {notation.name}\n{rewriting.rewrite(palette, notation)}",
  ].join("\n")
}

fn section(title: Str, rows: [List<Text>]) -> Text {
  if rows.is_empty() { return "{title}\n  none\n" }

  var text = "{title}\n"
  for row in unicode.format_table(rows, []).lines() { text.add("  {row}\n") }
  text
}

fn color_rows(palette: Palette, notation: Notation) -> List<List<Text>> {
  palette.swatches.map(swatch => {
    [swatch.label(), notation.write(swatch.color), words.describe(swatch.color)]
  })
}
