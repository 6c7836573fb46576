// Lays out what the command prints about a palette.
import unicode
import ./color { Color }
import ./duplicates
import ./notation { Notation }
import ./palette { Palette }
import ./rewriting
import ./words

pub fn write(palette: Palette, notation: Notation, background: Color) -> Text {
  over_title = "Over {notation.write(background)} ({words.shade(background)})"
  [
    section("Colors", color_rows(palette, notation)),
    section("Duplicates", duplicate_rows(palette, notation)),
    section(over_title, translucent_rows(palette, notation, background)),
    "Palette in {notation.name}\n{rewriting.rewrite(palette, notation)}",
  ].join("\n")
}

fn section(title: Str, rows: [List<Text>]) -> Text {
  if rows.is_empty() { return "{title}\n  none\n" }

  var text = "{title}\n"
  for row in unicode.format_table(rows, []).lines() { text.add("  {row}\n") }
  text
}

fn color_rows(palette: Palette, notation: Notation) -> List<List<Text>> {
  palette.swatches.map(swatch => {
    [swatch.label(), notation.write(swatch.color), words.describe(swatch.color)]
  })
}

fn duplicate_rows(palette: Palette, notation: Notation) -> List<List<Text>> {
  duplicates.groups(palette.swatches).map(group => {
    [notation.write(group[0].color), group.map(swatch => swatch.label()).join(", ")]
  })
}

fn translucent_rows(palette: Palette, notation: Notation, background: Color) -> List<List<Text>> {
  palette.swatches.filter(swatch => not swatch.color.is_opaque()).map(swatch => {
    seen = swatch.color.over(background)
    [swatch.label(), notation.write(swatch.color), "->", notation.write(seen), words.shade(seen)]
  })
}
