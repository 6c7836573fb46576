// Lays out what the command prints about a palette.
import unicode
import ./color { Color }
import ./duplicates
import ./near { Pair, Reach }
import ./notation { Notation }
import ./palette { Palette }
import ./words

pub fn write(
  palette: Palette,
  notation: Notation,
  background: Color,
  near_limit: Reach?,
  rewritten: Str,
) -> Text {
  var sections: List<Text> = [
    section("Colors", color_rows(palette, notation)),
    section("Duplicates", duplicate_rows(palette, notation)),
  ]

  if near_limit is some(limit) {
    sections.push(section("Near duplicates (within {limit})", near_rows(palette, notation, limit)))
  }

  over_title = "Over {notation.write(background)} ({words.shade(background)})"
  sections.push(section(over_title, translucent_rows(palette, notation, background)))
  sections.push("Palette in {notation.name}\n{rewritten}")
  sections.join("\n")
}

// A name that's wider than a terminal sticks out of its column, or it would pad every other row.
const max_aligned_width = 80

// This doesn't use unicode.format_table, which would drop a name's direction marks.
fn section(title: Str, rows: [List<Text>]) -> Text {
  if rows.is_empty() { return "{title}\n  none\n" }

  // The last column isn't padded.
  last = rows[0].size - 1
  widths = List.filled_by(last, column => {
    cell_widths = rows.map(row => unicode.display_width(row[column]))
    cell_widths.filter(width => width <= max_aligned_width).max() else 0
  })

  var text = "{title}\n"
  for row in rows {
    for column, width in widths { text.add("  {unicode.pad_end(row[column], width)}") }
    text.add("  {row[last]}\n")
  }

  text
}

fn color_rows(palette: Palette, notation: Notation) -> List<List<Text>> {
  palette.swatches.map(swatch => {
    [swatch.label(), notation.write(swatch.color), words.describe(swatch.color)]
  })
}

fn duplicate_rows(palette: Palette, notation: Notation) -> List<List<Text>> {
  duplicates.groups(palette.swatches).map(group => {
    [notation.write(group[0].color), group.map(swatch => swatch.label()).join(", ")]
  })
}

fn near_rows(palette: Palette, notation: Notation, limit: Reach) -> List<List<Text>> {
  near.pairs(palette.swatches, limit).map((Pair { swatch, earlier }) => {
    distance = swatch.color.distance(earlier.color)
    [
      swatch.label(),
      notation.write(swatch.color),
      "{distance} from {earlier.label()}, {notation.write(earlier.color)}",
    ]
  })
}

fn translucent_rows(palette: Palette, notation: Notation, background: Color) -> List<List<Text>> {
  palette.swatches.filter(swatch => not swatch.color.is_opaque()).map(swatch => {
    seen = swatch.color.over(background)
    [swatch.label(), notation.write(swatch.color), "->", notation.write(seen), words.shade(seen)]
  })
}
