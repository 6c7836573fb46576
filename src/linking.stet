// Rewrites a palette so that changing one swatch still changes those that are made from it.
import ./expression { Expression, Operand }
import ./mixing { whole_mix }
import ./notation { Notation }
import ./number
import ./palette { Palette, Remark }
import ./rewriting

pub fn link(palette: Palette, notation: Notation) -> Text {
  claim reads_back(result, palette)

  values = palette.expressions.map(set_to => write_expression(set_to, palette, notation))
  text = rewriting.with_values(palette, values)

  // People replace their palettes with this text, so stopping is better than changing a swatch.
  if not reads_back(text, palette) { panic("a linked palette doesn't read back") }
  text
}

fn write_expression(set_to: Expression, palette: Palette, notation: Notation) -> Text {
  match set_to {
    :single(operand) => write_operand(operand, palette, notation)
    :mix(first, second, share) => {
      parts = [first, second].map(operand => write_operand(operand, palette, notation)).join(", ")
      if 2 * share == whole_mix { "mix({parts})" } else { "mix({parts} {number.write(share)}%)" }
    }
  }
}

fn write_operand(operand: Operand, palette: Palette, notation: Notation) -> Text {
  match operand {
    :color(color) => notation.write(color)
    :name(name) => palette.spelling(name)
  }
}

// Whether the text has the same swatches as the palette, with no mistake and nothing clamped.
fn reads_back(text: Str, palette: Palette) -> Bool {
  var remarks = List<Remark>()
  found = Palette.parse(text, edit remarks)
  remarks.is_empty() and found?.swatches == palette.swatches
}
