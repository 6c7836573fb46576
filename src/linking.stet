// Rewrites a palette so that changing one swatch still changes those that are made from it.
import ./color { Color }
import ./expression { Expression, Operand }
import ./mixing { whole_mix }
import ./number
import ./palette { Palette, Swatch }
import ./remark { Remark }
import ./rewriting
import ./style { Style }

pub fn link(palette: Palette, style: Style) -> Text {
  claim reads_back(result, palette)

  var values = linked_values(palette, palette.expressions(), style)
  for at, swatch in palette.swatches {
    line = palette.lines[swatch.line_number - 1]
    values[at] = line.drop_or_protect_byte_order_marks(values[at])
  }

  text = rewriting.with_values(palette, values)

  // People replace their palettes with this text, so stopping is better than changing a swatch.
  if not reads_back(text, palette) { panic("a linked palette doesn't read back") }
  text
}

// Returns the text that each swatch is set to.
fn linked_values(palette: Palette, expressions: [Expression], style: Style) -> List<Text> {
  require expressions.size == palette.swatches.size

  claim result.size == palette.swatches.size

  // A copy of a literal is set to its keeper's name, and any other line says what it did before.
  claim every at, set_to in expressions {
    if set_to is :single(:color(color)) {
      every keeper in 0..result.size {
        if keeper != at and is_keeper(palette.swatches, expressions, keeper, color) {
          result[at] == palette.swatches[keeper].name
        }
      }
    }
  }

  claim every at, set_to in expressions {
    result[at] == write_expression(set_to, palette, style)
      or (set_to is :single(:color(color)) and any keeper in 0..result.size {
        keeper != at and is_keeper(palette.swatches, expressions, keeper, color)
      })
  }

  keepers = find_keepers(palette.swatches, expressions)
  List.filled_by(palette.swatches.size, at => {
    set_to = expressions[at]
    if set_to is :single(:color(color)) and keepers.get(color) is some(keeper) and keeper != at {
      palette.swatches[keeper].label()
    } else {
      write_expression(set_to, palette, style)
    }
  })
}

// Finds the first swatch that has a name and is set to a literal, for each color that has one.
fn find_keepers(swatches: [Swatch], expressions: [Expression]) -> Map<Color, Int> {
  require expressions.size == swatches.size

  claim every color, at in result { is_keeper(swatches, expressions, at, color) }
  claim every at, set_to in expressions {
    if set_to is :single(:color(color)) and is_named_literal(swatches, expressions, at, color) {
      result.has(color)
    }
  }

  var keepers = Map<Color, Int>()
  for at, swatch in swatches {
    if swatch.name is not none and expressions[at] is :single(:color(color)) {
      if not keepers.has(color) { keepers[color] = at }
    }
  }

  keepers
}

fn write_expression(set_to: Expression, palette: Palette, style: Style) -> Text {
  match set_to {
    :single(operand) => write_operand(operand, palette, style)
    :mix(first, second, share) => {
      parts = [first, second].map(operand => write_operand(operand, palette, style)).join(", ")
      if 2 * share == whole_mix { "mix({parts})" } else { "mix({parts} {number.write(share)}%)" }
    }
  }
}

fn write_operand(operand: Operand, palette: Palette, style: Style) -> Text {
  match operand {
    :color(color) => style.write(color, palette)
    :name(name) => palette.spelling(name)
  }
}

// No swatch is set to a longer text for preferring names.
pub proof fn names_never_lengthen(palette: Palette, expressions: [Expression], style: Style) {
  require expressions.size == palette.swatches.size

  claim if linked_values(palette, expressions, style) returns values
      and linked_values(palette, expressions, Style { notation: style.notation }) returns plain {
    every at, value in values { value.size <= plain[at].size }
  }
}

// Whether the text has the same swatches as the palette, with no mistake and nothing clamped.
fn reads_back(text: Str, palette: Palette) -> Bool {
  var remarks = List<Remark>()
  found = Palette.parse(text, edit remarks)
  remarks.is_empty() and found?.swatches == palette.swatches
}

spec fn is_keeper(swatches: [Swatch], expressions: [Expression], at: Int, color: Color) -> Bool {
  is_named_literal(swatches, expressions, at, color)
    and every earlier in 0..at { not is_named_literal(swatches, expressions, earlier, color) }
}

spec fn is_named_literal(
  swatches: [Swatch],
  expressions: [Expression],
  at: Int,
  color: Color,
) -> Bool {
  0 <= at < min(swatches.size, expressions.size)
    and swatches[at].name is not none
    and expressions[at] == :single(:color(color))
}
