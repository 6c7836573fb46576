// A palette that has been read without a mistake: its lines, its swatches and their names.
import ./clamping { Amount, Clamp }
import ./color { Color }
import ./css
import ./entry { finds_every_name, name_on, read_entries, swatch_lines }
import ./expression { Expression, expression_in }
import ./line { Line, split_lines }
import ./naming { Name, NameIndex, is_alike_to_another }
import ./remark { Remark, has_mistake, reports_every_clamp }
import ./resolving { meaning, operand_meaning, resolve }

pub data Swatch { line_number: Int, name: Text?, color: Color }

pub fn Swatch.label(self) -> Text { @name else "(line {@line_number})" }

pub type Palette {
  pub readonly lines: List<Line>,
  pub readonly swatches: List<Swatch>,
  names: NameIndex,
}
  // No two swatches share a line.
  claim every at, swatch in @swatches {
    1 <= swatch.line_number <= @lines.size
      and every earlier in @swatches[..at] { earlier.line_number < swatch.line_number }
  }

pub data BadColor { message: Text }

// Adds a remark for each clamp and each mistake, and returns none if there's a mistake.
pub fn Palette.parse(text: Str, edit remarks: List<Remark>) -> Palette? {
  claim reports_every_clamp(remarks)

  // A palette is refused exactly when a mistake is reported.
  claim (result is none) == has_mistake(remarks)

  // Otherwise each line with more than a comment is one swatch.
  claim if result is some(parsed) { parsed.lines == split_lines(text) }
  claim if result is some(parsed) {
    parsed.swatches.map(swatch => swatch.line_number - 1) == swatch_lines(parsed.lines)
  }

  // Nothing is guessed: a swatch has the name and the color that its line gives it.
  claim if result is some(parsed) {
    every at, swatch in parsed.swatches {
      parsed.has_as_written(at, parsed.lines[swatch.line_number - 1])
    }
  }

  // A name stands only for the swatch that has it.
  claim if result is some(parsed) {
    every key, at in parsed.names.positions {
      0 <= at < parsed.swatches.size
        and name_on(parsed.lines[parsed.swatches[at].line_number - 1])?.key == key
    }
  }

  // No line gets CSS's color for a name that's alike to another swatch's.
  claim if result is some(parsed) {
    every at, swatch in parsed.swatches {
      not parsed.uses_alike_name(parsed.lines[swatch.line_number - 1].value, own: at)
    }
  }

  lines = split_lines(text)
  (entries, names) = read_entries(lines, edit remarks)
  resolved = resolve(entries, names, edit remarks)
  remarks.sort_by(remark => remark.line_number)
  if remarks.any(remark => remark.finding is :mistake(_)) { return none }

  swatches = List.filled_by(entries.size, at => Swatch {
    line_number: entries[at].line_number,
    name: entries[at].name?.text,
    color: resolved[at] else panic("only a mistake leaves a swatch unresolved"),
  })

  prove resolved == swatches.map(swatch => some(swatch.color))
  prove finds_every_name(names.positions, entries, lines)
  Palette { lines, swatches, names }
}

// Works out a color that's given outside the palette, and may use its names.
pub fn Palette.evaluate(self, text: Str, edit clamps: List<Clamp>) -> Color {
  proved require clamps.is_empty()

  claim every Amount.within(_, _, recorded) returned _ { recorded.is_prefix_of(clamps) }
  claim if succeeds {
    @color_said_by(text) == result and not @uses_alike_name(text, own: none)
  }

  claim if fails {
    @color_said_by(text) is none or @uses_alike_name(text, own: none)
  }

  parsed = expression.parse(text, edit clamps) catch e { fail BadColor { message: e.message } }
  used = parsed.names()
  errors = @names.unknown_name_errors(used) + @names.alike_name_errors(used, own: none)
  if errors.first() is some(message) { fail BadColor { message } }

  prove expression_in(text) == parsed
  prove every name: Name {
    if @names.positions.get(name.key) is some(at) and 0 <= at < @swatches.size {
      operand_meaning(:name(name), @names.positions, @swatches.map(swatch => some(swatch.color)))
        == @swatches[at].color
    }
  }

  parsed.evaluate(name => @names.color_of(name, at => @swatches[at].color))
    else panic("every name was just found")
}

// Returns what each swatch is set to. Keeping these from `parse` would slow down every run.
pub fn Palette.expressions(self) -> List<Expression> {
  claim result.size == @swatches.size
  claim every at, swatch in @swatches {
    expression_in(@lines[swatch.line_number - 1].value) == result[at]
  }

  @swatches.map(swatch => {
    expression_in(@lines[swatch.line_number - 1].value) else panic("each line was read before")
  })
}

// Spells a name as its swatch does. One of CSS's is in lower case.
pub fn Palette.spelling(self, name: Name) -> Text {
  if @names.position_of(name) is some(at) { @swatches[at].label() } else { name.key }
}

// Returns the first of CSS's names for this color that isn't alike to a swatch's.
pub fn Palette.css_name(self, color: Color) -> Text? {
  claim if result is some(text) { @color_said_by(text) == color }

  // It never ties a swatch to another, or to itself.
  claim if result is some(text) {
    expression_in(text) is some(:single(:name(name))) and not @names.positions.has(name.key)
  }

  // Nor is it an error on any line.
  claim if result is some(text) { not @uses_alike_name(text, own: none) }

  css.names_of(color).first_where(text => @reads_as_css_name(text, color))
}

fn Palette.reads_as_css_name(self, text: Str, color: Color) -> Bool {
  expression_in(text) is some(:single(:name(name)))
    and @names.leaves_free(name)
    and name.css_color() == color
}

// Whether a swatch has its line's name, is found by it, and has the color that its line says.
spec fn Palette.has_as_written(self, at: Int, line: Line) -> Bool {
  swatch = @swatches.get(at) else return false
  is_named = if line.name() is none {
    swatch.name is none
  } else {
    name_on(line) is some(name)
      and swatch.name == name.text
      and @names.positions.get(name.key) == at
  }

  is_named and @color_said_by(line.value) == swatch.color
}

pub spec fn Palette.color_said_by(self, text: Str) -> Color? {
  meaning(try expression_in(text), @names.positions, @swatches.map(swatch => some(swatch.color)))
}

// Whether the text uses one of CSS's names that's alike to a swatch's, other than the one at `own`.
spec fn Palette.uses_alike_name(self, text: Str, own: Int?) -> Bool {
  expression_in(text) is some(parsed)
    and any name in parsed.names() { is_alike_to_another(name, @names.positions, own) }
}
