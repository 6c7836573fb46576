// Reads each line of a palette by itself, and notes the names that the lines define.
import ./clamping { Amount, Clamp }
import ./expression { Expression, expression_in }
import ./line { Line }
import ./naming { Name, NameIndex }
import ./remark { Remark, has_mistake, reports_every_clamp }

// A swatch that isn't resolved yet. If its expression couldn't be read, it still holds its name,
// so that a line which uses it isn't blamed as well.
pub data Entry { line_number: Int, name: Name? = none, expression: Expression? = none }

pub fn Entry.mistake(self, message: Str) -> Remark {
  Remark { line_number: @line_number, finding: :mistake(message) }
}

// Returns an entry for each line with more than a comment, and an index of their names.
pub fn read_entries(lines: [Line], edit remarks: List<Remark>) -> (List<Entry>, NameIndex) {
  claim reports_every_clamp(remarks)
  claim result.0.map(entry => entry.line_number - 1) == swatch_lines(lines)
  claim every at, entry in result.0 {
    every earlier in result.0[..at] { earlier.line_number < entry.line_number }
  }

  claim are_read_from(result.0, lines) and finds_only_its_own(result.1.positions, result.0)
  claim has_mistake(remarks) or finds_every_name(result.1.positions, result.0, lines)

  var entries = List<Entry>(), names = NameIndex()
  for index, line in lines {
    if not line.has_swatch() { continue }

    entry = read_entry(line, index + 1, edit remarks)
    if entry.name is some(name) {
      if names.position_of(name) is some(first) {
        first_line = entries[first].line_number
        remarks.push(entry.mistake("\"{name.text}\" is already defined on line {first_line}"))
      } else {
        names.add(name, entries.size, entry.line_number)
      }
    }

    entries.push(entry)
  }

  (entries, names)
}

fn read_entry(line: Line, line_number: Int, edit remarks: List<Remark>) -> Entry {
  claim result.line_number == line_number and is_read_from(result, line)
  claim if line.name() is not none and result.name is none { has_mistake(remarks) }
  claim (old remarks).is_prefix_of(remarks)
  claim every Amount.within(_, _, recorded) returned _ {
    every clamp in recorded {
      remarks.has(Remark { line_number, finding: :clamped(clamp) })
    }
  }

  var entry = Entry { line_number }, clamps = List<Clamp>()
  if line.name() is some(written) {
    entry.name = some(expression.parse_name(written)) catch e {
      remarks.push(entry.mistake(e.message))
      none
    }
  }

  entry.expression = some(expression.parse(line.value, edit clamps)) catch e {
    remarks.push(entry.mistake(e.message))
    none
  }

  remarks.append(clamps.map(clamp => Remark { line_number, finding: :clamped(clamp) }))
  entry
}

pub spec fn swatch_lines(lines: [Line]) -> [Int] {
  range_list(0, lines.size).filter(at => lines[at].has_swatch())
}

// Only claims use this, since they can't make a call that fails.
pub fn name_on(line: Line) -> Name? {
  some(expression.parse_name(try line.name())) catch _ { none }
}

spec fn is_read_from(entry: Entry, line: Line) -> Bool {
  entry.name == name_on(line) and entry.expression == expression_in(line.value)
}

pub spec fn are_read_from(entries: [Entry], lines: [Line]) -> Bool {
  every entry in entries {
    1 <= entry.line_number <= lines.size and is_read_from(entry, lines[entry.line_number - 1])
  }
}

pub spec fn finds_only_its_own(positions: Map<Text, Int>, entries: [Entry]) -> Bool {
  every key, at in positions { 0 <= at < entries.size and entries[at].name?.key == key }
}

pub spec fn finds_every_name(positions: Map<Text, Int>, entries: [Entry], lines: [Line]) -> Bool {
  every at, entry in entries {
    if lines.get(entry.line_number - 1) is some(line) and line.name() is not none {
      entry.name is some(name) and positions.get(name.key) == at
    }
  }
}
