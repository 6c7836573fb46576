part of palette

spec fn is_read_from(entry: Entry, line: Line) -> Bool {
  entry.name == name_on(line) and entry.expression == expression_in(line.value)
}

spec fn are_read_from(entries: [Entry], lines: [Line]) -> Bool {
  every entry in entries {
    1 <= entry.line_number <= lines.size and is_read_from(entry, lines[entry.line_number - 1])
  }
}

spec fn finds_only_its_own(positions: Map<Text, Int>, entries: [Entry]) -> Bool {
  every key, at in positions { 0 <= at < entries.size and entries[at].name?.key == key }
}

spec fn finds_every_name(positions: Map<Text, Int>, entries: [Entry], lines: [Line]) -> Bool {
  every at, entry in entries {
    if lines.get(entry.line_number - 1) is some(line) and line.name() is not none {
      entry.name is some(name) and positions.get(name.key) == at
    }
  }
}

// Whether each color that's resolved so far is what its entry says, given the others, and uses
// none of CSS's names that's alike to another swatch's.
spec fn agree(entries: [Entry], positions: Map<Text, Int>, resolved: [Color?]) -> Bool {
  every at, entry in entries {
    if resolved.get(at) is some(some(color)) {
      entry.expression is some(parsed)
        and meaning(parsed, positions, resolved) == color
        and every name in parsed.names() { not is_alike_to_another(name, positions, own: at) }
    }
  }
}
