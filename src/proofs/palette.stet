part of palette

spec fn is_read_from(entry: Entry, line: Line) -> Bool {
  entry.name == name_on(line) and entry.expression == expression_in(line.value)
}

spec fn are_read_from(entries: [Entry], lines: [Line]) -> Bool {
  every entry in entries {
    1 <= entry.line_number <= lines.size and is_read_from(entry, lines[entry.line_number - 1])
  }
}

spec fn finds_only_its_own(positions: Map<Text, Int>, entries: [Entry]) -> Bool {
  every key, at in positions { 0 <= at < entries.size and entries[at].name?.key == key }
}

spec fn finds_every_name(positions: Map<Text, Int>, entries: [Entry], lines: [Line]) -> Bool {
  every at, entry in entries {
    if lines.get(entry.line_number - 1) is some(line) and line.name() is not none {
      entry.name is some(name) and positions.get(name.key) == at
    }
  }
}

// Whether each color that's resolved so far is what its entry says, given the others.
spec fn agree(entries: [Entry], positions: Map<Text, Int>, resolved: [Color?]) -> Bool {
  every at, entry in entries {
    if resolved.get(at) is some(some(color)) {
      entry.expression is some(parsed) and meaning(parsed, positions, resolved) == color
    }
  }
}

spec fn lists_lookalikes(lookalikes: Lookalikes, positions: Map<Text, Int>) -> Bool {
  lists_only_lookalikes(lookalikes, positions)
    and every key, at in positions { is_listed_if_alike(key, at, lookalikes) }
}

spec fn is_listed_if_alike(key: Str, at: Int, lookalikes: Lookalikes) -> Bool {
  css.color_named(likeness(key)) is none
    or (lookalikes.get(likeness(key)) is some(alike) and alike.has(at))
}

spec fn lists_only_lookalikes(lookalikes: Lookalikes, positions: Map<Text, Int>) -> Bool {
  every css_name, alike in lookalikes {
    css.color_named(css_name) is not none
      and every at in alike { is_alike_at(css_name, at, positions) }
  }
}

spec fn is_alike_at(css_name: Str, at: Int, positions: Map<Text, Int>) -> Bool {
  any key, other in positions { other == at and likeness(key) == css_name }
}

spec fn have_no_near_miss(entries: [Entry], positions: Map<Text, Int>) -> Bool {
  every own, entry in entries {
    if entry.expression is some(parsed) {
      every name in parsed.names() { not is_near_miss(name, positions, own) }
    }
  }
}
