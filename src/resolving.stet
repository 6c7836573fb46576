// Works out each swatch's color from those that it names.
import graph { Graph }
import ./color { Color }
import ./entry { Entry }
import ./expression { Expression, Operand }
import ./mixing
import ./naming { NameIndex, is_alike_to_another }
import ./remark { Remark }

// Returns each entry's color, or none if it has a mistake or depends on one that does.
pub fn resolve(entries: [Entry], names: NameIndex, edit remarks: List<Remark>) -> List<Color?> {
  claim (old remarks).is_prefix_of(remarks)
  claim result.size == entries.size and agree(entries, names.positions, result)
  claim avoid_alike_names(entries, names.positions, result)

  needs = Graph.of(entries, (edges, entry) => {
    used = entry.expression?.names() else []
    edges.add_all(used.filter_map(name => names.position_of(name)))
  })

  cycles = needs.cycles()
  var resolved: List<Color?> = List.filled(entries.size, none)
  for at in needs.postorder(List.filled_by(entries.size, index => index)) {
    invariant resolved.size == entries.size and agree(entries, names.positions, resolved)
    invariant avoid_alike_names(entries, names.positions, resolved)

    entry = entries[at]
    parsed = entry.expression else continue
    used = parsed.names()
    alike_errors = names.alike_name_errors(used, own: at)
    for message in alike_errors { remarks.push(entry.mistake(message)) }
    for message in names.unknown_name_errors(used) { remarks.push(entry.mistake(message)) }

    if cycles[at] is not none {
      remarks.push(entry.mistake("this swatch is defined in terms of itself"))
    } else if alike_errors.is_empty() {
      prove every name in used { not is_alike_to_another(name, names.positions, own: at) }
      resolved[at] = parsed.evaluate(name => names.color_of(name, other => resolved[other]))
    }
  }

  resolved
}

// Whether each color that's resolved so far is what its entry says, given the others.
spec fn agree(entries: [Entry], positions: Map<Text, Int>, resolved: [Color?]) -> Bool {
  every at, entry in entries {
    if resolved.get(at) is some(some(color)) {
      entry.expression is some(parsed) and meaning(parsed, positions, resolved) == color
    }
  }
}

// Whether no entry that's resolved so far uses one of CSS's names that's alike to another's.
spec fn avoid_alike_names(entries: [Entry], positions: Map<Text, Int>, resolved: [Color?]) -> Bool {
  every at, entry in entries {
    if resolved.get(at) is some(some(_)) and entry.expression is some(parsed) {
      every name in parsed.names() { not is_alike_to_another(name, positions, own: at) }
    }
  }
}

pub spec fn meaning(parsed: Expression, positions: Map<Text, Int>, known: [Color?]) -> Color? {
  match parsed {
    :single(operand) => operand_meaning(operand, positions, known)
    :mix(first, second, share) => mixing.mix(
      try operand_meaning(first, positions, known),
      try operand_meaning(second, positions, known),
      share,
    )
  }
}

pub spec fn operand_meaning(
  operand: Operand,
  positions: Map<Text, Int>,
  known: [Color?],
) -> Color? {
  match operand {
    :color(color) => color
    :name(name) => if positions.get(name.key) is some(at) {
      try known.get(at)
    } else {
      name.css_color()
    }
  }
}
