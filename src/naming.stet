// What a name means: the palette's swatch that has it, or else CSS's color.
part proofs/naming

import text_search
import unicode
import ./color { Color }
import ./css

// Two names are the same if their keys are.
pub data Name { text: Text, key: Text }

// Pasted text brings characters that nobody can see. If they counted, a name could miss its own
// swatch and get CSS's color.
pub fn key_of(name: Str) -> Text {
  visible = unicode.split_where(name, symbol => unicode.is_default_ignorable(symbol)).join("")
  unicode.name_key(unicode.words(visible).join(" "))
}

// Two names are alike if this is the same for both. It leaves each of CSS's names as it is.
fn alike_key(key: Str) -> Text {
  var kept = ""
  for symbol in text_search.fold(key).chars {
    if unicode.is_letter(symbol) or unicode.is_digit(symbol) { kept.push_char(symbol) }
  }

  kept
}

pub fn Name.css_color(self) -> Color? { css.color_named(@key) }

// The names that a palette defines. A position counts swatches, and not lines.
pub type NameIndex {
  pub readonly positions: Map<Text, Int>,  // This finds a swatch by its name's key.
  alike_swatches: AlikeSwatches,
}
  claim lists_alike_swatches(@alike_swatches, @positions)

// For each of CSS's names, the swatches whose names are alike to it, in order.
type AlikeSwatches = Map<Text, List<AlikeSwatch>>
data AlikeSwatch { at: Int, name: Text, line_number: Int }

pub fn NameIndex.new() -> NameIndex { NameIndex { positions: Map(), alike_swatches: Map() } }

pub fn NameIndex.add(edit self, name: Name, at: Int, line_number: Int) {
  proved require not @positions.has(name.key)

  // The name now finds this swatch, and the other names are as they were.
  claim @positions.get(name.key) == at
  claim every key, other in old @positions { @positions.get(key) == other }
  claim every key, other in @positions { key == name.key or (old @positions).get(key) == other }

  @positions[name.key] = at
  css_name = alike_key(name.key)
  if css.color_named(css_name) is not none {
    @alike_swatches.get_or_insert(css_name, [])
      .push(AlikeSwatch { at, name: name.text, line_number })
  }
}

pub fn NameIndex.position_of(self, name: Name) -> Int? { @positions.get(name.key) }

// `swatch_color` gives the color of the swatch at a position.
pub fn NameIndex.color_of(self, name: Name, swatch_color: fn(Int) -> Color?) -> Color? {
  if @position_of(name) is some(at) { swatch_color(at) } else { name.css_color() }
}

// Whether no swatch has this one of CSS's names, or a name that's alike.
pub fn NameIndex.leaves_free(self, name: Name) -> Bool {
  @position_of(name) is none and @alike_swatch(name, own: none) is none
}

// Returns a message for each name that's neither the palette's nor CSS's.
pub fn NameIndex.unknown_name_errors(self, used: [read Name]) -> List<Text> {
  unknown = used.filter(name => @position_of(name) is none and name.css_color() is none)
  unknown.map(name => "no swatch is named \"{name.text}\"")
}

// Returns a message for each name that would get CSS's color, but is alike to a swatch's. The
// swatch that uses them, at `own`, doesn't count, so that `sky blue = skyblue` is fine.
pub fn NameIndex.alike_name_errors(self, used: [read Name], own: Int?) -> List<Text> {
  claim result.is_empty() == every name in used { not is_alike_to_another(name, @positions, own) }

  // Most palettes have no such swatch, and needn't have their names looked up again.
  if @alike_swatches.is_empty() { return [] }

  var errors = List<Text>()
  for name in used {
    swatch = @alike_swatch(name, own) else continue
    errors.push(
      "\"{name.text}\" is CSS's name, but may mean \"{swatch.name}\" on line {swatch.line_number}"
    )
  }

  errors
}

fn NameIndex.alike_swatch(self, name: Name, own: Int?) -> read AlikeSwatch? {
  claim (result is not none) == is_alike_to_another(name, @positions, own)

  swatches = try @alike_swatches.get(name.key)
  if @positions.has(name.key) { return none }
  swatches.first_where(swatch => swatch.at != own)
}

// Whether a name would get CSS's color, though it's alike to that of a swatch that isn't at `own`.
pub spec fn is_alike_to_another(name: Name, positions: Map<Text, Int>, own: Int?) -> Bool {
  opaque
  name.css_color() is not none
    and not positions.has(name.key)
    and any key, at in positions { at != own and alike_key(key) == name.key }
}
