// Splits a palette's text into lines, and joins them again. Each line is split around its color, so
// that a rewrite can leave the rest as it was.
import unicode
import ./printing

// In `ochre = #c83  // walls`, the lead is `ochre = ` and the tail is `  // walls`.
pub data Line { lead: Str, value: Str, tail: Str }

const separators = ascii_set("=:")

pub fn split_lines(text: Str) -> List<Line> {
  pieces = text.lines().flat_map(piece => unicode.split_where(piece, is_other_line_end))
  var lines = pieces.map(piece => Line.split(drop_byte_order_marks(piece)))

  // Like a last LF, any other last ending doesn't start another line, and nor do marks after one.
  if not text.ends_with("\n") and lines.last() == Line.split("") { _ = lines.pop() }
  lines
}

// Editors break lines at these as well as at LF, so a comment mustn't swallow what follows one.
fn is_other_line_end(symbol: Char) -> Bool {
  symbol is '\r' | '\u{b}' | '\u{85}' | '\u{2028}' | '\u{2029}'
}

fn Line.split(text: Str) -> Line {
  claim result.lead.bytes + result.value.bytes + result.tail.bytes == text.bytes

  content = text[..text.find_bytes("//") else text.size].trim_end()
  after_name = if content.find_in(separators) is some(at) { at + 1 } else { 0 }
  start = content.size - content[after_name..].trim_start().size
  Line { lead: text[..start], value: text[start..content.size], tail: text[content.size..] }
}

pub fn Line.name(self) -> Str? { @lead[..try @lead.find_in(separators)] }

pub fn Line.has_swatch(self) -> Bool { not (@lead.is_empty() and @value.is_empty()) }

// Gives each line its text in `values`.
pub fn join_lines(lines: [Line], values: [Text]) -> Text {
  require values.size == lines.size

  claim result.bytes
    == range_list(0, lines.size).flat_map(at => lines[at].with_value(values[at]).bytes)

  var text = ""
  for at, line in lines { text.add(line.with_value(values[at])) }
  text
}

pub fn Line.with_value(self, value: Str) -> Text {
  claim result.bytes == printable(@lead).bytes + value.bytes + printable(@tail).bytes + ['\n']

  "{printable(@lead)}{value}{printable(@tail)}\n"
}

// A form feed is read as a space, so any other stand-in for it would spoil its line.
fn printable(text: Str) -> Text {
  printing.replace_unsafe(text, symbol => match symbol {
    '\t' => "\t"
    '\u{c}' => " "
    else => "\u{fffd}"
  })
}

// Each file from Windows may start with one, so where files were joined, any line may.
fn drop_byte_order_marks(text: Str) -> Str {
  unicode.split_prefix_where(text, symbol => symbol == '\u{feff}').1
}

// An indented name can begin with a byte-order mark, which a reader would drop if the name started
// a line. So it's dropped here, unless that would indent the line. Then a space in front keeps it.
pub fn Line.drop_or_protect_byte_order_marks(self, value: Str) -> Text {
  if not @lead.is_empty() { return value }

  as_read = drop_byte_order_marks(value)
  if as_read.size < value.size and as_read.starts_with(" ") { " {value}" } else { as_read }
}

test "a line splits around its color" {
  expect Line.split(" a = #c83  // b: c")
    == Line { lead: " a = ", value: "#c83", tail: "  // b: c" }
  expect Line.split("a:rgb(0 0 0 / 1)").name() == "a"
  expect Line.split("  #c83").name() is none
}

test "only blank lines and comments have no swatch" {
  expect not Line.split(each("", " \t", "  // a = #c83")).has_swatch()
  expect Line.split(each("a =", "=", "#c83")).has_swatch()
}
