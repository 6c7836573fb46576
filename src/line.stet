// Splits a palette's line around its color, so that a rewrite can leave the rest as it was.
import unicode

// In `ochre = #c83  // walls`, the lead is `ochre = ` and the tail is `  // walls`.
pub data Line { lead: Str, value: Str, tail: Str }

const separators = ascii_set("=:")

pub fn Line.split(text: Str) -> Line {
  claim result.lead.bytes + result.value.bytes + result.tail.bytes == text.bytes

  content = text[..text.find_bytes("//") else text.size].trim_end()
  after_name = if content.find_in(separators) is some(at) { at + 1 } else { 0 }
  start = content.size - content[after_name..].trim_start().size
  Line { lead: text[..start], value: text[start..content.size], tail: text[content.size..] }
}

pub fn Line.name(self) -> Str? { @lead[..try @lead.find_in(separators)] }

pub fn Line.has_swatch(self) -> Bool { not (@lead.is_empty() and @value.is_empty()) }

// Each file from Windows may start with one, so where files were joined, any line may.
pub fn drop_byte_order_marks(text: Str) -> Str {
  unicode.split_prefix_where(text, symbol => symbol == '\u{feff}').1
}

test "a line splits around its color" {
  expect Line.split(" a = #c83  // b: c")
    == Line { lead: " a = ", value: "#c83", tail: "  // b: c" }
  expect Line.split("a:rgb(0 0 0 / 1)").name() == "a"
  expect Line.split("  #c83").name() is none
}

test "only blank lines and comments have no swatch" {
  expect not Line.split(each("", " \t", "  // a = #c83")).has_swatch()
  expect Line.split(each("a =", "=", "#c83")).has_swatch()
}
