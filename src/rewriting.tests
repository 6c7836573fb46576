import ./helpers { accepted, expect_faithful, likely_strays, with_stray_anywhere }
import ./notation { Notation }

fn rewritten(text: Str, notation: Notation = :hex) -> Text? {
  rewrite(try accepted(text), Style { notation })
}

table Gap   | typed: Str | kept: Str {
  nothing   | ""         | ""
  spaces    | "  "       | "  "
  tab       | "\t"       | "\t"
  form_feed | " \u{c}"   | "  "
}

table Value | typed: Str                | kept: Str {
  hex       | "#CC8833"                 | "#c83"
  rgb       | "rgb(300 0 0 / 20%)"      | "#f003"
  hsl       | "hsla(240°, 100%, 50%,1)" | "#00f"
  name      | "White"                   | "#fff"
  mix       | "mix(red, #0f0 50%)"      | "#ff0"
}

table Comment | typed: Str              | kept: Str {
  absent      | ""                      | ""
  empty       | "//"                    | "//"
  swatch      | "// a = #FFFFFF // b: " | "// a = #FFFFFF // b: "
  accented    | "//\tbrûlée"            | "//\tbrûlée"
  escape      | "// \u{1b}[0m\u{202e}"  | "// \u{fffd}[0m\u{fffd}"
}

table Ending          | typed: Str {
  lf                  | "\n"
  cr_lf               | "\r\n"
  cr                  | "\r"
  vertical_tab        | "\u{b}"
  next_line           | "\u{85}"
  line_separator      | "\u{2028}"
  paragraph_separator | "\u{2029}"
}

type Content = blank | bare(Value) | named(Gap, has_colon: Bool, Gap, Value)
data DrawnLine { indent: Gap, content: Content, gap: Gap, comment: Comment }

// Returns the line as it's typed, and as a rewrite in hex has to give it.
fn DrawnLine.texts(self, index: Int) -> (Text, Text) {
  (typed, kept) = match @content {
    :blank => ("", "")
    :bare(value) => ("{value.typed}", "{value.kept}")
    :named(before, has_colon, after, value) => {
      name = "Terre  Brûlée {index}"
      separator = if has_colon { ":" } else { "=" }
      (
        "{name} {before.typed}{separator}{after.typed}{value.typed}",
        "{name} {before.kept}{separator}{after.kept}{value.kept}",
      )
    }
  }

  (
    "{@indent.typed}{typed}{@gap.typed}{@comment.typed}",
    "{@indent.kept}{kept}{@gap.kept}{@comment.kept}",
  )
}

test "a rewrite keeps every line, name, space and comment" (
  lines: List<DrawnLine>,
  ending: Ending,
  has_mark: Bool,
  notation: Notation,
) {
  var typed = if has_mark { "\u{feff}" } else { "" }, expected = ""
  for index, line in lines {
    texts = line.texts(index)
    typed.add("{texts.0}{ending.typed}")
    expected.add("{texts.1}\n")
  }

  expect rewritten(typed) == expected
  expect rewritten(rewritten(typed, notation) else "refused") == expected
}

test "byte-order marks at the start of any line make no difference to a rewrite" (
  lines: List<(DrawnLine, u8)>,
  ending: Ending,
  has_last_ending: Bool,
) {
  var marked = "", plain = ""
  for index, (line, marks) in lines {
    typed = line.texts(index).0
    after = if has_last_ending or index < lines.size - 1 { ending.typed } else { "" }
    marked.add("{"\u{feff}".repeat(marks % 3)}{typed}{after}")
    plain.add("{typed}{after}")
  }

  expect rewritten(plain) is not none
  expect rewritten(marked) == rewritten(plain)
}

test "an empty Windows file adds nothing to the one that it's joined to" {
  first = each("", "#123{each(Ending.all).typed}")
  expect rewritten(first + "\u{feff}".repeat(each(1, 2))) == rewritten(first)
}

test "any run of line endings keeps its count of lines" {
  var typed = ""
  for _ in 0..5 { typed.add(each("", "\r", "\n", "\u{2028}", "// a")) }

  var expected = typed.replace("\r\n", "\n").replace("\r", "\n").replace("\u{2028}", "\n")
  if expected.ends_with("a") { expected.add("\n") }
  expect rewritten(typed) == expected
}

test rewritten {
  "a = #123\r"                           => "a = #123\n"
  "\u{c}\na \u{c}b =\u{c}#123\u{c}\na b" => " \na  b = #123 \n#123\n"
}

fn expect_refused_or_kept(stray: Char) {
  sample = "a b = #123 // c\n\n  d: mix(a b 5%, red)\r\nrgb(1 2 3)"
  for text in with_stray_anywhere(sample, "{stray}") {
    before = accepted(text) else continue
    expect_faithful(rewrite(before, Style { notation: :hex }), before)
  }
}

test "a palette with any ASCII character or an odd space anywhere is refused or kept" {
  for stray in likely_strays() { expect_refused_or_kept(stray) }
}

test "a palette with any stray character is refused or kept" (stray: Char) {
  expect_refused_or_kept(stray)
}
