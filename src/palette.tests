import unicode
import ./helpers { accepted, with_stray_anywhere }
import ./hex

// Returns the swatches' hex digits, followed by the remarks.
fn outcome(text: Str) -> List<Text> {
  var remarks = List<Remark>(), found = List<Text>()
  if Palette.parse(text, edit remarks) is some(parsed) {
    found = parsed.swatches.map(swatch => hex.write_digits(swatch.color))
  }

  found + remarks.map(remark => match remark.finding {
    :clamped(clamp) => "{remark.line_number}: clamped {clamp.written}"
    :mistake(message) => "{remark.line_number}: {message}"
  })
}

test "a palette may be empty" { expect outcome(each("", "\n// nothing yet\n")).is_empty() }

test "a name can be used before or after its line, in any case" {
  expect outcome("m = mix(A, b)\na = #f00\nB = c\nc = #00f\nm")
    == ["f0f", "f00", "00f", "00f", "f0f"]
}

test "accents count in a name, but their case and encoding don't" {
  expect outcome("Écru = #123\necru = #456\nécru\ne\u{301}cru") == ["123", "456", "123", "123"]
  expect outcome("écru = #123\nÉCRU = #456") == [`2: "ÉCRU" is already defined on line 1`]
}

test "a palette's own name hides CSS's" {
  expect outcome("white\nblack\nwhite = #ffe") == ["ffe", "000", "ffe"]
}

test "a file from Windows is read" {
  expect outcome("\u{feff}a = #123\r\na\r\n") == ["123", "123"]
}

test "a comment ends at a CR" { expect outcome("// old Mac\ra = #123\r") == ["123"] }

test "a clamp is reported once, on the line where it's written" {
  expect outcome("a\na = rgb(300 0 0)\na") == ["f00", "f00", "f00", "2: clamped 300"]
}

test "every mistake is reported in line order, with the clamps" {
  expect outcome("a = nope\nb = #12\nc = b\nA = #fff\n= #fff\nd =\ne = rgb(-1 0)") == [
    `1: no swatch is named "nope"`,
    "2: #12 needs 3, 4, 6 or 8 hex digits",
    `4: "A" is already defined on line 1`,
    "5: expected a name",
    "6: expected a color",
    "7: expected a number for blue",
    "7: clamped -1",
  ]
}

test "a line's mistakes come in a fixed order" {
  expect outcome("gold! = #c90\nGOLD! = mix(nope, gold 120%)\na = mix(a, gold)") == [
    "2: clamped 120%",
    `2: "GOLD!" is already defined on line 1`,
    `2: "gold" is CSS's name, but may mean "gold!" on line 1`,
    `2: no swatch is named "nope"`,
    `3: "gold" is CSS's name, but may mean "gold!" on line 1`,
    "3: this swatch is defined in terms of itself",
  ]
}

test "only the swatches on a cycle are blamed for it" {
  expect outcome("user = a\na = mix(b, #fff)\nb = a\nred = red") == [
    "2: this swatch is defined in terms of itself",
    "3: this swatch is defined in terms of itself",
    "4: this swatch is defined in terms of itself",
  ]
}

test "two files from Windows can be joined, though each has a byte-order mark" {
  expect outcome("\u{feff}trim = gold\r\n\u{feff}gold = #c83\r\n") == ["c83", "c83"]
}

test "a no-break space is a space in a name, and isn't a name by itself" {
  expect outcome("night\u{a0}sky = #124\nnight sky") == ["124", "124"]
  expect outcome("\u{a0}= #123\n\u{a0}") == ["1: expected a name", "2: expected a color"]
}

fn chars_where(is_wanted: fn(Char) -> Bool) -> List<Char> {
  List.filled_by(0x110000, code => u32(code)).filter_map(code => Char.of(code)).filter(is_wanted)
}

// Returns none if the palette is refused.
fn colors_in(text: Str) -> List<Color>? { accepted(text)?.swatches.map(swatch => swatch.color) }

// CSS has a tan too, so a name that's missed gives a wrong color and not an error.
test "a character that can't be seen never changes a color" {
  plain = "tan=#123\ntan"
  for unseen in chars_where(symbol => unicode.is_default_ignorable(symbol)) {
    for text in with_stray_anywhere(plain, "{unseen}") {
      found = colors_in(text)
      expect found is none or found == colors_in(plain)
    }
  }
}

test "names that differ only in their kind of space are the same name" {
  for space in chars_where(symbol => symbol.is_space() and not symbol.is_unsafe_to_print()) {
    for name in ["a{space}b", "a {space}b", "{space}a b {space}"] {
      expect outcome("{name} = #123\na b") == ["123", "123"]
      expect outcome("{name} = #123\na b = #456") == [`2: "a b" is already defined on line 1`]
    }
  }
}

test "a comment ends at a line separator" {
  expect outcome("// walls\u{2028}tan = #123\ntan") == ["123", "123"]
}

test "no sign, space or accent in a swatch's name lets CSS's color take its place" {
  strays = chars_where(symbol => {
    unicode.is_punctuation_or_symbol(symbol)
      or symbol is '\u{300}'..='\u{33f}'
      or unicode.category(symbol) is :space_separator
  })

  for stray in strays { expect colors_in("ta{stray}n = #123\ntan") is none }
}

test "no accented letter in a swatch's name lets CSS's color take its place" {
  for letter in chars_where(symbol => unicode.is_letter(symbol)) {
    parts = unicode.nfd("{letter}").char_list()
    if parts.size == 1 { continue }

    plain = parts[0].lower_ascii()
    for name in ["black", "darkviolet", "fuchsia", "azure", "navajowhite", "magenta", "pink"] {
      if name.contains("{plain}") {
        expect colors_in("{name.replace("{plain}", "{letter}")} = #123\n{name}") is none
      }
    }
  }
}
