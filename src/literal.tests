import colors

// Returns the color's hex digits followed by any clamps, or else the error.
fn outcome(text: Str) -> Text {
  var input = scan.new(text), clamps = List<Clamp>()
  found = eat(edit input, edit clamps) catch e { return e.message }
  var description = hex.write_digits(found else return "not a literal: {input.rest}")
  for clamp in clamps { description.add("; {clamp.role} {clamp.written}") }
  description
}

test outcome {
  "#C83"                             => "c83"
  "rgb(80% 53% 20%)"                 => "cc8733"
  "RGBA( 204, 136, 51, 0.5 )"        => "cc883380"
  "rgb(80% 136 51 / 20%)"            => "c833"
  "rgb(127.5 127.4999999 0)"         => "807f00"
  "rgb(53.333333333333336% 0 0)"     => "800"
  "hsl(30 60% 50%)"                  => "cc8033"
  "hsla(30deg, 60, 50, 1)"           => "cc8033"
  "hsl(390° 60% 50%)"                => "cc8033"
  "hsl(-330 60% 50%)"                => "cc8033"
  "rgb(255 -0 100% / 1.000)"         => "f0f"
  "rgb(256 -1 101% / 2)"             => "f0f; red 256; green -1; blue 101%; alpha 2"
  "rgb(255.00000001 -.00000001 0)"   => "f00; red 255.00000001; green -.00000001"
  "rgb(36000000000000000000000 0 0)" => "f00; red 36000000000000000000000"
  "hsl(0 -5% 120% / -1%)"            => "fff0; saturation -5%; lightness 120%; alpha -1%"
  "#c8"                              => "#c8 needs 3, 4, 6 or 8 hex digits"
  "rgb(1 2)"                         => "expected a number for blue"
  "rgb(1 2 3%%)"                     => "expected a number for blue, but found \"3%%\""
  "hsl(30% 60% 50%)"                 => "expected a number for hue, but found \"30%\""
  "hsl(30°deg 60% 50%)"              => "expected a number for hue, but found \"30°deg\""
  "rgb(1 2 3 4)"                     => "expected `)`"
  "rgb study"                        => "not a literal: rgb study"
}

// Quarters are exact as floats, so the two readers see the same numbers.
test "rgb() agrees with the standard library's reader, and reports its clamps" {
  quarters = each(-8..=1028)
  text = "rgb({F64(quarters) / 4.0} 0 2)"
  expected = colors.parse(text) else panic("this is valid CSS")

  var input = scan.new(text), clamps = List<Clamp>()
  found = eat(edit input, edit clamps)
  expect found == Color(expected.red(), 0, 2)
  expect clamps.size == if 0 <= quarters <= 1020 { 0 } else { 1 }
}

fn is_refused(text: Str) -> Bool {
  var input = scan.new(text), clamps = List<Clamp>()
  _ = eat(edit input, edit clamps) catch _ { return true }
  false
}

test "a decimal comma isn't taken for the start of an alpha" {
  expect outcome("hsl(30 60% 50,5%)") == "write a decimal with a point, and put / before an alpha"
}

test "a stray comma gets the hint about decimals, unless the commas and units are as in CSS" {
  hint = "write a decimal with a point, and put / before an alpha"
  expect outcome(each("rgb(1, 2, 3, 0,5)", "hsl(30, 60% 50,5%, 1)", "rgb(1%, 2, 3, 4)")) == hint
  expect outcome(each("rgb(1 2, 3, 0,5)", "hsl(30 60, 50, 0,5)")) == "expected `)`"
}

// Only rgb() with commas and no percentages is left out. There, rgb(1,5,2,3) is valid CSS.
test "a color with a decimal comma in any of its numbers is refused" {
  separator = each(" ", ", ", ",")
  (function, units) = each(("rgb", ["", "", ""]), ("rgb", ["%", "%", "%"]), ("hsl", ["", "%", "%"]))
  if separator != " " and not units.has("%") { return }

  numbers = units.map(unit => "40{each("", ".5")}{unit}").join(separator)
  before_alpha = if separator == " " { " / " } else { separator }
  alpha = each("", "1", "0.5", "12.5%")
  text = if alpha.is_empty() {
    "{function}({numbers})"
  } else {
    "{function}({numbers}{before_alpha}{alpha})"
  }

  expect not is_refused(text)
  expect is_refused(text.replace(".", ",")) == text.has('.')
}

table Written   | typed: Str   | is_0_to_1: Bool {
  zero          | "0"          | true
  whole_one     | "+01"        | true
  half          | ".5"         | true
  minus_zero    | "-0.0"       | true
  bare_point    | "1."         | true
  just_below_1  | ".99999999"  | true
  just_above_1  | "1.00000001" | false
  just_below_0  | "-.00000001" | false
  two           | "2"          | false
  half_percent  | ".5%"        | false
  whole_percent | "1%"         | false
}

test "a color is refused exactly if its amounts may be on a scale from 0 to 1" {
  (opening, count) = each(("rgb(", 3), ("RGBA( ", 3), ("hsl(1 ", 2), ("hsla(30.5deg, ", 2))
  amounts = List.filled_by(count, _ => each(Written.all))
  numbers = amounts.map(amount => amount.typed).join(each(" ", ", "))
  expect is_refused("{opening}{numbers}{each("", " / .5", " / 50%")})")
    == (amounts.all(amount => amount.is_0_to_1) and numbers.has('.'))
}
