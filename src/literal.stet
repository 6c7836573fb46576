// Reads a color that's spelled out in hex, rgb() or hsl().
import scan { Scanner }
import ./clamping { Amount, Clamp, Scale }
import ./color { Color, opaque }
import ./fraction { Fraction }
import ./hex
import ./hsl { Hsl }
import ./number

pub const full_turn = 360 * number.one

const word_ends = ascii_set(" \t,/()")

// Consumes everything up to the next space or punctuation, so that a message can quote it whole.
pub fn next_word(edit input: Scanner) -> Str {
  _ = input.skip_to_token()
  input.eat_until_one_of(word_ends)
}

pub fn peek_word(input: Scanner) -> Str {
  var ahead = copy input
  next_word(edit ahead)
}

// Returns none, and consumes nothing, if what comes next isn't one of these notations.
pub fn eat(edit input: Scanner, edit clamps: List<Clamp>) -> Color? {
  start = input
  word = next_word(edit input)
  if word.strip_prefix("#") is some(digits) {
    color = hex.read_digits(digits) else fail input.error("{word} needs 3, 4, 6 or 8 hex digits")
    return color
  }

  if input.eat_token("(") {
    function = word.lower_ascii()
    if function is "rgb" | "rgba" { return read_rgb(edit input, edit clamps) }
    if function is "hsl" | "hsla" { return read_hsl(edit input, edit clamps) }
  }

  input = start
  none
}

fn read_rgb(edit input: Scanner, edit clamps: List<Clamp>) -> Color {
  allows_comma = allows_comma_before_alpha(input, first_amount: 0)
  written_red = peek_word(input)
  red = read_amount(edit input, "red", :byte, edit clamps).to_byte()
  _ = input.eat_token(",")
  written_green = peek_word(input)
  green = read_amount(edit input, "green", :byte, edit clamps).to_byte()
  _ = input.eat_token(",")
  written_blue = peek_word(input)
  blue = read_amount(edit input, "blue", :byte, edit clamps).to_byte()
  alpha = read_alpha_and_close(edit input, allows_comma, edit clamps)
  refuse_proportions(input, [written_red, written_green, written_blue])
  Color { red, green, blue, alpha }
}

fn read_hsl(edit input: Scanner, edit clamps: List<Clamp>) -> Color {
  allows_comma = allows_comma_before_alpha(input, first_amount: 1)
  hue = read_hue(edit input)
  _ = input.eat_token(",")
  written_saturation = peek_word(input)
  saturation = read_amount(edit input, "saturation", :percent, edit clamps)
  _ = input.eat_token(",")
  written_lightness = peek_word(input)
  lightness = read_amount(edit input, "lightness", :percent, edit clamps)
  alpha = read_alpha_and_close(edit input, allows_comma, edit clamps)
  refuse_proportions(input, [written_saturation, written_lightness])
  Hsl { hue, saturation, lightness }.to_color(alpha)
}

// Many art tools give amounts from 0 to 1. With no point among them, they may be whole levels, as
// in a rewrite's rgb(1 0 0).
fn refuse_proportions(input: Scanner, amounts: [Str]) {
  if amounts.any(written => written.has('.')) and amounts.all(is_from_0_to_1) {
    fail input.error(
      "numbers from 0 to 1 would be nearly black, so write percentages, as 80% for 0.8"
    )
  }
}

fn is_from_0_to_1(written: Str) -> Bool {
  number.parse(written) is some(value) and 0 <= value <= number.one
}

// As in CSS, an alpha may follow a comma only if there's one between all four numbers, and the
// amounts before it have the same unit. Otherwise the 5% of hsl(30 60% 50,5%) would pass for one.
fn allows_comma_before_alpha(input: Scanner, first_amount: Int) -> Bool {
  numbers = input.rest.cut(')').0.split(',')
  are_percentages = numbers.map(written => written.trim().ends_with("%"))
  are_percentages.size == 4
    and are_percentages[first_amount..3].all(other => other == are_percentages[2])
}

fn read_alpha_and_close(edit input: Scanner, allows_comma: Bool, edit clamps: List<Clamp>) -> u8 {
  if input.skip_to_token() == ',' and not allows_comma {
    fail input.error("write a decimal with a point, and put / before an alpha")
  }

  alpha = if input.eat_token("/") or input.eat_token(",") {
    read_amount(edit input, "alpha", :proportion, edit clamps).to_byte()
  } else {
    opaque
  }

  input.expect_token(")")
  alpha
}

// A hue is an angle, so it wraps around and is never clamped.
fn read_hue(edit input: Scanner) -> Fraction {
  written = next_word(edit input)
  lower = written.lower_ascii()
  degrees = number.parse(lower.strip_suffix("deg") else lower.trim_suffix("°"))
    else fail not_a_number(input, "hue", written)
  Fraction(degrees.floor_mod(full_turn), full_turn)
}

// Reads a percentage, or else a number on the `bare` scale.
pub fn read_amount(
  edit input: Scanner,
  role: Str,
  bare: Scale,
  edit clamps: List<Clamp>,
) -> Fraction {
  spec word = peek_word(old input)
  spec digits = word.bytes.strip_suffix("%") else word.bytes
  claim succeeds == number.is_number(digits)

  // A number is reported exactly when, with all of its digits, it's outside its range.
  spec top = if word.ends_with("%") { 100 } else { bare.top / number.one }
  spec exact = number.exact_value(digits)
  claim if succeeds and (exact.side_of(0) < 0 or exact.side_of(top) > 0) {
    clamps.last() is some(clamp)
      and clamps == old clamps + [clamp]
      and clamp.role == role
      and clamp.written == word
  } else {
    clamps == old clamps
  }

  written = next_word(edit input)
  value = number.parse(written.trim_suffix("%")) else fail not_a_number(input, role, written)
  scale: Scale = if written.ends_with("%") { :percent } else { bare }
  Amount { role, written, value }.within(scale, edit clamps)
}

fn not_a_number(input: Scanner, role: Str, written: Str) -> scan.ParseError {
  found = if written.is_empty() { "" } else { ", but found \"{written}\"" }
  input.error("expected a number for {role}{found}")
}
