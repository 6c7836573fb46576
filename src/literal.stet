// Reads a color that's spelled out in hex, rgb() or hsl(). What's in square brackets is optional:
//
//     rgb(red [,] green [,] blue [/ alpha])
//     hsl(hue [,] saturation [,] lightness [/ alpha])
//
// In CSS's comma form, a comma takes the slash's place.
import scan { Scanner }
import ./clamping { Amount, Clamp, Scale }
import ./color { Color, opaque }
import ./fraction { Fraction }
import ./hex
import ./hsl { Hsl }
import ./number

pub const full_turn = 360 * number.one

const word_ends = ascii_set(" \t,/()")

// An amount as it was written, and the fraction of its scale that it comes to once it's clamped.
pub data Reading { amount: Amount, kept: Fraction }

// Consumes everything up to the next space or punctuation, so that a message can quote it whole.
pub fn next_word(edit input: Scanner) -> Str {
  _ = input.skip_to_token()
  input.eat_until_one_of(word_ends)
}

pub fn peek_word(input: Scanner) -> Str {
  var ahead = copy input
  next_word(edit ahead)
}

// Returns none, and consumes nothing, if what comes next isn't one of these notations.
pub fn eat(edit input: Scanner, edit clamps: List<Clamp>) -> Color? {
  start = input
  word = next_word(edit input)
  if word.strip_prefix("#") is some(digits) {
    color = hex.read_digits(digits) else fail input.error("{word} needs 3, 4, 6 or 8 hex digits")
    return color
  }

  if input.eat_token("(") {
    function = word.lower_ascii()
    if function is "rgb" | "rgba" { return read_rgb(edit input, edit clamps) }
    if function is "hsl" | "hsla" { return read_hsl(edit input, edit clamps) }
  }

  input = start
  none
}

fn read_rgb(edit input: Scanner, edit clamps: List<Clamp>) -> Color {
  start = input
  red = read_amount(edit input, "red", :byte, edit clamps)
  green = read_next_amount(edit input, "green", :byte, edit clamps)
  blue = read_next_amount(edit input, "blue", :byte, edit clamps)
  alpha = read_ending(edit input, start, [red.amount, green.amount, blue.amount], edit clamps)
  Color(red.kept.to_byte(), green.kept.to_byte(), blue.kept.to_byte(), alpha)
}

fn read_hsl(edit input: Scanner, edit clamps: List<Clamp>) -> Color {
  start = input
  hue = read_hue(edit input)
  saturation = read_next_amount(edit input, "saturation", :percent, edit clamps)
  lightness = read_next_amount(edit input, "lightness", :percent, edit clamps)
  alpha = read_ending(edit input, start, [saturation.amount, lightness.amount], edit clamps)
  Hsl { hue, saturation: saturation.kept, lightness: lightness.kept }.to_color(alpha)
}

// Reads any alpha and the closing bracket, and refuses numbers that were probably meant another
// way. `start` is at the color's first number, and `amounts` are all that were read apart from a
// hue.
fn read_ending(
  edit input: Scanner,
  start: Scanner,
  amounts: [Amount],
  edit clamps: List<Clamp>,
) -> u8 {
  // Otherwise the 5% of hsl(30 60% 50,5%) would pass for an alpha.
  if input.skip_to_token() == ',' and not is_comma_form(start.rest, amounts.size) {
    fail input.error("write a decimal with a point, and put / before an alpha")
  }

  alpha = if input.eat_token("/") or input.eat_token(",") {
    read_amount(edit input, "alpha", :proportion, edit clamps).kept.to_byte()
  } else {
    opaque
  }

  input.expect_token(")")
  if may_be_from_0_to_1(amounts) {
    fail input.error(
      "numbers from 0 to 1 would be nearly black, so write percentages, as 80% for 0.8"
    )
  }

  alpha
}

// CSS's comma form has four numbers, and the amounts before the alpha are all percentages or all
// plain. This goes by the text, since the commas that haven't been read yet count too.
fn is_comma_form(numbers: Str, amount_count: Size) -> Bool {
  fields = numbers.cut(')').0.split(',').list()
  if fields.size != 4 { return false }

  amounts = fields[..3].last_items(amount_count)
  percentage_count = amounts.count(written => written.trim().ends_with("%"))
  percentage_count == 0 or percentage_count == amount_count
}

// Many art tools give amounts from 0 to 1. With no point among them, they may be whole levels, as
// in a rewrite's rgb(1 0 0).
fn may_be_from_0_to_1(amounts: [Amount]) -> Bool {
  amounts.all(amount => 0 <= amount.value <= number.one and not amount.written.ends_with("%"))
    and amounts.any(amount => amount.written.has('.'))
}

// A hue is an angle, so it wraps around and is never clamped.
fn read_hue(edit input: Scanner) -> Fraction {
  written = next_word(edit input)
  lower = written.lower_ascii()
  degrees = number.parse(lower.strip_suffix("deg") else lower.trim_suffix("°"))
    else fail not_a_number(input, "hue", written)
  Fraction(degrees.floor_mod(full_turn), full_turn)
}

fn read_next_amount(
  edit input: Scanner,
  role: Str,
  bare: Scale,
  edit clamps: List<Clamp>,
) -> Reading {
  _ = input.eat_token(",")
  read_amount(edit input, role, bare, edit clamps)
}

// Reads a percentage, or else a number on the `bare` scale.
pub fn read_amount(
  edit input: Scanner,
  role: Str,
  bare: Scale,
  edit clamps: List<Clamp>,
) -> Reading {
  spec word = peek_word(old input)
  spec digits = word.bytes.strip_suffix("%") else word.bytes
  claim succeeds == number.is_number(digits)

  // A number is reported exactly when, with all of its digits, it's outside its range.
  spec top = if word.ends_with("%") { 100 } else { bare.top / number.one }
  spec exact = number.exact_value(digits)
  claim if succeeds and (exact.side_of(0) < 0 or exact.side_of(top) > 0) {
    clamps.last() is some(clamp)
      and clamps == old clamps + [clamp]
      and clamp.role == role
      and clamp.written == word
  } else {
    clamps == old clamps
  }

  written = next_word(edit input)
  value = number.parse(written.trim_suffix("%")) else fail not_a_number(input, role, written)
  scale: Scale = if written.ends_with("%") { :percent } else { bare }
  amount = Amount { role, written, value }
  Reading { amount, kept: amount.within(scale, edit clamps) }
}

fn not_a_number(input: Scanner, role: Str, written: Str) -> scan.ParseError {
  found = if written.is_empty() { "" } else { ", but found \"{written}\"" }
  input.error("expected a number for {role}{found}")
}
