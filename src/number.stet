// Decimal numbers as people and other programs write them, with any number of digits.
part proofs/number

pub const one = 1_000_000

// This is far outside every range, and is a whole number of turns in degrees.
const huge = 3_600_000_000

pub type Millionths = Int where -2 * huge * one < it < 2 * huge * one

// Reads a number such as 12, -0.5 or .53. Where it has more digits than are kept, the result is
// still on the same side of every limit and is still the same angle:
// - A huge number loses whole turns, and stays huge.
// - Digits after the sixth place make the sixth odd, so 255.0000001 stays above 255, and
//   127.4999999 stays below 127.5.
pub fn parse(text: Str) -> Millionths? {
  claim (result is not none) == is_number(text.bytes)

  // However many digits it has, a number stays below, on or above each whole number.
  spec exact = exact_value(text.bytes)
  claim if result is some(kept) {
    every limit in 1 - huge..huge { (kept - limit * one).sign() == exact.side_of(limit) }
  }

  // Unless it's huge, it's off by less than a millionth.
  claim if result is some(kept) and exact.part.abs() < huge * exact.whole {
    (kept * exact.whole - exact.part * one).abs() < exact.whole
  }

  unsigned = text.strip_prefix("-") else text.trim_prefix("+")
  (before_point, after) = unsigned.cut('.')
  after_point = after else ""
  if before_point.is_empty() and after_point.is_empty() { return none }

  whole = try read_whole(before_point)
  places = try read_places(after_point)
  magnitude = whole * one + places
  proof joining_keeps_the_side(before_point.bytes, after_point.bytes, whole, places)
  if text.starts_with("-") { -magnitude } else { magnitude }
}

fn read_whole(digits: Str) -> Int? {
  claim (result is not none) == are_digits(digits.bytes)
  claim if result is some(kept) { keeps_whole(kept, digits.bytes) }

  var whole = 0
  for symbol in digits.bytes {
    whole = whole * 10 + (try symbol.to_digit(10))
    if whole >= 2 * huge { whole = huge + whole % huge }
  }

  whole
}

fn read_places(digits: Str) -> Int? {
  claim (result is not none) == are_digits(digits.bytes)
  claim if result is some(kept) { keeps_places(kept, digits.bytes) }

  var millionths = 0, place = one
  for at, symbol in digits.bytes {
    invariant is_at_place(place, millionths, digits.bytes[..at])

    digit = try symbol.to_digit(10)
    if place > 1 {
      place /= 10
      millionths += digit * place
    } else if digit > 0 and millionths % 2 == 0 {
      millionths += 1
    }
  }

  proof places_are_kept(place, millionths, digits.bytes)
  millionths
}

// A written number, with all of its digits.
pub spec data ExactNumber { part: Int, whole: Int }

// This is -1 below the limit, 0 on it and 1 above it.
pub spec fn ExactNumber.side_of(self, limit: Int) -> Int { (@part - limit * @whole).sign() }

pub spec fn is_number(text: [u8]) -> Bool {
  (before, after) = around_point(text)
  before.size + after.size > 0 and are_digits(before) and are_digits(after)
}

pub spec fn exact_value(text: [u8]) -> ExactNumber {
  (before, after) = around_point(text)
  size = magnitude_of(before, after)
  ExactNumber { part: if text.first() == '-' { -size.part } else { size.part }, whole: size.whole }
}

spec fn magnitude_of(before: [u8], after: [u8]) -> ExactNumber {
  whole = Int(10).power(after.size)
  ExactNumber { part: value_of_digits(before, 10) * whole + value_of_digits(after, 10), whole }
}

spec fn around_point(text: [u8]) -> ([u8], [u8]) {
  unsigned = if text.first() == '-' or text.first() == '+' { text[1..] } else { text }
  (before, after) = unsigned.cut('.')
  (before, after else [])
}

spec fn are_digits(text: [u8]) -> Bool {
  every symbol in text { '0' <= symbol <= '9' }
}

// Writes a number with no zero that it can do without, as in 30, 30.2 and .5.
pub fn write(value: Int) -> Text {
  require value >= 0

  if value % one == 0 { return "{value / one}" }

  var text = if value < one { "." } else { "{value / one}." }, rest = value % one
  while rest > 0 {
    text.add_int(rest * 10 / one)
    rest = rest * 10 % one
  }

  text
}

test parse {
  "12"                            => 12_000_000
  "+.53"                          => 530_000
  "-0.5"                          => -500_000
  "000000000000000000007.250000000000000000000" => 7_250_000
  "255.0000001"                   => 255_000_001
  "-0.00000000000000000001"       => -1
  "127.4999999"                   => 127_499_999
  "36000000000000000000000000030" => 3_600_000_030_000_000
  ""                              => none
  "-."                            => none
  "-+1"                           => none
  "1.2.3"                         => none
  "0.0000000x"                    => none
  "1e3"                           => none
}

test write {
  0          => "0"
  30_000_000 => "30"
  30_200_000 => "30.2"
  4_000      => ".004"
}

test "a written number reads back" (value: u32) { expect parse(write(value)) == Int(value) }
