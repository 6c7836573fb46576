import ./hex

type Percent = Int where 0 <= it <= 100

fn from_hex(digits: Str) -> Color { hex.read_digits(digits) else fail NotHex {} }

type NotHex {}

fn mixed(first: Str, second: Str, percent: Percent) -> Text {
  hex.write_digits(mix(from_hex(first), from_hex(second), percent * number.one))
}

test "hues take the shorter way" {
  expect mixed("f00", "00f", 50) == "f0f"
  expect mixed("f00", "0f0", 50) == "ff0"
  expect mixed("f03", "f30", 50) == "f00"
  expect mixed("f0f", "ff0", 75) == "ff8000"
}

test "opposite hues don't cross 0 degrees" {
  expect mixed("f00", "0ff", 50) == "80ff00"
  expect mixed("0ff", "f00", 50) == "80ff00"
}

test "gray, black and white don't pull blue toward red" {
  expect mixed("00f", "808080", 50) == "4040bf"
  expect mixed("000", "00f", 50) == "202060"
  expect mixed("00f", "fff", 50) == "9f9fdf"
}

test "a transparent gray only fades a color" { expect mixed("c83", "0000", 50) == "cc883380" }

test "two grays give their average, and a half rounds up" (a: u8, b: u8) {
  level = u8((Int(a) + b + 1) / 2)
  expect mix(Color(a, a, a), Color(b, b, b), whole_mix / 2) == Color(level, level, level)
}

test "all of one color is that color" (first: Color, second: Color, share: Share) {
  expect mix(first, second, 0) == first
  expect mix(first, second, whole_mix) == second
  expect mix(first, first, share) == first
}

test "the order of the colors doesn't matter" (first: Color, second: Color, share: Share) {
  expect mix(first, second, share) == mix(second, first, whole_mix - share)
}
