// Exact fractions from 0 to 1. Colors are worked out in these and rounded once, at the end, so a
// channel that falls exactly between two bytes always rounds the same way.

// A product of two wholes and a few thousand still fits in an i128.
const max_whole = 10_000_000_000_000_000

pub data Fraction { part: Int, whole: Int } where 0 <= part <= whole and 1 <= whole <= max_whole

pub fn Fraction.new(part: Int, whole: Int) -> Fraction {
  require 0 <= part <= whole and 1 <= whole <= max_whole

  Fraction { part, whole }
}

// Returns the nearest of a channel's 256 levels. A half rounds up.
pub fn Fraction.to_byte(self) -> u8 {
  claim -@whole < 2 * (result * @whole - 255 * @part) <= @whole

  u8((510 * @part + @whole) / (2 * @whole))
}

test "a fraction rounds to the nearest byte, and a half rounds up" {
  expect Fraction(0, 1).to_byte() == 0
  expect Fraction(499, 1000).to_byte() == 127
  expect Fraction(1, 2).to_byte() == 128
  expect Fraction(max_whole, max_whole).to_byte() == 255
}
