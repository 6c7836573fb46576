// Hex colors: #rgb, #rgba, #rrggbb and #rrggbbaa.
import ./color { Color, opaque }

type Digit = Int where 0 <= it < 16

// Reads the digits that follow the #.
pub fn read_digits(digits: [u8]) -> Color? {
  if digits.size is not 3 | 4 | 6 | 8 { return none }

  Color {
    red: try read_channel(digits, 0),
    green: try read_channel(digits, 1),
    blue: try read_channel(digits, 2),
    alpha: if digits.size is 4 | 8 { try read_channel(digits, 3) } else { opaque },
  }
}

// In the short forms, a channel's one digit stands for both.
fn read_channel(digits: [u8], index: Int) -> u8? {
  (high_at, low_at) = if digits.size <= 4 { (index, index) } else { (2 * index, 2 * index + 1) }
  high = try digits[high_at].to_digit(16)
  low = try digits[low_at].to_digit(16)
  u8(16 * high + low)
}

// Writes the digits that follow the #.
pub fn write_digits(color: Color) -> Text {
  claim read_digits(result.bytes) == color

  is_short = is_doubled(color.red)
    and is_doubled(color.green)
    and is_doubled(color.blue)
    and is_doubled(color.alpha)

  var digits = ""
  write_channel(edit digits, color.red, is_short)
  write_channel(edit digits, color.green, is_short)
  write_channel(edit digits, color.blue, is_short)
  if not color.is_opaque() { write_channel(edit digits, color.alpha, is_short) }
  digits
}

fn is_doubled(channel: u8) -> Bool { channel / 16 == channel % 16 }

fn write_channel(edit digits: Text, channel: u8, is_short: Bool) {
  if not is_short { digits.push(symbol(channel / 16)) }
  digits.push(symbol(channel % 16))
}

fn symbol(digit: Digit) -> Ascii {
  if digit < 10 { '0' + u8(digit) } else { 'a' + u8(digit - 10) }
}

pub proof fn no_spelling_is_shorter(digits: [u8], color: Color) {
  require read_digits(digits) == color
  claim write_digits(color).size <= digits.size
}

test read_digits {
  "c83"      => Color(204, 136, 51)
  "C838"     => Color(204, 136, 51, 136)
  "cc8733"   => Color(204, 135, 51)
  "cc873380" => Color(204, 135, 51, 128)
  ""         => none
  "cc873"    => none
  "c8g"      => none
}

test write_digits {
  Color(204, 136, 51)      => "c83"
  Color(204, 136, 51, 0)   => "c830"
  Color(204, 135, 10)      => "cc870a"
  Color(204, 136, 51, 128) => "cc883380"
}
