// A color is its four eight-bit sRGB channels, however it was written.

pub const opaque: u8 = 255

pub data Color { red: u8, green: u8, blue: u8, alpha: u8 }

pub fn Color.new(red: u8, green: u8, blue: u8, alpha: u8 = opaque) -> Color {
  Color { red, green, blue, alpha }
}

pub fn Color.is_opaque(self) -> Bool { @alpha == opaque }

// Black and white count as grays.
pub fn Color.is_gray(self) -> Bool { @red == @green and @green == @blue }

// A gray or a white that's picked from a picture is seldom exact.
pub fn Color.is_nearly_gray(self) -> Bool {
  max(@red, max(@green, @blue)) - min(@red, min(@green, @blue)) <= 5
}

// The largest difference in any of the four channels.
pub fn Color.distance(self, other: Color) -> Int {
  spec channels = [
    (@red, other.red),
    (@green, other.green),
    (@blue, other.blue),
    (@alpha, other.alpha),
  ]
  claim every (a, b) in channels { -result <= a - b <= result }
  claim any (a, b) in channels { a - b == result or b - a == result }

  max(
    max(difference(@red, other.red), difference(@green, other.green)),
    max(difference(@blue, other.blue), difference(@alpha, other.alpha)),
  )
}

fn difference(a: u8, b: u8) -> Int { (Int(a) - b).abs() }

// Returns what this color looks like on a background. Like a browser, it blends the sRGB levels
// and not the light that they stand for.
pub fn Color.over(self, background: Color) -> Color {
  require background.is_opaque()

  claim result.is_opaque()
  claim is_nearest_blend(result.red, @red, background.red, @alpha)
    and is_nearest_blend(result.green, @green, background.green, @alpha)
    and is_nearest_blend(result.blue, @blue, background.blue, @alpha)

  // The background never shows through an opaque color, and an invisible one never tints it.
  claim if @is_opaque() { result == self }
  claim if @alpha == 0 { result == background }

  Color(
    blend(@red, background.red, @alpha),
    blend(@green, background.green, @alpha),
    blend(@blue, background.blue, @alpha),
  )
}

fn blend(front: Int, back: Int, alpha: Int) -> u8 {
  u8((front * alpha + back * (255 - alpha) + 127) / 255)
}

spec fn is_nearest_blend(level: Int, front: Int, back: Int, alpha: Int) -> Bool {
  2 * (255 * (level - back) - alpha * (front - back)).abs() < 255
}

test "half-transparent red over blue" {
  expect Color(255, 0, 0, 128).over(Color(0, 0, 255)) == Color(128, 0, 127)
}
