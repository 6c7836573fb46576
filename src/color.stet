// A color is its four eight-bit sRGB channels, however it was written.

pub const opaque: u8 = 255

pub data Color { red: u8, green: u8, blue: u8, alpha: u8 }

pub fn Color.new(red: u8, green: u8, blue: u8, alpha: u8 = opaque) -> Color {
  Color { red, green, blue, alpha }
}

pub fn Color.is_opaque(self) -> Bool { @alpha == opaque }

// Black and white count as grays.
pub fn Color.is_gray(self) -> Bool { @red == @green and @green == @blue }
