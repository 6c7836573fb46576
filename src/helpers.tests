// What the tests of several modules share.
import ./palette { Palette }
import ./remark { Remark }

// Returns none if the palette is refused.
pub fn accepted(text: Str) -> Palette? {
  var remarks = List<Remark>()
  Palette.parse(text, edit remarks)
}

pub fn parsed(text: Str) -> Palette { accepted(text) else panic("this palette is valid") }

// People replace their palettes with a rewrite, so it has to say the same and be safe to print.
pub fn expect_faithful(rewrite: Str, original: Palette) {
  var remarks = List<Remark>()
  read_back = Palette.parse(rewrite, edit remarks)
  expect read_back?.swatches == original.swatches and remarks.is_empty()
  expect read_back?.lines.size == original.lines.size
  expect not rewrite.split('\n').any(line => line.starts_with("\u{feff}"))
  expect rewrite.chars.all(is_safe_to_print)
}

// This is kept apart from printing.is_unsafe on purpose, so that one slip can't change both.
fn is_safe_to_print(symbol: Char) -> Bool {
  symbol is '\t' | '\n' | '\u{200e}' | '\u{200f}' | '\u{61c}' or not symbol.is_unsafe_to_print()
}

// Every ASCII character, and some odd spaces, line endings and invisible marks.
pub fn likely_strays() -> List<Char> {
  List.filled_by(128, code => Char(u8(code)))
    + "\u{85}\u{a0}\u{61c}\u{200b}\u{200f}\u{2028}\u{202e}\u{3000}\u{feff}".char_list()
}

// Returns a copy of an ASCII sample for each position, with the stray text put there.
pub fn with_stray_anywhere(sample: Str, stray: Str) -> List<Text> {
  List.filled_by(sample.size + 1, at => "{sample[..at]}{stray}{sample[at..]}")
}
