// Other people write a shared palette, so its text mustn't be able to control a terminal.

// std counts the three invisible direction marks as unsafe too, but Hebrew and Arabic need them.
// Unlike an override, an embedding or an isolate, a mark acts just as a letter of its script does.
pub fn is_unsafe(symbol: Char) -> Bool {
  symbol.is_unsafe_to_print() and symbol is not '\u{200e}' | '\u{200f}' | '\u{61c}'
}

pub fn replace_unsafe(text: Str, stand_in: fn(Char) -> Text) -> Text {
  var safe = ""
  for symbol in text.chars {
    if is_unsafe(symbol) { safe.add(stand_in(symbol)) } else { safe.push_char(symbol) }
  }

  safe
}
