import ./helpers { parsed }

fn written(color: Color, notation: Notation, palette_text: Str = "") -> Text {
  Style { notation, prefers_names: true }.write(color, parsed(palette_text))
}

test "a name is written only if it's shorter, and not on a tie" {
  expect written(Color(255, 0, 0), :hex) == "red"
  expect written(Color(0, 0, 255), :hex) == "#00f"
  expect written(Color(255, 255, 255), :hex) == "#fff"
  expect written(Color(0, 0, 139), :rgb) == "darkblue"
  expect written(Color(72, 61, 139), :rgb) == "darkslateblue"
  expect written(Color(0, 250, 154), :rgb) == "rgb(0 250 154)"
}

test "a name that the palette defines is never written, however it's spelled" {
  name = each("red", "RED", "R\u{200b}ed", "\u{feff}\u{feff}red")
  expect written(Color(255, 0, 0), :hex, "{name} = {each("#c00", "#f00")}") == "#f00"
}

test "a name is hidden by neither a longer name, a comment nor a use of it" {
  expect written(Color(255, 0, 0), :hex, each("dark red = #c00", "// red = #c00", "red")) == "red"
}

test "a color's second name is written if the palette defines only its first" {
  cyan = Color(0, 255, 255)
  expect written(cyan, :rgb, each("", "cyan = #123")) == "aqua"
  expect written(cyan, :rgb, "aqua = #123") == "cyan"
  expect written(cyan, :rgb, "aqua = #123\ncyan = #456") == "rgb(0 255 255)"
}
