import ./helpers { parsed }

fn grouped_names(lines: [Str]) -> List<Text> {
  text = lines.join("\n")
  groups(parsed(text).swatches).map(group => group.map(swatch => swatch.label()).join(" "))
}

test "a color is the same however it's written" {
  expect grouped_names([
    "a = #f0f",
    "b = #0008",
    "c = hsl(-60 100% 50%)",
    "d = rgb(0 0 0 / 53.3%)",
    "e = mix(red, blue)",
  ]) == ["a c e", "b d"]
}

test "one level of any channel makes a different color" {
  expect grouped_names(["#000", "#010000", "#000100", "#000001", "#000000fe"]).is_empty()
  expect grouped_names(["#f000", "#00f0"]).is_empty()
}
