// The option --link.
import server/scenarios
import ./tool { expect_rewrite, output_of }

with scenarios

test "a linked palette keeps its names and mixes" {
  expect_rewrite(
    "--to rgb --link",
    [
      ("Night  Sky = #112244", "Night  Sky = rgb(17 34 68)"),
      ("a = MIX( NIGHT SKY 75.0% ,White )", "a = mix(Night Sky, white 25%)"),
      ("b = mix(night sky 50%, #124 50%)", "b = mix(Night Sky, rgb(17 34 68))"),
      ("c = mix(hsl(0 100% 50% / 50%) 99.5%, a)", "c = mix(rgb(255 0 0 / .5), a .5%)"),
      ("d = mix(a 66.666667%, b)", "d = mix(a, b 33.333333%)"),
      ("e = mix(a, b 120%)  // too much", "e = mix(a, b 100%)  // too much"),
      ("f: GOLD", "f: gold"),
    ],
    warning: "line 6: warning: share 120% is outside 0 to 100%, clamped to 100%",
  )
}

test "linking sets each copy of a literal to the first one that has a name" {
  expect_rewrite("--link", [
    ("wall = ochre", "wall = ochre"),
    ("#cc8833 // from the sketch", "ochre // from the sketch"),
    ("", ""),
    ("ochre = rgb(204 136 51)", "ochre = #c83"),
    ("sand:#c83f", "sand:ochre"),
    ("glaze = #cc8833fe", "glaze = #cc8833fe"),
    ("gray = mix(black, white)", "gray = mix(black, white)"),
    ("stone = #808080", "stone = #808080"),
    ("slate = rgb(50% 50% 50%)", "slate = stone"),
    ("#112244", "#124"),
    ("rgb(17 34 68)", "#124"),
  ])
}

test "linking changes only the rewritten palette" {
  report = output_of("canyon").trim_suffix(output_of("canyon --palette-only"))
  expect output_of("canyon --link") == report + output_of("canyon --link --palette-only")
}
