// The option --names.
import server/scenarios
import ./tool { expect_rewrite, output_of }

with scenarios

test "--names writes a color's name where that's shorter than its hex" {
  expect_rewrite("--names", [
    ("// Harbor", "// Harbor"),
    ("trim = #FFD700  // brass", "trim = gold  // brass"),
    ("hull: Navy", "hull: navy"),
    ("flag = rgb(255 0 0)", "flag = red"),
    ("sea  = #00f", "sea  = #00f"),
    ("sail = white", "sail = #fff"),
    ("sky  = #87ceeb", "sky  = #87ceeb"),
    ("", ""),
    ("#d2b48c", "tan"),
  ])
}

test "a color has a name only if all four channels match" {
  expect_rewrite("--names", [
    ("a = #ffd701", "a = #ffd701"),
    ("b = #ffd70080", "b = #ffd70080"),
    ("c = #ffd700ff", "c = gold"),
    ("d = transparent", "d = #0000"),
    ("e = #f000", "e = #f000"),
  ])
}

test "more names are shorter than rgb(), and the first in the alphabet is written" {
  expect_rewrite("--names --to rgb", [
    ("sea = #00f", "sea = blue"),
    ("sail = #fff", "sail = white"),
    ("ice = cyan", "ice = aqua"),
    ("neon = magenta", "neon = fuchsia"),
    ("stone = GREY", "stone = gray"),
    ("clear = #0000", "clear = transparent"),
    ("fade = #fff0", "fade = rgb(255 255 255 / 0)"),
    ("straw = #fafad2", "straw = rgb(250 250 210)"),
  ])
}

test "a mixed or clamped color gets its name too" {
  expect_rewrite(
    "--names --to hsl",
    [
      ("ink = #000", "ink = black"),
      ("paper = #fff", "paper = white"),
      ("mid = mix(ink, paper)", "mid = gray"),
      ("hot = hsl(0 120% 50%)", "hot = red"),
      ("field = #00fa9a", "field = hsl(157 100% 49%)"),
      ("wall = #c83", "wall = hsl(33.3 60% 50%)"),
    ],
    warning: "line 4: warning: saturation 120% is outside 0 to 100%, clamped to 100%",
  )
}

test "with --link, a name is written wherever a literal would be" {
  expect_rewrite("--names --link", [
    ("#ffd700", "trim"),
    ("trim = rgb(255 215 0)", "trim = gold"),
    ("lamp = #FFD700", "lamp = trim"),
    ("haze = mix(#000080, #fff 25%)", "haze = mix(navy, #fff 25%)"),
    ("sail = White", "sail = white"),
    ("stone = grey", "stone = grey"),
    ("mid = mix(black, white)", "mid = mix(black, white)"),
  ])
}

// Here `gold` would make a cycle, and `navy` would be another color.
test "--names never writes a name that the palette defines" {
  input = "trim = #ffd700\nGold = #ffd700\nhaze = mix(#000080, #f00 0%)\nnavy = #124\n"
  expect output_of("--names --palette-only", input)
    == "trim = #ffd700\nGold = #ffd700\nhaze = #000080\nnavy = #124\n"
  expect output_of("--names --link --palette-only", input)
    == "trim = #ffd700\nGold = trim\nhaze = mix(#000080, red 0%)\nnavy = #124\n"
}

test "--names never writes a name that's alike to a swatch's" {
  expect_rewrite("--names --to rgb", [
    ("sky blue = skyblue", "sky blue = rgb(135 206 235)"),
    ("light blue = #123", "light blue = rgb(17 34 51)"),
    ("pale = #add8e6", "pale = rgb(173 216 230)"),
    ("- aqua: #124", "- aqua: rgb(17 34 68)"),
    ("ice = #0ff", "ice = cyan"),
    ("gold2 = #c90", "gold2 = rgb(204 153 0)"),
    ("trim = gold", "trim = gold"),
    ("navy = #001", "navy = rgb(0 0 17)"),
    (`"navy" = #002`, `"navy" = rgb(0 0 34)`),
    ("hull = navy", "hull = rgb(0 0 17)"),
  ])
}

test "--names leaves the report's other sections alone" {
  input = """
    trim = gold
    lamp = #ffd700
    brass = #ffd701
    veil = #ff000080
    """

  expected = """
    Colors
      trim   #ffd700    medium yellow, opaque
      lamp   #ffd700    medium yellow, opaque
      brass  #ffd701    medium yellow, opaque
      veil   #ff000080  medium red, half transparent

    Duplicates
      #ffd700  trim, lamp

    Near duplicates (within 1)
      brass  #ffd701  1 from trim, #ffd700

    Over #fff (white)
      veil  #ff000080  ->  #ff7f7f  light red

    Palette in hex
    trim = gold
    lamp = gold
    brass = #ffd701
    veil = #ff000080

    """

  expect output_of("--names --near 1", input) == expected
}
