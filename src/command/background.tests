// The option --over. The mistakes that a palette's line can make too are in errors.tests.
import server/scenarios
import ./tool { expect_rewrite, output_of, refusal, run }

with scenarios

test "the background is white unless one is chosen" {
  expect output_of("", "white = #ffe").contains("Over #fff (white)\n  none\n")
  expect output_of("canyon --over Black").contains("Over #000 (black)\n")
}

test "a background's clamp is a warning" {
  clamped = run("canyon --over rgb(0,0,256)")
  expect clamped.stdout.contains("haze  #ffffff80  ->  #8080ff  light blue")
  expect clamped.stderr == "swatch: --over: warning: blue 256 is outside 0 to 255, clamped to 255\n"
}

test "a background that's translucent or can't be worked out is an error" {
  (background, message) = each(
    ("haze", "the background has to be opaque"),
    ("mix(night,day)", `no swatch is named "day"`),
    ("hsl(0,0)", "expected a number for lightness"),
  )

  expect run("canyon --over {background}") == refusal(2, "--over: error: {message}")
}

test "a background may be a mix of the palette's names and CSS's" {
  input = """
    night sky = #112244
    haze = rgba(255, 255, 255, 0.5)
    glaze: rgb(204 136 51 / 20%)
    """

  expected = """
    Colors
      night sky  #124       very dark blue, opaque
      haze       #ffffff80  white, half transparent
      glaze      #c833      medium orange, mostly transparent

    Duplicates
      none

    Over #35518b (dark blue)
      haze   #ffffff80  ->  #9aa8c5  light blue
      glaze  #c833      ->  #535c79  medium grayish blue

    Palette in hex
    night sky = #124
    haze = #ffffff80
    glaze: #c833

    """

  expect output_of("--over 'mix(Night Sky, white 25%)'", input) == expected
}

test "a background may use a swatch's own name, though another is alike to it" {
  expect_rewrite(
    "--over 'mix(Gold, navy 120%)'",
    [
      ("gold = #cc9900", "gold = #c90"),
      (`"gold" = #123`, `"gold" = #123`),
      ("Sky Blue = skyblue", "Sky Blue = #87ceeb"),
      ("trim = mix(gold 100%, sky blue)", "trim = #c90"),
    ],
    warning: "--over: warning: share 120% is outside 0 to 100%, clamped to 100%",
  )
}

test "a background gets just one error, and an unknown name comes before one that's alike" {
  expect run("--over 'mix(gold, day)'", "gold! = #c90")
    == refusal(2, `--over: error: no swatch is named "day"`)
}
