// The option --near.
import server/scenarios
import ./tool { expect_rewrite, output_of, run }

with scenarios

test "a near color's row names the nearest earlier color" {
  input = """
    a = #646464
    b = #686464
    tie = #666464
    copy = rgb(102 100 100)
    #6a6666
    closer = #676464
    far = #646764
    glaze = #646464fd
    """

  expected = """
    Colors
      a         #646464    dark gray, opaque
      b         #686464    medium grayish red, opaque
      tie       #666464    dark grayish red, opaque
      copy      #666464    dark grayish red, opaque
      (line 5)  #6a6666    medium grayish red, opaque
      closer    #676464    dark grayish red, opaque
      far       #646764    dark grayish green, opaque
      glaze     #646464fd  dark gray, nearly opaque

    Duplicates
      #666464  tie, copy

    Near duplicates (within 2)
      tie       #666464    2 from a, #646464
      (line 5)  #6a6666    2 from b, #686464
      closer    #676464    1 from b, #686464
      glaze     #646464fd  2 from a, #646464

    Over #fff (white)
      glaze  #646464fd  ->  #656565  dark gray

    Palette in hex
    a = #646464
    b = #686464
    tie = #666464
    copy = #666464
    #6a6666
    closer = #676464
    far = #646764
    glaze = #646464fd

    """

  expect output_of("--near 2", input) == expected
}

test "near colors are in the chosen notation, however they were written" {
  input = """
    ink = #000
    mid = mix(ink, white)
    pale = rgb(160 160 160)
    coal = rgb(33 0 0)
    """

  expected = """
    Colors
      ink   rgb(0 0 0)        black, opaque
      mid   rgb(128 128 128)  medium gray, opaque
      pale  rgb(160 160 160)  light gray, opaque
      coal  rgb(33 0 0)       very dark red, opaque

    Duplicates
      none

    Near duplicates (within 32)
      pale  rgb(160 160 160)  32 from mid, rgb(128 128 128)

    Over rgb(255 255 255) (white)
      none

    Palette in rgb
    ink = rgb(0 0 0)
    mid = rgb(128 128 128)
    pale = rgb(160 160 160)
    coal = rgb(33 0 0)

    """

  expect output_of("--to rgb --near 32", input) == expected
}

test "with no near colors, the section says none" {
  input = """
    ochre = #c83
    sand = #cc8833
    clay = #cc8633
    """

  expected = """
    Colors
      ochre  #c83     medium orange, opaque
      sand   #c83     medium orange, opaque
      clay   #cc8633  medium orange, opaque

    Duplicates
      #c83  ochre, sand

    Near duplicates (within 1)
      none

    Over #fff (white)
      none

    Palette in hex
    ochre = #c83
    sand = #c83
    clay = #cc8633

    """

  expect output_of("--near 1", input) == expected
}

test "linking and near colors work together" {
  input = """
    // Canyon at dusk
    ochre     = #CC8833  // the walls
    clay      = rgb(80% 53% 20%)
    sandstone = hsl(33.3 60% 50%)
    dusk      = mix(ochre, night sky 25%)
    night sky = #124
    haze      = rgba(255, 255, 255, 0.50)
    """

  expected = """
    Colors
      ochre      #c83       medium orange, opaque
      clay       #cc8733    medium orange, opaque
      sandstone  #c83       medium orange, opaque
      dusk       #aa2b40    medium red, opaque
      night sky  #124       very dark blue, opaque
      haze       #ffffff80  white, half transparent

    Duplicates
      #c83  ochre, sandstone

    Near duplicates (within 2)
      clay  #cc8733  1 from ochre, #c83

    Over #fff (white)
      haze  #ffffff80  ->  #fff  white

    Palette in hex
    // Canyon at dusk
    ochre     = #c83  // the walls
    clay      = #cc8733
    sandstone = ochre
    dusk      = mix(ochre, night sky 25%)
    night sky = #124
    haze      = #ffffff80

    """

  expect output_of("--link --near 2", input) == expected
}

test "near colors are never merged, and add nothing to the palette alone" {
  expect_rewrite(
    "--to hsl --link --near 5",
    [
      ("Red = rgb(300 0 0)", "Red = hsl(0 100% 50%)"),
      ("flag = #f00", "flag = Red"),
      ("trim = RED", "trim = Red"),
      ("paper = white", "paper = white"),
      ("chalk = #ffffff", "chalk = hsl(0 0% 100%)"),
      ("rose = #fe0000", "rose = hsl(0 100% 49.8%)"),
    ],
    warning: "line 1: warning: red 300 is outside 0 to 255, clamped to 255",
  )
}

test "the limit for near colors is a whole number from 1 to 32" {
  limit = each("33", "0", "-1", "1.5", "2.0", "1e1", "0x2", "two", "", "9".repeat(30))
  outcome = run(each("--near {limit}", "--palette-only --near={limit}"), "ochre = #c83\n")
  expect outcome.exit_code == 2 and outcome.stdout == "" and outcome.stderr.contains("--near")
}
