// The report's layout, and the rewritten palette that ends it.
import server/scenarios
import ../notation { Notation }
import ./tool { output_of }

with scenarios

test "the report comes before the rewritten palette" {
  expected = """
    Colors
      ochre     #c83       medium orange, opaque
      clay      #cc8733    medium orange, opaque
      sand      #cc8033    medium orange, opaque
      dusk      #aa2b40    medium red, opaque
      night     #124       very dark blue, opaque
      haze      #ffffff80  white, half transparent
      (line 9)  #c83       medium orange, opaque

    Duplicates
      #c83  ochre, (line 9)

    Over #124 (very dark blue)
      haze  #ffffff80  ->  #8891a2  medium grayish blue

    Palette in hex

    """

  expect output_of("canyon --over night") == expected + output_of("canyon --palette-only")
}

test "a rewrite changes only the colors" {
  expected = """
    // Canyon
    ochre = #c83  // walls
    clay  = #cc8733
    sand: #cc8033

    dusk = #aa2b40
    night = #124
    haze = #ffffff80
    #c83

    """

  expect output_of("canyon --palette-only") == expected

  rewritten = output_of("canyon --palette-only --to {each(Notation.all).name}")
  expect output_of("- --palette-only", rewritten) == expected
}

test "one very long name doesn't widen every row" {
  printed = output_of("", "{"a".repeat(200)} = #123\nb = #fff")
  expect printed.contains("\n  b  #fff  white, opaque\n")
}
