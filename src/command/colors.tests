// The colors that numbers and mixes come to.
import server/scenarios
import ./tool { expect_rewrite }

with scenarios

test "small numbers that aren't on a scale from 0 to 1 are read as they're written" {
  expect_rewrite("", [
    ("rgb(1 0 0)", "#010000"),
    ("rgb(.8% .5% .2%)", "#020101"),
    ("rgb(20.5 .5 0)", "#150100"),
    ("hsl(30 60 50)", "#cc8033"),
    ("hsl(99 9% .2%)", "#000100"),
    ("rgba(0, 0, 1, 0.5)", "#00000180"),
    ("hsl(30.5 0 1)", "#030303"),
    ("hsl(30 .5 50)", "#80807f"),
  ])
}

test "a nearly gray part gives no hue to a mix" {
  expect_rewrite("", [
    ("a = mix(#808180, red)", "a = #c04040"),
    ("b = mix(snow, blue)", "b = #7d7dff"),
    ("c = mix(blue, #858080 25%)", "c = #2121e0"),
    ("d = mix(blue, #868080 25%)", "d = #8021e0"),
    ("e = mix(#858080, #808580)", "e = #858580"),
    ("f = mix(snow, white)", "f = #fefdfd"),
    ("g = mix(snow 100%, blue)", "g = #fffafa"),
    ("h = mix(#80818080, red)", "h = #d52b2bc0"),
  ])
}

test "a mix takes the shorter way between its stored hues, and a gray gives none" {
  expect_rewrite("", [
    ("a = mix(#f03, #f30)", "a = #f00"),
    ("b = mix(red, cyan)", "b = #80ff00"),
    ("c = mix(cyan, red)", "c = #80ff00"),
    ("d = mix(blue, #808080)", "d = #4040bf"),
    ("e = mix(#c83, transparent)", "e = #cc883380"),
    ("f = mix(red, #00f0)", "f = #ff00ff80"),
    ("g = hsl(400 60% 50%)", "g = #c93"),
    ("h = mix(hsl(184 20% 50%), hsl(3 20% 50%))", "h = #7d9966"),
  ])
}
