// The option --over. The mistakes that a palette's line can make too are in errors.tests.
import server/scenarios
import ./tool { output_of, refusal, run }

with scenarios

test "the background is white unless one is chosen" {
  expect output_of("", "white = #ffe").contains("Over #fff (white)\n  none\n")
  expect output_of("canyon --over Black").contains("Over #000 (black)\n")
}

test "a background's clamp is a warning" {
  clamped = run("canyon --over rgb(0,0,256)")
  expect clamped.stdout.contains("haze  #ffffff80  ->  #8080ff  light blue")
  expect clamped.stderr == "swatch: --over: warning: blue 256 is outside 0 to 255, clamped to 255\n"
}

test "a background that's translucent or can't be worked out is an error" {
  (background, message) = each(
    ("haze", "the background has to be opaque"),
    ("mix(night,day)", `no swatch is named "day"`),
    ("hsl(0,0)", "expected a number for lightness"),
  )

  expect run("canyon --over {background}") == refusal(2, "--over: error: {message}")
}
