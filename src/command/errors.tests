// A palette's mistakes and clamps.
import server/scenarios { CommandResult }
import ./tool { expect_rewrite, refusal, run }

with scenarios

test "a clamp is a warning" {
  expect_rewrite(
    "--to rgb",
    [("hot = rgb(300 0 0)", "hot = rgb(255 0 0)")],
    warning: "line 1: warning: red 300 is outside 0 to 255, clamped to 255",
  )
}

test "a palette with a mistake isn't rewritten in part" {
  expect run("", "a = #123\nb = c") == refusal(1, `line 2: error: no swatch is named "c"`)
}

test "each swatch on a cycle gets an error" {
  message = "error: this swatch is defined in terms of itself"
  expect run("--palette-only", "wall = dusk\ndusk = mix(dawn, #124)\ndawn = dusk\n")
    == CommandResult {
      exit_code: 1,
      stderr: "swatch: line 2: {message}\nswatch: line 3: {message}\n",
    }
}

test "--link doesn't change an error" {
  wrong = "a = rgb(300 0 0)\nb = c"
  expect run("--link", wrong) == run("", wrong)
}

test "--names doesn't change an error" {
  expect run("--names --palette-only", "trim = #ffd700\nhull = navvy\n")
    == refusal(1, `line 2: error: no swatch is named "navvy"`)
}

test "a name that's alike to a swatch's is an error, in a line or the background" {
  (swatch, used) = each(
    (`"gold"`, "gold"),
    ("- gold", "GOLD"),
    ("Light Blue", "lightblue"),
    ("İndigo", "indigo"),
    ("gold\u{2800}", "gold"),
    ("gold\u{fffc}", "gold"),
  )

  message = "error: \"{used}\" is CSS's name, but may mean \"{swatch}\" on line 1"
  for value in [used, "mix({used}, white)"] {
    expect run("--palette-only", "{swatch} = #123\ntrim = {value}\n")
      == refusal(1, "line 2: {message}")
  }

  expect run("--over {used}", "{swatch} = #c90\nhaze = #ffffff80\n")
    == refusal(2, "--over: {message}")
}

test "a decimal comma is an error" {
  expect run("--palette-only", "ochre = hsl(30 60% 50,5%)\n")
    == refusal(1, "line 1: error: write a decimal with a point, and put / before an alpha")
}

test "numbers from 0 to 1 are an error, in a line or the background" {
  message = "error: numbers from 0 to 1 would be nearly black, so write percentages, as 80% for 0.8"
  for color in ["rgb(0.8, 0.53, 0.2)", "hsl(30, 0.6, 0.5)", "mix(red, rgb(1 .5 0))"] {
    expect run("--palette-only", "ochre = {color}\n") == refusal(1, "line 1: {message}")
  }

  expect run("canyon --over rgb(1.0,1,1)") == refusal(2, "--over: {message}")
}
