// The tests in this folder run the real main on a simulated machine, by these helpers.
import server/scenarios { CommandResult, run_command }
import ../main

// The machine has this in a file named canyon.
const canyon = """
  // Canyon
  ochre = #CC8833  // walls
  clay  = rgb(80% 53% 20%)
  sand: hsl(30 60% 50%)

  dusk = mix(ochre, night 25%)
  night = #124
  haze = rgba(255, 255, 255, 0.50)
  rgb(204 136 51)
  """

pub fn with_tool(scene: fn()) {
  scenarios.run(main.main, autostart: false, files: [("canyon", canyon)], scene)
}

pub fn run(arguments: Str, input: Str = "") -> CommandResult {
  var outcome = CommandResult {}
  with_tool(() => { outcome = run_command(arguments, input: input) })
  outcome
}

// Returns the output of a run that has to succeed without a warning.
pub fn output_of(arguments: Str, input: Str = "") -> Text {
  outcome = run(arguments, input)
  expect outcome.exit_code == 0 and outcome.stderr == ""
  outcome.stdout
}

// Each pair is one line of a palette, as it's typed and as it has to be rewritten.
pub fn expect_rewrite(options: Str, lines: [(Str, Str)], warning: Str? = none) {
  typed = lines.map(line => line.0).join("\n")
  expect run("{options} --palette-only", typed) == CommandResult {
    stdout: lines.map(line => "{line.1}\n").join(""),
    stderr: if warning is some(message) { "swatch: {message}\n" } else { "" },
  }
}

// What a run gives if it prints this one message and nothing else.
pub fn refusal(exit_code: Int, message: Str) -> CommandResult {
  CommandResult { exit_code, stderr: "swatch: {message}\n" }
}
