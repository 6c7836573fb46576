// Control characters, direction marks and byte-order marks.
import server/scenarios { CommandResult }
import ../helpers { with_stray_anywhere }
import ./tool { expect_rewrite, output_of, run }

with scenarios

test "a palette can't send control codes to the terminal" {
  outcome = run("", each("#123 // \u{1b}[31m", "#\u{1b}[31m", "a\u{1b}[31m = #123"))
  expect not (outcome.stdout + outcome.stderr).contains("\u{1b}")
}

test "a direction override, embedding or isolate is never printed" {
  for symbol in "\u{202a}\u{202b}\u{202c}\u{202d}\u{202e}\u{2066}\u{2067}\u{2068}\u{2069}".chars {
    expect_rewrite("", [("#123 // \u{200f}{symbol}\u{200f}", "#123 // \u{200f}\u{fffd}\u{200f}")])

    for input in ["a{symbol} = #123", "#\u{200f}{symbol}"] {
      outcome = run("", input)
      expect outcome.exit_code == 1 and not outcome.stderr.contains("{symbol}")
    }
  }
}

test "direction marks don't count in a name, and are kept in names and comments" {
  expect_rewrite("", [
    ("gold\u{200e} = #c90", "gold\u{200e} = #c90"),
    ("trim = gold\u{61c}", "trim = #c90"),
    ("זהב\u{200f} = #CC8833  // קיר!\u{200f}", "זהב\u{200f} = #c83  // קיר!\u{200f}"),
    ("wall = זהב", "wall = #c83"),
  ])
}

// Between them, these have a name in each section of the report, and in each kind of error.
const marked_samples = [
  "a b = #1238 // c\n#1238\nd: mix(a b 5%, red)\ne = #11223389",
  "t an = #123\nT an = x\ntan",
]

test "a direction mark does just what a zero-width space does, wherever it is" {
  sample = marked_samples[each(0..2)]
  options = each("--near 1", "--link --names --palette-only", "--over e\u{200b}x")
  for input in with_stray_anywhere(sample, "\u{200b}") {
    spaced = run(options, input)
    for mark in ["\u{200e}", "\u{200f}", "\u{61c}"] {
      marked = run(options.replace("\u{200b}", mark), input.replace("\u{200b}", mark))
      expect marked == CommandResult {
        exit_code: spaced.exit_code,
        stdout: spaced.stdout.replace("\u{200b}", mark),
        stderr: spaced.stderr.replace("\u{200b}", mark),
      }
    }
  }
}

test "joined Windows files are read, whatever each one starts with" {
  input = "\u{feff}// Canyon\r\nochre = #CC8833\r\n\u{feff}// Harbor\r\nhull = navy\r\n"
    + "\u{feff}\r\n\u{feff}#112244\r\n\u{feff}trim = ochre\r\n"
  expect output_of("--palette-only", input)
    == "// Canyon\nochre = #c83\n// Harbor\nhull = #000080\n\n#124\ntrim = #c83\n"
}

test "a linked line keeps a name's byte-order mark only where its indent depends on it" {
  expect_rewrite("--link", [
    ("#112233", "ink"),
    (" \u{feff}ink = #123", " \u{feff}ink = #123"),
    ("#445566", " \u{feff} slate"),
    (" \u{feff} slate = #456", " \u{feff} slate = #456"),
  ])
}

test "a rewrite ends each line with LF, and replaces other control characters" {
  input = "// old Mac\rtan = #112233\u{2028}trim = tan // \u{1b}[0m\u{202e}\u{85}wall =\u{c}#CC8833"
  expect output_of("--palette-only", input)
    == "// old Mac\ntan = #123\ntrim = #123 // \u{fffd}[0m\u{fffd}\nwall = #c83\n"
}
