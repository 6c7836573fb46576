// These tests run the real main on a simulated machine.
import server/scenarios { CommandResult, run_command, start_command, write_file }

const sample = """
  // Canyon
  ochre = #CC8833  // walls
  clay  = rgb(80% 53% 20%)
  sand: hsl(30 60% 50%)

  dusk = mix(ochre, night 25%)
  night = #124
  haze = rgba(255, 255, 255, 0.50)
  rgb(204 136 51)
  """

fn with_tool(scene: fn()) {
  scenarios.run(main, autostart: false, files: [("canyon", sample)], scene)
}

test "a palette can't send control codes to the terminal" with scenarios {
  with_tool(() => {
    for input in ["#123 // \u{1b}[31m", "#\u{1b}[31m", "a\u{1b}[31m = #123"] {
      outcome = run_command("", input: input)
      expect not (outcome.stdout + outcome.stderr).contains("\u{1b}")
    }
  })
}

// Here `gold` would make a cycle, and `navy` would be another color.

test "a nearly gray part gives no hue to a mix" with scenarios {
  input = """
    a = mix(#808180, red)
    b = mix(snow, blue)
    c = mix(blue, #858080 25%)
    d = mix(blue, #868080 25%)
    e = mix(#858080, #808580)
    f = mix(snow, white)
    g = mix(snow 100%, blue)
    h = mix(#80818080, red)
    """

  expected = """
    a = #c04040
    b = #7d7dff
    c = #2121e0
    d = #8021e0
    e = #858580
    f = #fefdfd
    g = #fffafa
    h = #d52b2bc0

    """

  with_tool(() => {
    expect run_command("--palette-only", input: input) == CommandResult { stdout: expected }
  })
}

test "other small numbers are read as they're written" with scenarios {
  input = """
    rgb(1 0 0)
    rgb(.8% .5% .2%)
    rgb(20.5 .5 0)
    hsl(30 60 50)
    hsl(99 9% .2%)
    rgba(0, 0, 1, 0.5)
    hsl(30.5 0 1)
    hsl(30 .5 50)
    """

  expected = "#010000\n#020101\n#150100\n#cc8033\n#000100\n#00000180\n#030303\n#80807f\n"
  with_tool(() => {
    expect run_command("--palette-only", input: input) == CommandResult { stdout: expected }
  })
}

test "direction marks don't count in a name, and are kept in names and comments" with scenarios {
  input = """
    gold\u{200e} = #c90
    trim = gold\u{61c}
    זהב\u{200f} = #CC8833  // קיר!\u{200f}
    wall = זהב
    """

  expected = """
    gold\u{200e} = #c90
    trim = #c90
    זהב\u{200f} = #c83  // קיר!\u{200f}
    wall = #c83

    """

  with_tool(() => {
    expect run_command("--palette-only", input: input) == CommandResult { stdout: expected }
  })
}

// Between them, these have a name in each section of the report, and in each kind of error.
const marked_samples = [
  "a b = #1238 // c\n#1238\nd: mix(a b 5%, red)\ne = #11223389",
  "t an = #123\nT an = x\ntan",
]

test "a direction mark does just what a zero-width space does, wherever it is" with scenarios {
  sample_text = marked_samples[each(0..2)]
  options = each("--near 1", "--link --names --palette-only", "--over e\u{200b}x")
  with_tool(() => {
    for at in 0..=sample_text.size {
      input = "{sample_text[..at]}\u{200b}{sample_text[at..]}"
      spaced = run_command(options, input: input)
      for mark in ["\u{200e}", "\u{200f}", "\u{61c}"] {
        marked =
          run_command(options.replace("\u{200b}", mark), input: input.replace("\u{200b}", mark))
        expect marked == CommandResult {
          exit_code: spaced.exit_code,
          stdout: spaced.stdout.replace("\u{200b}", mark),
          stderr: spaced.stderr.replace("\u{200b}", mark),
        }
      }
    }
  })
}

test "a direction override, embedding or isolate is never printed" with scenarios {
  with_tool(() => {
    for symbol in "\u{202a}\u{202b}\u{202c}\u{202d}\u{202e}\u{2066}\u{2067}\u{2068}\u{2069}".chars {
      expect run_command("--palette-only", input: "#123 // \u{200f}{symbol}\u{200f}")
        == CommandResult { stdout: "#123 // \u{200f}\u{fffd}\u{200f}\n" }

      for input in ["a{symbol} = #123", "#\u{200f}{symbol}"] {
        outcome = run_command("", input: input)
        expect outcome.exit_code == 1 and not outcome.stderr.contains("{symbol}")
      }
    }
  })
}

test "joined Windows files are read, whatever each one starts with" with scenarios {
  input = "\u{feff}// Canyon\r\nochre = #CC8833\r\n\u{feff}// Harbor\r\nhull = navy\r\n"
    + "\u{feff}\r\n\u{feff}#112244\r\n\u{feff}trim = ochre\r\n"
  expected = "// Canyon\nochre = #c83\n// Harbor\nhull = #000080\n\n#124\ntrim = #c83\n"
  with_tool(() => {
    expect run_command("--palette-only", input: input) == CommandResult { stdout: expected }
  })
}
