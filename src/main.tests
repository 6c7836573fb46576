// These tests run the real main on a simulated machine.
import server/scenarios { CommandResult, run_command, start_command, write_file }

const sample = """
  // Canyon
  ochre = #CC8833  // walls
  clay  = rgb(80% 53% 20%)
  sand: hsl(30 60% 50%)

  dusk = mix(ochre, night 25%)
  night = #124
  haze = rgba(255, 255, 255, 0.50)
  rgb(204 136 51)
  """

fn with_tool(scene: fn()) {
  scenarios.run(main, autostart: false, files: [("canyon", sample)], scene)
}

test "a palette can't send control codes to the terminal" with scenarios {
  with_tool(() => {
    for input in ["#123 // \u{1b}[31m", "#\u{1b}[31m", "a\u{1b}[31m = #123"] {
      outcome = run_command("", input: input)
      expect not (outcome.stdout + outcome.stderr).contains("\u{1b}")
    }
  })
}

test "--names writes a color's name where that's shorter than its hex" with scenarios {
  input = """
    // Harbor
    trim = #FFD700  // brass
    hull: Navy
    flag = rgb(255 0 0)
    sea  = #00f
    sail = white
    sky  = #87ceeb

    #d2b48c
    """

  expected = """
    // Harbor
    trim = gold  // brass
    hull: navy
    flag = red
    sea  = #00f
    sail = #fff
    sky  = #87ceeb

    tan

    """

  with_tool(() => {
    outcome = run_command("--names --palette-only", input: input)
    expect outcome == CommandResult { stdout: expected }
  })
}

test "a color has a name only if all four channels match" with scenarios {
  input = """
    a = #ffd701
    b = #ffd70080
    c = #ffd700ff
    d = transparent
    e = #f000
    """

  expected = """
    a = #ffd701
    b = #ffd70080
    c = gold
    d = #0000
    e = #f000

    """

  with_tool(() => {
    outcome = run_command("--names --palette-only", input: input)
    expect outcome == CommandResult { stdout: expected }
  })
}

test "more names are shorter than rgb(), and the first in the alphabet is written" with scenarios {
  input = """
    sea = #00f
    sail = #fff
    ice = cyan
    neon = magenta
    stone = GREY
    clear = #0000
    fade = #fff0
    straw = #fafad2
    """

  expected = """
    sea = blue
    sail = white
    ice = aqua
    neon = fuchsia
    stone = gray
    clear = transparent
    fade = rgb(255 255 255 / 0)
    straw = rgb(250 250 210)

    """

  with_tool(() => {
    outcome = run_command("--names --to rgb --palette-only", input: input)
    expect outcome == CommandResult { stdout: expected }
  })
}

test "a mixed or clamped color gets its name too" with scenarios {
  input = """
    ink = #000
    paper = #fff
    mid = mix(ink, paper)
    hot = hsl(0 120% 50%)
    field = #00fa9a
    wall = #c83
    """

  expected = """
    ink = black
    paper = white
    mid = gray
    hot = red
    field = hsl(157 100% 49%)
    wall = hsl(33.3 60% 50%)

    """

  with_tool(() => {
    outcome = run_command("--names --to hsl --palette-only", input: input)
    expect outcome == CommandResult {
      stdout: expected,
      stderr: "swatch: line 4: warning: saturation 120% is outside 0 to 100%, clamped to 100%\n",
    }
  })
}

test "with --link, a name is written wherever a literal would be" with scenarios {
  input = """
    #ffd700
    trim = rgb(255 215 0)
    lamp = #FFD700
    haze = mix(#000080, #fff 25%)
    sail = White
    stone = grey
    mid = mix(black, white)
    """

  expected = """
    trim
    trim = gold
    lamp = trim
    haze = mix(navy, #fff 25%)
    sail = white
    stone = grey
    mid = mix(black, white)

    """

  with_tool(() => {
    outcome = run_command("--names --link --palette-only", input: input)
    expect outcome == CommandResult { stdout: expected }
  })
}

test "--names leaves the report's other sections alone" with scenarios {
  input = """
    trim = gold
    lamp = #ffd700
    brass = #ffd701
    veil = #ff000080
    """

  expected = """
    Colors
      trim   #ffd700    medium yellow, opaque
      lamp   #ffd700    medium yellow, opaque
      brass  #ffd701    medium yellow, opaque
      veil   #ff000080  medium red, half transparent

    Duplicates
      #ffd700  trim, lamp

    Near duplicates (within 1)
      brass  #ffd701  1 from trim, #ffd700

    Over #fff (white)
      veil  #ff000080  ->  #ff7f7f  light red

    Palette in hex
    trim = gold
    lamp = gold
    brass = #ffd701
    veil = #ff000080

    """

  with_tool(() => {
    outcome = run_command("--names --near 1", input: input)
    expect outcome == CommandResult { stdout: expected }
  })
}

// Here `gold` would make a cycle, and `navy` would be another color.
test "--names never writes a name that the palette defines" with scenarios {
  input = "trim = #ffd700\nGold = #ffd700\nhaze = mix(#000080, #f00 0%)\nnavy = #124\n"
  with_tool(() => {
    expect run_command("--names --palette-only", input: input)
      == CommandResult { stdout: "trim = #ffd700\nGold = #ffd700\nhaze = #000080\nnavy = #124\n" }

    expect run_command("--names --link --palette-only", input: input) == CommandResult {
      stdout: "trim = #ffd700\nGold = trim\nhaze = mix(#000080, red 0%)\nnavy = #124\n",
    }
  })
}

test "a nearly gray part gives no hue to a mix" with scenarios {
  input = """
    a = mix(#808180, red)
    b = mix(snow, blue)
    c = mix(blue, #858080 25%)
    d = mix(blue, #868080 25%)
    e = mix(#858080, #808580)
    f = mix(snow, white)
    g = mix(snow 100%, blue)
    h = mix(#80818080, red)
    """

  expected = """
    a = #c04040
    b = #7d7dff
    c = #2121e0
    d = #8021e0
    e = #858580
    f = #fefdfd
    g = #fffafa
    h = #d52b2bc0

    """

  with_tool(() => {
    expect run_command("--palette-only", input: input) == CommandResult { stdout: expected }
  })
}

test "--names never writes a name that's alike to a swatch's" with scenarios {
  input = """
    sky blue = skyblue
    light blue = #123
    pale = #add8e6
    - aqua: #124
    ice = #0ff
    gold2 = #c90
    trim = gold
    navy = #001
    "navy" = #002
    hull = navy
    """

  expected = """
    sky blue = rgb(135 206 235)
    light blue = rgb(17 34 51)
    pale = rgb(173 216 230)
    - aqua: rgb(17 34 68)
    ice = cyan
    gold2 = rgb(204 153 0)
    trim = gold
    navy = rgb(0 0 17)
    "navy" = rgb(0 0 34)
    hull = rgb(0 0 17)

    """

  with_tool(() => {
    outcome = run_command("--names --to rgb --palette-only", input: input)
    expect outcome == CommandResult { stdout: expected }
  })
}

test "other small numbers are read as they're written" with scenarios {
  input = """
    rgb(1 0 0)
    rgb(.8% .5% .2%)
    rgb(20.5 .5 0)
    hsl(30 60 50)
    hsl(99 9% .2%)
    rgba(0, 0, 1, 0.5)
    hsl(30.5 0 1)
    hsl(30 .5 50)
    """

  expected = "#010000\n#020101\n#150100\n#cc8033\n#000100\n#00000180\n#030303\n#80807f\n"
  with_tool(() => {
    expect run_command("--palette-only", input: input) == CommandResult { stdout: expected }
  })
}

test "direction marks don't count in a name, and are kept in names and comments" with scenarios {
  input = """
    gold\u{200e} = #c90
    trim = gold\u{61c}
    זהב\u{200f} = #CC8833  // קיר!\u{200f}
    wall = זהב
    """

  expected = """
    gold\u{200e} = #c90
    trim = #c90
    זהב\u{200f} = #c83  // קיר!\u{200f}
    wall = #c83

    """

  with_tool(() => {
    expect run_command("--palette-only", input: input) == CommandResult { stdout: expected }
  })
}

// Between them, these have a name in each section of the report, and in each kind of error.
const marked_samples = [
  "a b = #1238 // c\n#1238\nd: mix(a b 5%, red)\ne = #11223389",
  "t an = #123\nT an = x\ntan",
]

test "a direction mark does just what a zero-width space does, wherever it is" with scenarios {
  sample_text = marked_samples[each(0..2)]
  options = each("--near 1", "--link --names --palette-only", "--over e\u{200b}x")
  with_tool(() => {
    for at in 0..=sample_text.size {
      input = "{sample_text[..at]}\u{200b}{sample_text[at..]}"
      spaced = run_command(options, input: input)
      for mark in ["\u{200e}", "\u{200f}", "\u{61c}"] {
        marked =
          run_command(options.replace("\u{200b}", mark), input: input.replace("\u{200b}", mark))
        expect marked == CommandResult {
          exit_code: spaced.exit_code,
          stdout: spaced.stdout.replace("\u{200b}", mark),
          stderr: spaced.stderr.replace("\u{200b}", mark),
        }
      }
    }
  })
}

test "a direction override, embedding or isolate is never printed" with scenarios {
  with_tool(() => {
    for symbol in "\u{202a}\u{202b}\u{202c}\u{202d}\u{202e}\u{2066}\u{2067}\u{2068}\u{2069}".chars {
      expect run_command("--palette-only", input: "#123 // \u{200f}{symbol}\u{200f}")
        == CommandResult { stdout: "#123 // \u{200f}\u{fffd}\u{200f}\n" }

      for input in ["a{symbol} = #123", "#\u{200f}{symbol}"] {
        outcome = run_command("", input: input)
        expect outcome.exit_code == 1 and not outcome.stderr.contains("{symbol}")
      }
    }
  })
}

test "joined Windows files are read, whatever each one starts with" with scenarios {
  input = "\u{feff}// Canyon\r\nochre = #CC8833\r\n\u{feff}// Harbor\r\nhull = navy\r\n"
    + "\u{feff}\r\n\u{feff}#112244\r\n\u{feff}trim = ochre\r\n"
  expected = "// Canyon\nochre = #c83\n// Harbor\nhull = #000080\n\n#124\ntrim = #c83\n"
  with_tool(() => {
    expect run_command("--palette-only", input: input) == CommandResult { stdout: expected }
  })
}
