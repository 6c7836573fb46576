// These tests run the real main on a simulated machine.
import server/scenarios { CommandResult, run_command, start_command, write_file }

const sample = """
  // Canyon
  ochre = #CC8833  // walls
  clay  = rgb(80% 53% 20%)
  sand: hsl(30 60% 50%)

  dusk = mix(ochre, night 25%)
  night = #124
  haze = rgba(255, 255, 255, 0.50)
  rgb(204 136 51)
  """

fn with_tool(scene: fn()) {
  scenarios.run(main, autostart: false, files: [("canyon", sample)], scene)
}

test "a palette can't send control codes to the terminal" with scenarios {
  with_tool(() => {
    for input in ["#123 // \u{1b}[31m", "#\u{1b}[31m", "a\u{1b}[31m = #123"] {
      outcome = run_command("", input: input)
      expect not (outcome.stdout + outcome.stderr).contains("\u{1b}")
    }
  })
}

test "a linked palette keeps its names and mixes" with scenarios {
  input = """
    Night  Sky = #112244
    a = MIX( NIGHT SKY 75.0% ,White )
    b = mix(night sky 50%, #124 50%)
    c = mix(hsl(0 100% 50% / 50%) 99.5%, a)
    d = mix(a 66.666667%, b)
    e = mix(a, b 120%)  // too much
    f: GOLD
    """

  expected = """
    Night  Sky = rgb(17 34 68)
    a = mix(Night Sky, white 25%)
    b = mix(Night Sky, rgb(17 34 68))
    c = mix(rgb(255 0 0 / .5), a .5%)
    d = mix(a, b 33.333333%)
    e = mix(a, b 100%)  // too much
    f: gold

    """

  with_tool(() => {
    expect run_command("--to rgb --link --palette-only", input: input) == CommandResult {
      stdout: expected,
      stderr: "swatch: line 6: warning: share 120% is outside 0 to 100%, clamped to 100%\n",
    }
  })
}

test "linking changes only the rewritten palette" with scenarios {
  with_tool(() => {
    report = run_command("canyon").stdout.trim_suffix(run_command("canyon --palette-only").stdout)
    linked = run_command("canyon --link --palette-only").stdout
    expect run_command("canyon --link") == CommandResult { stdout: report + linked }

    wrong = "a = rgb(300 0 0)\nb = c"
    expect run_command("--link", input: wrong) == run_command("", input: wrong)
  })
}

test "linking sets each copy of a literal to the first one that has a name" with scenarios {
  input = """
    wall = ochre
    #cc8833 // from the sketch

    ochre = rgb(204 136 51)
    sand:#c83f
    glaze = #cc8833fe
    gray = mix(black, white)
    stone = #808080
    slate = rgb(50% 50% 50%)
    #112244
    rgb(17 34 68)
    """

  expected = """
    wall = ochre
    ochre // from the sketch

    ochre = #c83
    sand:ochre
    glaze = #cc8833fe
    gray = mix(black, white)
    stone = #808080
    slate = stone
    #124
    #124

    """

  with_tool(() => {
    expect run_command("--link --palette-only", input: input) == CommandResult { stdout: expected }
  })
}

test "a near color's row names the nearest earlier color" with scenarios {
  input = """
    a = #646464
    b = #686464
    tie = #666464
    copy = rgb(102 100 100)
    #6a6666
    closer = #676464
    far = #646764
    glaze = #646464fd
    """

  expected = """
    Colors
      a         #646464    dark gray, opaque
      b         #686464    medium grayish red, opaque
      tie       #666464    dark grayish red, opaque
      copy      #666464    dark grayish red, opaque
      (line 5)  #6a6666    medium grayish red, opaque
      closer    #676464    dark grayish red, opaque
      far       #646764    dark grayish green, opaque
      glaze     #646464fd  dark gray, nearly opaque

    Duplicates
      #666464  tie, copy

    Near duplicates (within 2)
      tie       #666464    2 from a, #646464
      (line 5)  #6a6666    2 from b, #686464
      closer    #676464    1 from b, #686464
      glaze     #646464fd  2 from a, #646464

    Over #fff (white)
      glaze  #646464fd  ->  #656565  dark gray

    Palette in hex
    a = #646464
    b = #686464
    tie = #666464
    copy = #666464
    #6a6666
    closer = #676464
    far = #646764
    glaze = #646464fd

    """

  with_tool(() => {
    expect run_command("--near 2", input: input) == CommandResult { stdout: expected }
  })
}

test "near colors are in the chosen notation, however they were written" with scenarios {
  input = """
    ink = #000
    mid = mix(ink, white)
    pale = rgb(160 160 160)
    coal = rgb(33 0 0)
    """

  expected = """
    Colors
      ink   rgb(0 0 0)        black, opaque
      mid   rgb(128 128 128)  medium gray, opaque
      pale  rgb(160 160 160)  light gray, opaque
      coal  rgb(33 0 0)       very dark red, opaque

    Duplicates
      none

    Near duplicates (within 32)
      pale  rgb(160 160 160)  32 from mid, rgb(128 128 128)

    Over rgb(255 255 255) (white)
      none

    Palette in rgb
    ink = rgb(0 0 0)
    mid = rgb(128 128 128)
    pale = rgb(160 160 160)
    coal = rgb(33 0 0)

    """

  with_tool(() => {
    expect run_command("--to rgb --near 32", input: input) == CommandResult { stdout: expected }
  })
}

test "with no near colors, the section says none" with scenarios {
  input = """
    ochre = #c83
    sand = #cc8833
    clay = #cc8633
    """

  expected = """
    Colors
      ochre  #c83     medium orange, opaque
      sand   #c83     medium orange, opaque
      clay   #cc8633  medium orange, opaque

    Duplicates
      #c83  ochre, sand

    Near duplicates (within 1)
      none

    Over #fff (white)
      none

    Palette in hex
    ochre = #c83
    sand = #c83
    clay = #cc8633

    """

  with_tool(() => {
    expect run_command("--near 1", input: input) == CommandResult { stdout: expected }
  })
}

test "linking and near colors work together" with scenarios {
  input = """
    // Canyon at dusk
    ochre     = #CC8833  // the walls
    clay      = rgb(80% 53% 20%)
    sandstone = hsl(33.3 60% 50%)
    dusk      = mix(ochre, night sky 25%)
    night sky = #124
    haze      = rgba(255, 255, 255, 0.50)
    """

  expected = """
    Colors
      ochre      #c83       medium orange, opaque
      clay       #cc8733    medium orange, opaque
      sandstone  #c83       medium orange, opaque
      dusk       #aa2b40    medium red, opaque
      night sky  #124       very dark blue, opaque
      haze       #ffffff80  white, half transparent

    Duplicates
      #c83  ochre, sandstone

    Near duplicates (within 2)
      clay  #cc8733  1 from ochre, #c83

    Over #fff (white)
      haze  #ffffff80  ->  #fff  white

    Palette in hex
    // Canyon at dusk
    ochre     = #c83  // the walls
    clay      = #cc8733
    sandstone = ochre
    dusk      = mix(ochre, night sky 25%)
    night sky = #124
    haze      = #ffffff80

    """

  with_tool(() => {
    expect run_command("--link --near 2", input: input) == CommandResult { stdout: expected }
  })
}

test "near colors are never merged, and add nothing to the palette alone" with scenarios {
  input = """
    Red = rgb(300 0 0)
    flag = #f00
    trim = RED
    paper = white
    chalk = #ffffff
    rose = #fe0000
    """

  expected = """
    Red = hsl(0 100% 50%)
    flag = Red
    trim = Red
    paper = white
    chalk = hsl(0 0% 100%)
    rose = hsl(0 100% 49.8%)

    """

  with_tool(() => {
    expect run_command("--to hsl --link --near 5 --palette-only", input: input) == CommandResult {
      stdout: expected,
      stderr: "swatch: line 1: warning: red 300 is outside 0 to 255, clamped to 255\n",
    }
  })
}

test "the limit for near colors is a whole number from 1 to 32" with scenarios {
  with_tool(() => {
    for limit in ["33", "0", "-1", "1.5", "2.0", "1e1", "0x2", "two", "", "9".repeat(30)] {
      for options in ["--near {limit}", "--palette-only --near={limit}"] {
        outcome = run_command(options, input: "ochre = #c83\n")
        expect outcome.exit_code == 2 and outcome.stdout == "" and outcome.stderr.contains("--near")
      }
    }
  })
}

test "--names writes a color's name where that's shorter than its hex" with scenarios {
  input = """
    // Harbor
    trim = #FFD700  // brass
    hull: Navy
    flag = rgb(255 0 0)
    sea  = #00f
    sail = white
    sky  = #87ceeb

    #d2b48c
    """

  expected = """
    // Harbor
    trim = gold  // brass
    hull: navy
    flag = red
    sea  = #00f
    sail = #fff
    sky  = #87ceeb

    tan

    """

  with_tool(() => {
    outcome = run_command("--names --palette-only", input: input)
    expect outcome == CommandResult { stdout: expected }
  })
}

test "a color has a name only if all four channels match" with scenarios {
  input = """
    a = #ffd701
    b = #ffd70080
    c = #ffd700ff
    d = transparent
    e = #f000
    """

  expected = """
    a = #ffd701
    b = #ffd70080
    c = gold
    d = #0000
    e = #f000

    """

  with_tool(() => {
    outcome = run_command("--names --palette-only", input: input)
    expect outcome == CommandResult { stdout: expected }
  })
}

test "more names are shorter than rgb(), and the first in the alphabet is written" with scenarios {
  input = """
    sea = #00f
    sail = #fff
    ice = cyan
    neon = magenta
    stone = GREY
    clear = #0000
    fade = #fff0
    straw = #fafad2
    """

  expected = """
    sea = blue
    sail = white
    ice = aqua
    neon = fuchsia
    stone = gray
    clear = transparent
    fade = rgb(255 255 255 / 0)
    straw = rgb(250 250 210)

    """

  with_tool(() => {
    outcome = run_command("--names --to rgb --palette-only", input: input)
    expect outcome == CommandResult { stdout: expected }
  })
}

test "a mixed or clamped color gets its name too" with scenarios {
  input = """
    ink = #000
    paper = #fff
    mid = mix(ink, paper)
    hot = hsl(0 120% 50%)
    field = #00fa9a
    wall = #c83
    """

  expected = """
    ink = black
    paper = white
    mid = gray
    hot = red
    field = hsl(157 100% 49%)
    wall = hsl(33.3 60% 50%)

    """

  with_tool(() => {
    outcome = run_command("--names --to hsl --palette-only", input: input)
    expect outcome == CommandResult {
      stdout: expected,
      stderr: "swatch: line 4: warning: saturation 120% is outside 0 to 100%, clamped to 100%\n",
    }
  })
}

test "with --link, a name is written wherever a literal would be" with scenarios {
  input = """
    #ffd700
    trim = rgb(255 215 0)
    lamp = #FFD700
    haze = mix(#000080, #fff 25%)
    sail = White
    stone = grey
    mid = mix(black, white)
    """

  expected = """
    trim
    trim = gold
    lamp = trim
    haze = mix(navy, #fff 25%)
    sail = white
    stone = grey
    mid = mix(black, white)

    """

  with_tool(() => {
    outcome = run_command("--names --link --palette-only", input: input)
    expect outcome == CommandResult { stdout: expected }
  })
}

test "--names leaves the report's other sections alone" with scenarios {
  input = """
    trim = gold
    lamp = #ffd700
    brass = #ffd701
    veil = #ff000080
    """

  expected = """
    Colors
      trim   #ffd700    medium yellow, opaque
      lamp   #ffd700    medium yellow, opaque
      brass  #ffd701    medium yellow, opaque
      veil   #ff000080  medium red, half transparent

    Duplicates
      #ffd700  trim, lamp

    Near duplicates (within 1)
      brass  #ffd701  1 from trim, #ffd700

    Over #fff (white)
      veil  #ff000080  ->  #ff7f7f  light red

    Palette in hex
    trim = gold
    lamp = gold
    brass = #ffd701
    veil = #ff000080

    """

  with_tool(() => {
    outcome = run_command("--names --near 1", input: input)
    expect outcome == CommandResult { stdout: expected }
  })
}

// Here `gold` would make a cycle, and `navy` would be another color.
test "--names never writes a name that the palette defines" with scenarios {
  input = "trim = #ffd700\nGold = #ffd700\nhaze = mix(#000080, #f00 0%)\nnavy = #124\n"
  with_tool(() => {
    expect run_command("--names --palette-only", input: input)
      == CommandResult { stdout: "trim = #ffd700\nGold = #ffd700\nhaze = #000080\nnavy = #124\n" }

    expect run_command("--names --link --palette-only", input: input) == CommandResult {
      stdout: "trim = #ffd700\nGold = trim\nhaze = mix(#000080, red 0%)\nnavy = #124\n",
    }
  })
}

test "a nearly gray part gives no hue to a mix" with scenarios {
  input = """
    a = mix(#808180, red)
    b = mix(snow, blue)
    c = mix(blue, #858080 25%)
    d = mix(blue, #868080 25%)
    e = mix(#858080, #808580)
    f = mix(snow, white)
    g = mix(snow 100%, blue)
    h = mix(#80818080, red)
    """

  expected = """
    a = #c04040
    b = #7d7dff
    c = #2121e0
    d = #8021e0
    e = #858580
    f = #fefdfd
    g = #fffafa
    h = #d52b2bc0

    """

  with_tool(() => {
    expect run_command("--palette-only", input: input) == CommandResult { stdout: expected }
  })
}

test "--names never writes a name that's alike to a swatch's" with scenarios {
  input = """
    sky blue = skyblue
    light blue = #123
    pale = #add8e6
    - aqua: #124
    ice = #0ff
    gold2 = #c90
    trim = gold
    navy = #001
    "navy" = #002
    hull = navy
    """

  expected = """
    sky blue = rgb(135 206 235)
    light blue = rgb(17 34 51)
    pale = rgb(173 216 230)
    - aqua: rgb(17 34 68)
    ice = cyan
    gold2 = rgb(204 153 0)
    trim = gold
    navy = rgb(0 0 17)
    "navy" = rgb(0 0 34)
    hull = rgb(0 0 17)

    """

  with_tool(() => {
    outcome = run_command("--names --to rgb --palette-only", input: input)
    expect outcome == CommandResult { stdout: expected }
  })
}

test "other small numbers are read as they're written" with scenarios {
  input = """
    rgb(1 0 0)
    rgb(.8% .5% .2%)
    rgb(20.5 .5 0)
    hsl(30 60 50)
    hsl(99 9% .2%)
    rgba(0, 0, 1, 0.5)
    hsl(30.5 0 1)
    hsl(30 .5 50)
    """

  expected = "#010000\n#020101\n#150100\n#cc8033\n#000100\n#00000180\n#030303\n#80807f\n"
  with_tool(() => {
    expect run_command("--palette-only", input: input) == CommandResult { stdout: expected }
  })
}

test "direction marks don't count in a name, and are kept in names and comments" with scenarios {
  input = """
    gold\u{200e} = #c90
    trim = gold\u{61c}
    זהב\u{200f} = #CC8833  // קיר!\u{200f}
    wall = זהב
    """

  expected = """
    gold\u{200e} = #c90
    trim = #c90
    זהב\u{200f} = #c83  // קיר!\u{200f}
    wall = #c83

    """

  with_tool(() => {
    expect run_command("--palette-only", input: input) == CommandResult { stdout: expected }
  })
}

// Between them, these have a name in each section of the report, and in each kind of error.
const marked_samples = [
  "a b = #1238 // c\n#1238\nd: mix(a b 5%, red)\ne = #11223389",
  "t an = #123\nT an = x\ntan",
]

test "a direction mark does just what a zero-width space does, wherever it is" with scenarios {
  sample_text = marked_samples[each(0..2)]
  options = each("--near 1", "--link --names --palette-only", "--over e\u{200b}x")
  with_tool(() => {
    for at in 0..=sample_text.size {
      input = "{sample_text[..at]}\u{200b}{sample_text[at..]}"
      spaced = run_command(options, input: input)
      for mark in ["\u{200e}", "\u{200f}", "\u{61c}"] {
        marked =
          run_command(options.replace("\u{200b}", mark), input: input.replace("\u{200b}", mark))
        expect marked == CommandResult {
          exit_code: spaced.exit_code,
          stdout: spaced.stdout.replace("\u{200b}", mark),
          stderr: spaced.stderr.replace("\u{200b}", mark),
        }
      }
    }
  })
}

test "a direction override, embedding or isolate is never printed" with scenarios {
  with_tool(() => {
    for symbol in "\u{202a}\u{202b}\u{202c}\u{202d}\u{202e}\u{2066}\u{2067}\u{2068}\u{2069}".chars {
      expect run_command("--palette-only", input: "#123 // \u{200f}{symbol}\u{200f}")
        == CommandResult { stdout: "#123 // \u{200f}\u{fffd}\u{200f}\n" }

      for input in ["a{symbol} = #123", "#\u{200f}{symbol}"] {
        outcome = run_command("", input: input)
        expect outcome.exit_code == 1 and not outcome.stderr.contains("{symbol}")
      }
    }
  })
}

test "joined Windows files are read, whatever each one starts with" with scenarios {
  input = "\u{feff}// Canyon\r\nochre = #CC8833\r\n\u{feff}// Harbor\r\nhull = navy\r\n"
    + "\u{feff}\r\n\u{feff}#112244\r\n\u{feff}trim = ochre\r\n"
  expected = "// Canyon\nochre = #c83\n// Harbor\nhull = #000080\n\n#124\ntrim = #c83\n"
  with_tool(() => {
    expect run_command("--palette-only", input: input) == CommandResult { stdout: expected }
  })
}
