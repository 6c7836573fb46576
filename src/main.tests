// These tests run the real main on a simulated machine.
import server/scenarios { CommandResult, run_command, start_command, write_file }

const sample = """
  // Canyon
  ochre = #CC8833  // walls
  clay  = rgb(80% 53% 20%)
  sand: hsl(30 60% 50%)

  dusk = mix(ochre, night 25%)
  night = #124
  haze = rgba(255, 255, 255, 0.50)
  rgb(204 136 51)
  """

fn with_tool(scene: fn()) {
  scenarios.run(main, autostart: false, files: [("canyon", sample)], scene)
}

test "a rewrite changes only the colors" with scenarios {
  expected = """
    // Canyon
    ochre = #c83  // walls
    clay  = #cc8733
    sand: #cc8033

    dusk = #aa2b40
    night = #124
    haze = #ffffff80
    #c83

    """

  with_tool(() => {
    expect run_command("canyon --palette-only") == CommandResult { stdout: expected }

    for notation in Notation.all {
      rewritten = run_command("canyon --palette-only --to {notation.name}").stdout
      expect run_command("- --palette-only", input: rewritten) == CommandResult { stdout: expected }
    }
  })
}

test "the report comes before the rewritten palette" with scenarios {
  expected = """
    Colors
      ochre     #c83       medium orange, opaque
      clay      #cc8733    medium orange, opaque
      sand      #cc8033    medium orange, opaque
      dusk      #aa2b40    medium red, opaque
      night     #124       very dark blue, opaque
      haze      #ffffff80  white, half transparent
      (line 9)  #c83       medium orange, opaque

    Duplicates
      #c83  ochre, (line 9)

    Over #124 (very dark blue)
      haze  #ffffff80  ->  #8891a2  medium grayish blue

    Palette in hex

    """

  with_tool(() => {
    rewritten = run_command("canyon --palette-only").stdout
    expect run_command("canyon --over night") == CommandResult { stdout: expected + rewritten }
  })
}

test "the background is white unless one is chosen" with scenarios {
  with_tool(() => {
    expect run_command("", input: "white = #ffe").stdout.contains("Over #fff (white)\n  none\n")
    expect run_command("canyon --over Black").stdout.contains("Over #000 (black)\n")
  })
}

test "a background's clamps and mistakes are reported" with scenarios {
  with_tool(() => {
    clamped = run_command("canyon --over rgb(0,0,256)")
    expect clamped.stdout.contains("haze  #ffffff80  ->  #8080ff  light blue")
    expect clamped.stderr
      == "swatch: --over: warning: blue 256 is outside 0 to 255, clamped to 255\n"

    for (background, message) in [
      ("haze", "the background has to be opaque"),
      ("mix(night,day)", `no swatch is named "day"`),
      ("hsl(0,0)", "expected a number for lightness"),
    ] {
      expect run_command("canyon --over {background}")
        == CommandResult { exit_code: 2, stderr: "swatch: --over: error: {message}\n" }
    }
  })
}

test "a clamp is a warning" with scenarios {
  with_tool(() => {
    expect run_command("--palette-only --to rgb", input: "hot = rgb(300 0 0)") == CommandResult {
      stdout: "hot = rgb(255 0 0)\n",
      stderr: "swatch: line 1: warning: red 300 is outside 0 to 255, clamped to 255\n",
    }
  })
}

test "a palette with a mistake isn't rewritten in part" with scenarios {
  with_tool(() => {
    expect run_command("", input: "a = #123\nb = c")
      == CommandResult { exit_code: 1, stderr: "swatch: line 2: error: no swatch is named \"c\"\n" }
  })
}

test "a palette can't send control codes to the terminal" with scenarios {
  with_tool(() => {
    for input in ["#123 // \u{1b}[31m", "#\u{1b}[31m", "a\u{1b}[31m = #123"] {
      outcome = run_command("", input: input)
      expect not (outcome.stdout + outcome.stderr).contains("\u{1b}")
    }
  })
}

test "input that can't be read, and wrong options" with scenarios {
  with_tool(() => {
    expect run_command("x")
      == CommandResult { exit_code: 2, stderr: "swatch: \"x\": no such file or folder\n" }

    write_file("binary", [u8(0xff)])
    expect run_command("binary")
      == CommandResult { exit_code: 2, stderr: "swatch: the palette isn't UTF-8 text\n" }
    expect run_command("canyon --to lab").exit_code == 2
  })
}

test "a reader that goes away ends the tool with 141" with scenarios {
  with_tool(() => {
    process = start_command("canyon")
    process.close_output()
    expect process.wait_for_exit(1m) == 141
  })
}

test "one very long name doesn't widen every row" with scenarios {
  with_tool(() => {
    printed = run_command("", input: "{"a".repeat(200)} = #123\nb = #fff").stdout
    expect printed.contains("\n  b  #fff  white, opaque\n")
  })
}

test "a linked palette keeps its names and mixes" with scenarios {
  input = """
    Night  Sky = #112244
    a = MIX( NIGHT SKY 75.0% ,White )
    b = mix(night sky 50%, #124 50%)
    c = mix(hsl(0 100% 50% / 50%) 99.5%, a)
    d = mix(a 66.666667%, b)
    e = mix(a, b 120%)  // too much
    f: GOLD
    """

  expected = """
    Night  Sky = rgb(17 34 68)
    a = mix(Night Sky, white 25%)
    b = mix(Night Sky, rgb(17 34 68))
    c = mix(rgb(255 0 0 / .5), a .5%)
    d = mix(a, b 33.333333%)
    e = mix(a, b 100%)  // too much
    f: gold

    """

  with_tool(() => {
    expect run_command("--to rgb --link --palette-only", input: input) == CommandResult {
      stdout: expected,
      stderr: "swatch: line 6: warning: share 120% is outside 0 to 100%, clamped to 100%\n",
    }
  })
}

test "linking changes only the rewritten palette" with scenarios {
  with_tool(() => {
    report = run_command("canyon").stdout.trim_suffix(run_command("canyon --palette-only").stdout)
    linked = run_command("canyon --link --palette-only").stdout
    expect run_command("canyon --link") == CommandResult { stdout: report + linked }

    wrong = "a = rgb(300 0 0)\nb = c"
    expect run_command("--link", input: wrong) == run_command("", input: wrong)
  })
}

test "linking sets each copy of a literal to the first one that has a name" with scenarios {
  input = """
    wall = ochre
    #cc8833 // from the sketch

    ochre = rgb(204 136 51)
    sand:#c83f
    glaze = #cc8833fe
    gray = mix(black, white)
    stone = #808080
    slate = rgb(50% 50% 50%)
    #112244
    rgb(17 34 68)
    """

  expected = """
    wall = ochre
    ochre // from the sketch

    ochre = #c83
    sand:ochre
    glaze = #cc8833fe
    gray = mix(black, white)
    stone = #808080
    slate = stone
    #124
    #124

    """

  with_tool(() => {
    expect run_command("--link --palette-only", input: input) == CommandResult { stdout: expected }
  })
}
