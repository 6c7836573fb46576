fn parsed(text: Str) -> Palette {
  var remarks = List<Remark>()
  Palette.parse(text, edit remarks) else panic("this palette is valid")
}

fn linked(text: Str, notation: Notation = :hex) -> Text { link(parsed(text), notation) }

test "a name is spelled as its swatch is, or in lower case if it's CSS's" {
  expect linked("NIGHT SKY\nNight \t Sky = #124") == "Night Sky\nNight \t Sky = #124\n"
  expect linked("RED\nRed = #c00\nBlue") == "Red\nRed = #c00\nblue\n"
  expect linked("Go\u{200b}ld") == "gold\n"
}

test linked {
  ""                               => ""
  " a : MIX( Red,Blue )  // b"     => " a : mix(red, blue)  // b\n"
  "mix(red 50%, blue 50.0%)"       => "mix(red, blue)\n"
  "mix(red 99.5%, rgb(0 0 300))"   => "mix(red, #00f .5%)\n"
  "mix(red 150%, blue -50%)"       => "mix(red, blue 0%)\n"
  "mix(red, blue 120%)"            => "mix(red, blue 100%)\n"
  "mix(red, red 50.000001%)"       => "mix(red, red 50.000001%)\n"
  "mix(red, blue 10.0000001%)"     => "mix(red, blue 10.000001%)\n"
  "mix(black 50.0000001%, white)"  => "mix(black, white 49.999999%)\n"
  "mix(mix 5%, 5)\nmix=red\n5=tan" => "mix(mix, 5 95%)\nmix=red\n5=tan\n"
}

test "the check refuses a changed color or name, a lost swatch, a clamp and a mistake" {
  before = parsed("a = #f00\na")
  expect reads_back("a = red\n#f00", before)
  expect not reads_back(
    each("a = #f00\n#f00e", "A = #f00\na", "a = #f00", "a = rgb(300 0 0)\na", "a = a\na"),
    before,
  )
}

test "a copy is set to the keeper's name as the report spells it" {
  expect linked("#124\nNight  Sky = #112244\nink = #124f")
    == "Night Sky\nNight  Sky = #124\nink = Night Sky\n"
}

// All three forms are the same color.
test "only the first named literal is a keeper, and only literals are pointed at it" {
  forms = ["#f00", "red", "mix(#f00, #f00)"]
  lines = List.filled_by(4, _ => (each(false, true), forms[each(0..3)]))
  keeper = lines.find_where(((is_named, value)) => is_named and value == "#f00")

  var typed = "", expected = ""
  for at, (is_named, value) in lines {
    lead = if is_named { "n{at} = " } else { "" }
    typed.add("{lead}{value}\n")
    if value == "#f00" and keeper is some(other) and other != at {
      expected.add("{lead}n{other}\n")
    } else {
      expected.add("{lead}{value}\n")
    }
  }

  expect linked(typed) == expected
}
