import ./helpers { accepted, expect_faithful, likely_strays, parsed, with_stray_anywhere }
import ./notation { Notation }

fn linked(text: Str, notation: Notation = :hex) -> Text { link(parsed(text), Style { notation }) }

test "a name is spelled as its swatch is, or in lower case if it's CSS's" {
  expect linked("NIGHT SKY\nNight \t Sky = #124") == "Night Sky\nNight \t Sky = #124\n"
  expect linked("RED\nRed = #c00\nBlue") == "Red\nRed = #c00\nblue\n"
  expect linked("Go\u{200b}ld") == "gold\n"
}

test linked {
  ""                               => ""
  " a : MIX( Red,Blue )  // b"     => " a : mix(red, blue)  // b\n"
  "mix(red 50%, blue 50.0%)"       => "mix(red, blue)\n"
  "mix(red 99.5%, rgb(0 0 300))"   => "mix(red, #00f .5%)\n"
  "mix(red 150%, blue -50%)"       => "mix(red, blue 0%)\n"
  "mix(red, blue 120%)"            => "mix(red, blue 100%)\n"
  "mix(red, red 50.000001%)"       => "mix(red, red 50.000001%)\n"
  "mix(red, blue 10.0000001%)"     => "mix(red, blue 10.000001%)\n"
  "mix(black 50.0000001%, white)"  => "mix(black, white 49.999999%)\n"
  "mix(mix 5%, 5)\nmix=red\n5=tan" => "mix(mix, 5 95%)\nmix=red\n5=tan\n"
}

test "the check refuses a changed color or name, a lost swatch, a clamp and a mistake" {
  before = parsed("a = #f00\na")
  expect reads_back("a = red\n#f00", before)
  expect not reads_back(
    each("a = #f00\n#f00e", "A = #f00\na", "a = #f00", "a = rgb(300 0 0)\na", "a = a\na"),
    before,
  )
}

test "a copy is set to the keeper's name as the report spells it" {
  expect linked("#124\nNight  Sky = #112244\nink = #124f")
    == "Night Sky\nNight  Sky = #124\nink = Night Sky\n"
}

// All three forms are the same color.
test "only the first named literal is a keeper, and only literals are pointed at it" {
  forms = ["#f00", "red", "mix(#f00, #f00)"]
  lines = List.filled_by(4, _ => (each(false, true), forms[each(0..3)]))
  keeper = lines.find_where(((is_named, value)) => is_named and value == "#f00")

  var typed = "", expected = ""
  for at, (is_named, value) in lines {
    lead = if is_named { "n{at} = " } else { "" }
    typed.add("{lead}{value}\n")
    if value == "#f00" and keeper is some(other) and other != at {
      expected.add("{lead}n{other}\n")
    } else {
      expected.add("{lead}{value}\n")
    }
  }

  expect linked(typed) == expected
}

// A palette that's refused has nothing to link.
fn expect_linking_is_safe(text: Str, notation: Notation = :hex) {
  before = accepted(text) else return
  styles = [false, true].map(prefers_names => Style { notation, prefers_names })
  outputs = styles.map(style => link(before, style))

  for at, once in outputs {
    expect_faithful(once, before)
    expect link(parsed(once), styles[at]) == once
  }

  plain_lines = outputs[0].lines()
  for at, line in outputs[1].lines() { expect line.char_count() <= plain_lines[at].char_count() }
}

// There are few of these, so that drawn lines often have the same color.
table Part | typed: Str {
  ochre    | "#CC8833"
  sand     | "hsl(33.3 60% 50%)"
  clamped  | "rgb(300 0 0 / 20%)"
  clear    | "#0000"
  css      | "Transparent"
  swatch   | "BASE  coat"
}

type Value = single(Part) | mix(Part, Part, millionths: u32, seventh_place: Bool)

fn Value.typed(self) -> Text {
  match self {
    :single(part) => part.typed
    :mix(first, second, millionths, seventh_place) => {
      places = "{(millionths % 1_000_000).zero_pad(6)}{if seventh_place { "5" } else { "" }}"
      "mix({first.typed} {millionths / 1_000_000 % 110}.{places}%, {second.typed})"
    }
  }
}

test "a linked palette reads back, and linking it again changes nothing" (
  lines: List<(Bool, Value)>,
  notation: Notation,
) {
  var text = ""
  for at, (is_named, value) in lines {
    text.add(if is_named { "Line {at} = {value.typed()}\n" } else { "{value.typed()}\n" })
  }

  text.add("Base coat = #c83")
  _ = parsed(text)
  expect_linking_is_safe(text, notation)
}

fn expect_safe_with_stray(stray: Str) {
  samples = [
    "#123\n a b = #123 // c\nd: mix(a b 5%, red)",
    "a = #123\n#123",
    "  a = #123\n#123\na",
    "#f00\nred=#c00",
  ]
  for sample in samples {
    for text in with_stray_anywhere(sample, stray) { expect_linking_is_safe(text) }
  }
}

test "linking is safe with any ASCII character or an odd space anywhere" {
  for stray in likely_strays() { expect_safe_with_stray("{stray}") }
}

test "linking is safe with any stray character" (stray: Char) { expect_safe_with_stray("{stray}") }

test "linking is safe with byte-order marks anywhere" {
  expect_safe_with_stray("\u{feff}".repeat(each(1..=5)))
}

test "a space protects a name's byte-order mark, only where losing it would change the palette" {
  mark = "\u{feff}"
  expect linked("#123\n {mark} a = #123\na") == " {mark} a\n {mark} a = #123\n {mark} a\n"
  expect linked("#123\n {mark}a = #123\na") == "a\n {mark}a = #123\na\n"
  expect linked("#123\n{mark} a = #123") == "a\n a = #123\n"
  expect linked("{mark.repeat(3)}a = #123") == "a = #123\n"
  expect linked("#123\n{mark}a = #123") == "a\na = #123\n"
  expect linked("{mark}a = #123") == "a = #123\n"
}

// Each name that a swatch may have, with the one of CSS's that it's alike to.
const spellings: List<(Text, Text)> = [
  ("skyblue", "skyblue"),
  ("Sky Blue", "skyblue"),
  ("- skÿ_blue", "skyblue"),
  ("\"red\"", "red"),
  ("red2", ""),
  ("redж", ""),
  ("", ""),
]

// Each value, with the name in it.
const values_to_try: List<(Text, Text)> = [
  ("#87ceeb", ""),
  ("SkyBlue", "skyblue"),
  ("mix(#f00, skyblue)", "skyblue"),
  ("mix(red, #87ceeb)", "red"),
]

test "a palette is refused just where a name may mean another line, and any rewrite reads back" {
  lines = List.filled_by(3, _ => (spellings[each(0..7)], values_to_try[each(0..4)]))
  names = lines.map(line => line.0.0).filter(name => not name.is_empty())
  if Set.of(names).size < names.size { return }

  var text = "", is_wrong = false
  for at, ((name, _), (value, used)) in lines {
    text.add(if name.is_empty() { "{value}\n" } else { "{name} = {value}\n" })
    if used.is_empty() { continue }

    // A swatch can't be made from itself.
    if name == used { is_wrong = true }
    for other_at, ((_, alike), _) in lines {
      if other_at != at and alike == used and not names.has(used) { is_wrong = true }
    }
  }

  found = accepted(text)
  expect (found is none) == is_wrong

  before = found else return
  expect_faithful(rewriting.rewrite(before, Style { notation: :rgb, prefers_names: true }), before)
  expect_linking_is_safe(text, :rgb)
}
