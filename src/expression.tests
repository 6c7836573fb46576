import ./hex
import ./number

fn Operand.summary(self) -> Text {
  match self {
    :color(color) => "#{hex.write_digits(color)}"
    :name(name) => "<{name.key}>"
  }
}

fn outcome(text: Str) -> Text {
  var clamps = List<Clamp>()
  parsed = parse(text, edit clamps) catch e { return e.message }
  var summary = match parsed {
    :single(operand) => operand.summary()
    :mix(first, second, share) => "{first.summary()} + {number.write(share)}% {second.summary()}"
  }

  for clamp in clamps { summary.add("; {clamp.role} {clamp.written}") }
  summary
}

test outcome {
  " #c83 "                        => "#c83"
  "Terre  Brûlée 2"               => "<terre brûlée 2>"
  "mix"                           => "<mix>"
  "mix(a, b)"                     => "<a> + 50% <b>"
  "MIX( gray 2 30% , b )"         => "<gray 2> + 70% <b>"
  "mix(rgb(0, 0, 0), #fff 12.5%)" => "#000 + 12.5% #fff"
  "mix(a 40%, b 60%)"             => "<a> + 60% <b>"
  "mix(a 150%, b -50%)"           => "<a> + 0% <b>; share 150%; share -50%"
  "mix(a 100%, rgb(300 0 0))"     => "<a> + 0% #f00; red 300"
  "mix(a 40%, b 40%)"             => "the shares of a mix have to add up to 100%"
  "mix(a 40%, b 59.999999%)"      => "the shares of a mix have to add up to 100%"
  "mix(a 40%, b 60.000001%)"      => "the shares of a mix have to add up to 100%"
  "mix(a, b, 30%)"                => "a mix has two parts, as in mix(ochre, night 30%)"
  "mix(a)"                        => "expected `,`"
  "mix(a, b"                      => "expected `)`"
  "mix(a, mix(b, c))"             => "to mix a mix, give it a name on a line of its own"
  "lab(50 0 0)"                   => "expected rgb(), hsl() or mix(), but found lab()"
  "#c83 50%"                      => "unexpected \"50%\" after the color"
  ""                              => "expected a color"
}
