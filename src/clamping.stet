// Brings a written number into its range, and records each time that changes it.
import ./fraction { Fraction }
import ./number { Millionths, one }

// Every range starts at 0.
pub table Scale | top: Int  | unit: Str {
  byte          | 255 * one | ""
  percent       | 100 * one | "%"
  proportion    | one       | ""
}

// A number in a color, with what it stands for, such as "red", and its spelling, such as "120%".
pub data Amount { role: Str, written: Str, value: Millionths }

pub data Clamp { role: Text, written: Text, scale: Scale, limit: Int }

pub fn Clamp.message(self) -> Text {
  top = number.write(@scale.top) + @scale.unit
  "{@role} {@written} is outside 0 to {top}, clamped to {number.write(@limit)}{@scale.unit}"
}

// Returns the amount as a fraction of its scale.
pub fn Amount.within(self, scale: Scale, edit clamps: List<Clamp>) -> Fraction {
  claim result.whole == scale.top
  claim result.part == if @value < 0 { 0 } else if @value > scale.top { scale.top } else { @value }

  // A value never changes unreported, a good one is never reported, and no report is lost.
  claim clamps
    == if result.part == @value {
      old clamps
    } else {
      old clamps + [Clamp { role: @role, written: @written, scale, limit: result.part }]
    }

  kept = Int(@value).clamp(0, scale.top)
  if kept != @value {
    clamps.push(Clamp { role: @role, written: @written, scale, limit: kept })
  }

  Fraction(kept, scale.top)
}

test "only a value outside its range is reported, as it was written" {
  var clamps = List<Clamp>()
  _ = Amount { role: "red", written: "255", value: 255 * one }.within(:byte, edit clamps)
  _ = Amount { role: "green", written: "120%", value: 120 * one }.within(:percent, edit clamps)
  _ = Amount { role: "alpha", written: "-1.0", value: -one }.within(:proportion, edit clamps)

  expect clamps.map(clamp => clamp.message()) == [
    "green 120% is outside 0 to 100%, clamped to 100%",
    "alpha -1.0 is outside 0 to 1, clamped to 0",
  ]
}
