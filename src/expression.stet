// What a swatch is set to: a color, a name, or a mix of two of those.
import scan { Scanner }
import ./clamping { Amount, Clamp }
import ./color { Color }
import ./literal
import ./mixing { Share, whole_mix }
import ./naming { Name }
import ./printing

pub type Operand = color(Color) | name(Name)

// The share is the second operand's.
pub type Expression = single(Operand) | mix(Operand, Operand, Share)

// Clamps are recorded even if the rest of the text turns out to be wrong.
pub fn parse(text: Str, edit clamps: List<Clamp>) -> Expression {
  claim every Amount.within(_, _, recorded) returned _ { recorded.is_prefix_of(clamps) }

  var input = scan.new(text)
  expression: Expression = if eat_mix_opening(edit input) {
    read_mix(edit input, edit clamps)
  } else {
    :single(read_operand(edit input, edit clamps))
  }

  expect_end(edit input, "color")
  expression
}

// As `parse`, for a caller that needs neither the clamps nor the error.
pub fn expression_in(text: Str) -> Expression? {
  var clamps = List<Clamp>()
  some(parse(text, edit clamps)) catch _ { none }
}

pub fn parse_name(text: Str) -> Name {
  var input = scan.new(text)
  name = eat_name(edit input) else fail input.error("expected a name")
  expect_end(edit input, "name")
  name
}

fn expect_end(edit input: Scanner, after: Str) {
  if input.skip_to_token() is not none {
    fail input.error("unexpected \"{input.rest.trim()}\" after the {after}")
  }
}

fn eat_mix_opening(edit input: Scanner) -> Bool {
  start = input
  if literal.next_word(edit input).equals_no_case_ascii("mix") and input.eat_token("(") {
    return true
  }

  input = start
  false
}

fn read_mix(edit input: Scanner, edit clamps: List<Clamp>) -> Expression {
  first = read_operand(edit input, edit clamps)
  first_share = eat_share(edit input, edit clamps)
  input.expect_token(",")
  second = read_operand(edit input, edit clamps)
  second_share = eat_share(edit input, edit clamps)
  if input.eat_token(",") {
    fail input.error("a mix has two parts, as in mix(ochre, night 30%)")
  }

  input.expect_token(")")

  share: Share = match (first_share, second_share) {
    (none, none) => whole_mix / 2
    (some(a), none) => whole_mix - a
    (none, some(b)) => b
    (some(a), some(b)) if a + b == whole_mix => b
    else => fail input.error("the shares of a mix have to add up to 100%")
  }

  :mix(first, second, share)
}

fn eat_share(edit input: Scanner, edit clamps: List<Clamp>) -> Share? {
  if not literal.peek_word(input).ends_with("%") { return none }
  literal.read_amount(edit input, "share", :percent, edit clamps).kept.part
}

fn read_operand(edit input: Scanner, edit clamps: List<Clamp>) -> Operand {
  if literal.eat(edit input, edit clamps) is some(color) { return :color(color) }

  name = eat_name(edit input) else fail input.error("expected a color")
  if not input.eat_token("(") { return :name(name) }
  if name.key == "mix" {
    fail input.error("to mix a mix, give it a name on a line of its own")
  }

  fail input.error("expected rgb(), hsl() or mix(), but found {name.text}()")
}

// A name is one word or several.
fn eat_name(edit input: Scanner) -> Name? {
  var words = List<Str>(), ahead = copy input
  loop {
    word = literal.next_word(edit ahead)
    if word.is_empty() or not word.chars.all(is_name_char) { break }
    words.push(word)
    input = ahead
  }

  text = words.join(" ")
  key = naming.key_of(text)
  if key.is_empty() { return none }
  Name { text, key }
}

fn is_name_char(symbol: Char) -> Bool {
  symbol is not '#' | '%' | '=' | ':' and not printing.is_unsafe(symbol)
}

pub fn Expression.names(self) -> List<read Name> {
  match self {
    :single(operand) => operand.names()
    :mix(first, second, _) => first.names() + second.names()
  }
}

fn Operand.names(self) -> List<read Name> {
  if self is :name(name) { [name] } else { [] }
}

// Returns none if a name has no color.
pub fn Expression.evaluate(self, color_of: fn(Name) -> Color?) -> Color? {
  match self {
    :single(operand) => operand.evaluate(color_of)
    :mix(first, second, share) => {
      mixing.mix(try first.evaluate(color_of), try second.evaluate(color_of), share)
    }
  }
}

fn Operand.evaluate(self, color_of: fn(Name) -> Color?) -> Color? {
  match self {
    :color(color) => color
    :name(name) => color_of(name)
  }
}
