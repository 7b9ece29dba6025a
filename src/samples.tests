// Formulas for the tests of several modules.
import ./evaluate { Definition }
import ./parser
import ./runs { Mode, Run }

pub const stairs = "ways(n) = ways(n - 1) + ways(n - 2); ways(0) = 1; ways(1) = 1"
pub const ackermann = "a(0, n) = n + 1; a(m, 0) = a(m - 1, 1); a(m, n) = a(m - 1, a(m, n - 1))"

pub fn definition_of(text: Str) -> Definition {
  Definition { rules: parser.parse(text).rules, max_digits: 1000 }
}

pub fn run_text(text: Str, mode: Mode, max_calls: Int = 10_000) -> Run {
  runs.run(definition_of(text), parser.parse(text).question, mode, max_calls)
}

// A function on 0 to 5, whose rules call each other freely. So it often repeats a call, and often
// goes in a circle. Its question is f(0).
pub data Tangle { knots: [Knot; 6] }

pub type Spot = Int where 0 <= it <= 5

pub type Knot =
  | constant(i8)
  | difference(Spot, Spot)
  | later(Spot, Spot)  // This calls only larger arguments, which makes long runs that finish.
  | nested(Spot)

pub fn later_than(n: Int, spot: Spot) -> Int { n + 1 + spot % 2 }

pub fn Tangle.text(self) -> Text { text_of(@knots) }

pub fn text_of(knots: [Knot]) -> Text {
  var text = "f(0)\nf(n) = n\n"
  for n in 0..knots.size { text.add("{rule_for(knots, n)}\n") }
  text
}

pub fn rule_for(knots: [Knot], n: Int) -> Text {
  body = match knots.get(n) {
    none => return "f(n) = n"
    some(:constant(value)) => "{value}"
    some(:difference(left, right)) => "f({left}) - f({right})"
    some(:later(left, right)) => "f({later_than(n, left)}) + 2f({later_than(n, right)})"
    some(:nested(inner)) => "1 + f(f({inner}) mod 6)"
  }

  "f({n}) = {body}"
}
