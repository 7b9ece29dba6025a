// Formulas for the tests of several modules.
import ./arithmetic { DigitLimit }
import ./evaluate { Definition }
import ./formula { Call }
import ./parser
import ./runs { Mode, Run }
import ./sketch { Ask, Line, Part, Sketch }

pub const stairs = "ways(n) = ways(n - 1) + ways(n - 2); ways(0) = 1; ways(1) = 1"
pub const ackermann = "a(0, n) = n + 1; a(m, 0) = a(m - 1, 1); a(m, n) = a(m - 1, a(m, n - 1))"
pub const catalan = "C(0) = 1; C(n) = sum(C(k) * C(n - 1 - k) for k = 0 to n - 1)"

pub fn definition_of(text: Str, max_digits: DigitLimit = 1000) -> Definition {
  Definition { rules: parser.parse(text).rules, max_digits }
}

pub fn question_of(text: Str) -> Call { parser.parse(text).question }

pub fn run_text(text: Str, mode: Mode, max_calls: Int = 10_000) -> Run {
  runs.run(definition_of(text), question_of(text), mode, max_calls)
}

// A function on 0 to 5, whose rules call each other freely. So it often repeats a call, and often
// goes in a circle. Its question is f(0).
pub data Tangle { knots: [Knot; 6] }

pub type Spot = Int where 0 <= it <= 5

pub type Knot =
  | constant(i8)
  | difference(Spot, Spot)
  | later(Spot, Spot)  // This calls only larger arguments, which makes long runs that finish.
  | nested(Spot)

pub fn later_than(n: Int, spot: Spot) -> Int { n + 1 + spot % 2 }

pub fn Tangle.text(self) -> Text { sketch_of(@knots).text() }

pub fn sketch_of(knots: [Knot]) -> Sketch {
  var lines: List<Line> = [Line { name: "f", argument_count: 1, case: :general, body: :letter(0) }]
  for n, knot in knots {
    body: Part = match knot {
      :constant(value) => :number(value)
      :difference(left, right) => :operation(f(left), :minus, f(right))
      :later(left, right) => :operation(
        f(later_than(n, left)),
        :plus,
        :operation(:number(2), :touching, f(later_than(n, right))),
      )
      :nested(inner) =>
        :operation(:number(1), :plus, :call("f", [:operation(f(inner), :remainder, :number(6))]))
    }

    lines.push(Line { name: "f", argument_count: 1, case: :first_is(n), body })
  }

  Sketch { question: Ask { name: "f", arguments: [0] }, lines }
}

fn f(n: Int) -> Part { :call("f", [:number(n)]) }
