import big
import ./parser
import ./samples { ackermann, stairs }

fn row_of(text: Str) -> Text {
  parsed = parser.parse(text)
  row = of(Definition { rules: parsed.rules, max_digits: 100 }, parsed.question)
  written = row.pieces.map(piece => {
    call = piece.call else return piece.text
    if piece.is_chip { "[{piece.text}]#{call}" } else { "{piece.text}#{call}" }
  })

  written.join(" | ")
}

test "each call is a chip, with its arguments worked out" {
  expect row_of("{stairs}; ways(5)") == "[ways(4)]#0 | + | [ways(3)]#1"
  expect row_of("f(n) = n * (f(n - 9) + 1); f(5)") == "5 × ( | [f(−4)]#0 | + 1)"
  expect row_of("f(n) = min(n + 1, f(n // 2)); f(5)") == "min(6, | [f(2)]#0 | )"
}

test "a stopping case has no chips" {
  expect row_of("{stairs}; ways(1)") == "1"
  expect row_of("f(n) = n ^ 2; f(-3)") == "(−3) ^ 2"
}

test "each kind of division is shown as it's written" {
  expect row_of("f(n) = n // 2 + n / 7; f(-7)") == "(−7) // 2 + (−7) / 7"
}

test "a call around other calls is numbered after them" {
  expect row_of("{ackermann}; a(2, 1)") == "a(1,#1 | [a(2, 0)]#0 | )#1"
  expect row_of("g(n) = n - g(g(g(n - 1))); g(4)") == "4 − | g(#2 | g(#1 | [g(3)]#0 | )#1 | )#2"
}

test "what can't be worked out is still shown" {
  expect row_of("f(n) = f(1 / n); f(0)") == "[f(1 / 0)]#0"
  expect row_of("f(n) = f(n / 2); f(5)") == "[f(5 / 2)]#0"
  expect row_of(each("f(1) = 1; f(0)", "f(n) = 1 if 1 / n = 1; f(0)")) == "?"
}

type Side =
  | n
  | number(i8)
  | minus(Side)
  | quotient(Side, Side)
  | rounded(Side, Side)
  | least(Side, Side)
  | call(Side, Side)

fn Side.text(self) -> Text {
  match self {
    :n => "n"
    :number(number) => "{number}"
    :minus(inner) => "-({inner.text()})"
    :quotient(left, right) => "{left.text()} / ({right.text()})"
    :rounded(left, right) => "{left.text()} // ({right.text()})"
    :least(left, right) => "min({left.text()}, {right.text()})"
    :call(left, right) => "f({left.text()}, {right.text()})"
  }
}

// The row and the evaluator each walk the rule, and a box takes its title from the row's chip.
test "the chips name the calls that are made, in their order" (left: Side, right: Side, n: i8) {
  parsed = parser.parse("f(n, k) = {Side.least(left, :call(right, left)).text()}; f({n}, 0)")
  definition = Definition { rules: parsed.rules, max_digits: 100 }
  row = of(definition, parsed.question)
  var answers = List<big.Integer>()
  while definition.next_step(parsed.question, answers) is :needs(call) {
    piece = row.pieces.first_where(each_one => each_one.call == answers.size) else panic("no chip")
    if piece.is_chip { expect piece.text == call.text().replace("-", "−") }
    answers.push(big.Integer.from_int(answers.size + 1))
  }

  if definition.next_step(parsed.question, answers) is :gives(_) {
    expect row.calls == answers.size
  }
}
