import ./parser
import ./samples { ackermann, stairs }

fn row_of(text: Str) -> Text {
  parsed = parser.parse(text)
  row = of(Definition { rules: parsed.rules, max_digits: 100 }, parsed.question)
  written = row.pieces.map(piece => {
    call = piece.call else return piece.text
    if piece.is_chip { "[{piece.text}]#{call}" } else { "{piece.text}#{call}" }
  })

  written.join(" | ")
}

test "each call is a chip, with its arguments worked out" {
  expect row_of("{stairs}; ways(5)") == "[ways(4)]#0 | + | [ways(3)]#1"
  expect row_of("f(n) = n * (f(n - 9) + 1); f(5)") == "5 × ( | [f(−4)]#0 | + 1)"
  expect row_of("f(n) = min(n + 1, f(n / 2)); f(5)") == "min(6, | [f(2)]#0 | )"
}

test "a stopping case has no chips" {
  expect row_of("{stairs}; ways(1)") == "1"
  expect row_of("f(n) = n ^ 2; f(-3)") == "(−3) ^ 2"
}

test "a call around other calls is numbered after them" {
  expect row_of("{ackermann}; a(2, 1)") == "a(1,#1 | [a(2, 0)]#0 | )#1"
  expect row_of("g(n) = n - g(g(g(n - 1))); g(4)") == "4 − | g(#2 | g(#1 | [g(3)]#0 | )#1 | )#2"
}

test "what can't be worked out is still shown" {
  expect row_of("f(n) = f(1 / n); f(0)") == "[f(1 / 0)]#0"
  expect row_of(each("f(1) = 1; f(0)", "f(n) = 1 if 1 / n = 1; f(0)")) == "?"
}
