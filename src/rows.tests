import ./runs
import ./samples { ackermann, catalan, definition_of, question_of, run_text, stairs }
import ./twins { twins }

fn row_of(text: Str) -> Text {
  row = of(definition_of(text, max_digits: 100), question_of(text))
  written = row.pieces.map(piece => {
    call = piece.call_number() else return piece.text
    if piece.is_chip() { "[{piece.text}]#{call}" } else { "{piece.text}#{call}" }
  })

  written.join(" | ")
}

test "each call is a chip, with its arguments worked out" {
  expect row_of("{stairs}; ways(5)") == "[ways(4)]#0 | + | [ways(3)]#1"
  expect row_of("f(n) = n * (f(n - 9) + 1); f(5)") == "5 × ( | [f(−4)]#0 | + 1)"
  expect row_of("f(n) = min(n + 1, f(n // 2)); f(5)") == "min(6, | [f(2)]#0 | )"
}

test "a stopping case has no chips" {
  expect row_of("{stairs}; ways(1)") == "1"
  expect row_of("f(n) = n ^ 2; f(-3)") == "(−3) ^ 2"
}

test "each kind of division is shown as it's written" {
  expect row_of("f(n) = n // 2 + n / 7; f(-7)") == "(−7) // 2 + (−7) / 7"
}

test "a call around other calls is numbered after them" {
  expect row_of("{ackermann}; a(2, 1)") == "a(1,#1 | [a(2, 0)]#0 | )#1"
  expect row_of("g(n) = n - g(g(g(n - 1))); g(4)") == "4 − | g(#2 | g(#1 | [g(3)]#0 | )#1 | )#2"
}

test "what can't be worked out is still shown" {
  expect row_of("f(n) = f(1 / n); f(0)") == "[f(1 / 0)]#0"
  expect row_of("f(n) = f(n / 2); f(5)") == "[f(5 / 2)]#0"
  expect row_of(each("f(1) = 1; f(0)", "f(n) = 1 if 1 / n = 1; f(0)")) == "?"
}

type Side =
  | n
  | number(i8)
  | minus(Side)
  | quotient(Side, Side)
  | rounded(Side, Side)
  | least(Side, Side)
  | call(Side, Side)

fn Side.text(self) -> Text {
  match self {
    :n => "n"
    :number(number) => "{number}"
    :minus(inner) => "-({inner.text()})"
    :quotient(left, right) => "{left.text()} / ({right.text()})"
    :rounded(left, right) => "{left.text()} // ({right.text()})"
    :least(left, right) => "min({left.text()}, {right.text()})"
    :call(left, right) => "f({left.text()}, {right.text()})"
  }
}

// The row and the evaluator each walk the rule, and a box takes its title from the row's chip.
test "the chips name the calls that are made, in their order" (left: Side, right: Side, n: i8) {
  text = "f(n, k) = {Side.least(left, :call(right, left)).text()}; f({n}, 0)"
  (definition, question) = (definition_of(text, max_digits: 100), question_of(text))
  row = of(definition, question)
  var answers = List<Integer>()
  while definition.next_step(question, answers) is :needs(call) {
    piece = row.pieces.first_where(each_one => each_one.call_number() == answers.size)
      else panic("no chip")
    if piece.is_chip() { expect piece.text == call.text().replace("-", "−") }
    answers.push(Integer.from_int(answers.size + 1))
  }

  if definition.next_step(question, answers) is :gives(_) { expect row.total_calls == answers.size }
}

// A number on a card is read as one thing, so it's put in brackets here.
fn reading(row: Row) -> Text {
  row.pieces.map(piece => if piece.is_result() { "({piece.text})" } else { piece.text }).join(" ")
}

// Reads the box for f(n), whose rule is `body`.
fn box_for(body: Str, n: Int, answers: [Int]? = none) -> Text {
  text = "f(n) = {body}; g(n) = n; f({n})"
  (definition, call) = (definition_of(text), question_of(text))
  given = answers else return reading(of(definition, call))
  reading(of(definition, call, given.map(answer => Integer.from_int(answer))))
}

test "a range's terms are written out, with the numbers filled in" {
  expect row_of("{catalan}; C(3)")
    == "[C(0)]#0 | × | [C(2)]#1 | + | [C(1)]#2 | × | [C(1)]#3 | + | [C(2)]#4 | × | [C(0)]#5"
  expect box_for("max(k + g(n - k) for k = 1 to n)", 2) == "max(1 + g(1) , 2 + g(0) )"
  expect box_for("min(k * k for k = -1 to n)", 2) == "min(1, 0, 1, 4)"
  expect box_for("sum(d for d = -n to n if d mod 4 = 1)", 6) == "(−3) + 1 + 5"
  expect box_for("g(sum(k for k = 1 to n))", 100) == "g(5050)"
}

test "an empty sum or product shows its 0 or 1" {
  values = each("1 to 0", "1 to 3 if k > 3")
  expect box_for("sum(g(k) for k = {values}) - product(k for k = {values})", 0) == "0 − 1"
  expect box_for("max(k for k = {values})", 0) == "max()"
}

test "a chip names its call, even if the calls in its argument are in an empty range" {
  expect row_of("f(n) = f(n + product(f(k) for k = 1 to 0)); f(4)") == "[f(5)]#0"
}

test "a ? stands for terms that can't be listed" {
  expect box_for("2 * sum(g(k) for k = {each("0 to 1000", "1 / n to 3")})", 0) == "2 × ?"
  expect box_for("2 * sum(k for k = 1 to 5 if 6 / (3 - k) > 0)", 0) == "2 × (1 + 2 + ?)"
}

test "a range and its terms have brackets where they're needed" {
  (body, shown) = each(
    ("2 * product(k + 1 for k = 1 to n)", "2 × (1 + 1) × (2 + 1)"),
    ("2 * product(k // 2 for k = 1 to n)", "2 × (1 // 2) × (2 // 2)"),
    ("2 / product(2k for k = 1 to n)", "2 / (2 × 1 × 2 × 2)"),
    ("2 + sum(k - 1 for k = 1 to n) - 1", "2 + 1 − 1 + 2 − 1 − 1"),
    ("2 - sum(k for k = 1 to n)", "2 − (1 + 2)"),
    ("-sum(k for k = 1 to n)", "−(1 + 2)"),
    ("(sum(k for k = 1 to n)) * 2", "(1 + 2) × 2"),
    ("2 * sum(k for k = n to n)", "2 × 2"),
    ("2 * sum(k + 1 for k = n to n)", "2 × (2 + 1)"),
    ("sum(-k for k = n to n) ^ 2", "(−2) ^ 2"),
    ("product(k ^ 3 for k = n to n) ^ 2", "(2 ^ 3) ^ 2"),
    ("max(k for k = 1 to n) ^ 2", "max(1, 2) ^ 2"),
  )

  expect box_for(body, 2) == shown
}

test "8 terms stay written out, and 9 fold as they finish" {
  body = "2 * sum(g(k) for k = 1 to n)"
  expect box_for(body, 8, [10, 20])
    == "2 × ( (10) + (20) + g(3) + g(4) + g(5) + g(6) + g(7) + g(8) )"
  expect box_for(body, 9) == "2 × ( g(1) + g(2) + g(3) + g(4) + g(5) + g(6) + g(7) + g(8) + …)"
  expect box_for(body, 9, [10])
    == "2 × ( (10) + g(2) + g(3) + g(4) + g(5) + g(6) + g(7) + g(8) + …)"
  expect box_for(body, 9, [10, 20])
    == "2 × ( (30) + g(3) + g(4) + g(5) + g(6) + g(7) + g(8) + g(9) )"
  expect box_for(body, 9, List.filled(9, -1)) == "2 × ( (−9) )"
}

test "only the terms that pass the if count toward the 8" {
  expect box_for("sum(k for k = 1 to n if n mod k = 0)", 30, [])
    == "1 + 2 + 3 + 5 + 6 + 10 + 15 + 30"
}

test "a term folds only when all its calls have answered" {
  body = "max(g(k) - g(-k) for k = 1 to n)"
  expect box_for(body, 50, [9, 2, 8, 7, 6]).starts_with("max( (7) , (6) − g(−3) , g(4) − g(−4) ,")
}

test "a long range with no calls folds once the calls before it have answered" {
  body = "g(0) + sum(k for k = 1 to n)"
  expect box_for(body, 100, []) == "g(0) + 1 + 2 + 3 + 4 + 5 + 6 + 7 + 8 + …"
  expect box_for(body, 100, [0]) == "(0) + (5050)"
}

test "the term that stops a run stays in view" {
  expect box_for("sum(2 // (n - k) for k = 1 to 21)", 20, [])
    == "(3) + 2 // (20 − 20) + 2 // (20 − 21)"
  expect box_for("product(10 ^ 400 for k = 1 to n)", 9, [])
    .starts_with("(10000…00000) × 10 ^ 400 ×")
  expect box_for("sum(k for k = 1 to 99 if 1 // (n - k) >= 0)", 11, []) == "(55) + ?"
}

test "folded and unseen calls keep their numbers" {
  text = "f(n) = g(sum(g(k) * g(k) for k = 1 to n)) + g(0); g(n) = n; f(20)"
  row = of(definition_of(text), question_of(text), List.filled(7, Integer.from_int(1)))
  expect row.pieces.filter_map(piece => piece.call_number())
    == [40] + List.filled_by(14, at => 6 + at) + [40, 41]
  expect (row.total_calls, row.calls_seen(), row.folded) == (42, 22, 3)
}

// A row with a `…` is read by the picture's tests, which know the terms that are to come.
test "after any number of answers, what a box shows, read as arithmetic, comes to its answer" {
  var rows_read = 0
  for seed in u64(0)..1500 {
    text = twins(seed).with_ranges
    (definition, call) = (definition_of(text, max_digits: 14), question_of(text))
    run = runs.run(definition, call, :remembering, 1000)
    some(:closed(box, _)) = run.events.last() else continue
    if run.ending is not :answered(_) { continue }

    expect not reading(of(definition, call, box.answers)).contains("…")
    later =
      List.filled_by(box.answers.size + 1, count => of(definition, call, box.answers[..count]))
    for shown in ([of(definition, call)] + later).map(row => reading(row)) {
      if shown.contains("…") { continue }
      typed = twins.formula(shown.replace("mod", "%"))  // A box's mod binds as % does.
      expect (text, run_text(typed, :remembering).ending) == (text, run.ending)
      rows_read += 1
    }
  }

  expect rows_read > 3000
}
