import ./samples { definition_of, question_of }

// Describes the next step of the question in `text`.
fn step_of(text: Str, answers: [Int] = []) -> Text {
  definition = definition_of(text, max_digits: 100)
  match definition.next_step(question_of(text), answers.map(answer => Integer.from_int(answer))) {
    :needs(call) => call.text()
    :gives(value) => value.decimal()
    :stuck(obstacle) => "{obstacle}"
  }
}

test "a rule asks for its calls from left to right, and then answers" {
  text = "f(n) = f(n - 1) - 2 * f(n - 2); f(5)"
  expect step_of(text) == "f(4)"
  expect step_of(text, [30]) == "f(3)"
  expect step_of(text, [30, 4]) == "22"
}

test "a call in the arguments of another comes first" {
  text = "a(m, n) = a(m - 1, a(m, n - 1)); a(2, 1)"
  expect step_of(text) == "a(2, 0)"
  expect step_of(text, [3]) == "a(1, 3)"
  expect step_of(text, [3, 5]) == "5"
}

test "a stopping case wins wherever it's written" {
  rules = "f(n) = 1; f(n) = 2 if n > 5; f(n) = 3 if n > 3; f(7) = 4"
  expect [0, 4, 6, 7].map(n => step_of("{rules}; f({n})")) == ["1", "3", "2", "4"]
  expect step_of("c(n, k) = 0; c(n, n) = 1; c(4, 4)") == "1"
  expect step_of("c(n, k) = 0; c(n, n) = 1; c(4, 3)") == "0"
}

test "each relation compares as it should" {
  (relation, expected) =
    each(("<", "100"), ("<=", "110"), ("=", "010"), ("!=", "101"), (">=", "011"), (">", "001"))

  results = [1, 2, 3].map(n => step_of("f(n) = 1 if n {relation} 2; f(n) = 0; f({n})"))
  expect results.join("") == expected
}

test "a condition stops at the first comparison that settles it" {
  expect step_of("f(n) = 1 if n > 0 and 6 / n = 2; f(n) = 0; f(0)") == "0"
  expect step_of("f(n) = 1 if n = 0 or 6 / n = 2; f(n) = 0; f(0)") == "1"
}

test "min, max and a minus sign" {
  expect step_of("f(n) = -min(4, n, 9) * 10 + max(1, n); f(3)") == "-27"
}

test "a call can be stuck" {
  expect step_of("f(0) = 1; f(1)").contains("no_rule")
  expect step_of(each("f(n) = 1 / n; f(0)", "f(n) = 1 if 1 / n > 0; f(0)"))
    .contains("division_by_zero")
}

test "a remainder stops a call, wherever the division is" {
  half = each("n / 2", "n ÷ 2")
  rule = each("{half} * 2", "0 * ({half})", "f({half})", "min(0, {half})", "1 if {half} > 0")
  expect step_of("f(n) = {rule}; f(5)").contains("inexact_division")
}

test "a wider rule may hide a later one, so their order decides" {
  (wider, narrower) = ("f(n, 0) = 1", "f(n, k) = 2 if k = 0 and n > 1")
  expect step_of("{wider}; {narrower}; f(3, 0)") == "1"
  expect step_of("{narrower}; {wider}; f(3, 0)") == "2"
}

// Describes the next step of f(7), which is this range of f(k).
fn step_in_range(kind: RangeKind, first: Int, last: Int, answers: [Int] = []) -> Text {
  step_of("f(n) = {kind.name}(f(k) for k = {first} to {last}); f(7)", answers)
}

test "a range asks for its calls from its first end to its last, and then answers" {
  (kind, answer) = each((RangeKind.sum, "3"), (:product, "-40"), (:min, "-4"), (:max, "5"))
  steps = [0, 1, 2, 3].map(count => step_in_range(kind, -1, 1, [2, 5, -4][..count]))
  expect steps == ["f(-1)", "f(0)", "f(1)", answer]
}

test "an empty sum is 0, an empty product is 1, and an empty min or max is stuck" {
  last = each(0, -5000)
  expect step_in_range(:sum, 1, last) == "0" and step_in_range(:product, 1, last) == "1"
  expect step_in_range(:min, 1, last).contains("min_of_nothing")
  expect step_in_range(:max, 1, last).contains("max_of_nothing")
}

test "a range of more than 1,000 values is stuck before its first term" {
  expect step_in_range(:sum, -499, 500) == "f(-499)"
  expect step_in_range(:sum, each(-500, Int.min_value()), 500).contains("too_many_values")
}

test "a range may be anywhere in a right side or a condition" {
  expect step_of("f(n) = 1 + f(-sum(k for k = 1 to n)); f(4)") == "f(-10)"
  expect step_of("f(2, n, n) = product(k + n for k = 1 to 2); f(2, 3, 3)") == "20"
  rules = "f(n) = 1 if sum(d for d = 1 to n - 1 if n mod d = 0) = n; f(n) = 0"
  expect [6, 27, 28].map(n => step_of("{rules}; f({n})")) == ["1", "0", "1"]
}

test "a range's if is tested just before each term" {
  text = "f(n) = sum(f(k) for k = -3 to 3 if 6 / k != -3); f(9)"
  expect step_of(text) == "f(-3)" and step_of(text, [5]) == "f(-1)"
  expect step_of(text, [5, 5]).contains("division_by_zero")
}

test "a range's values are counted before its if, however large its ends are" {
  expect step_of("f(n) = sum(k for k = 0 to n if k < 0); f(1000)").contains("too_many_values")
  expect step_of("f(n) = sum(k for k = 1 to 10^n); f(50)").contains("too_many_values")
  expect step_of("f(n) = sum(k for k = 10^n to 1); f(50)") == "0"
  expect step_of("f(n) = sum(k - 10^n for k = 10^n to 10^n + 3); f(50)") == "6"
}

test "a range's only term is as long as it may be by hand" {
  long = "9".repeat(101)
  expect step_of("f(n) = {each(RangeKind.all).name}(k for k = n to n); f({long})") == long
}

test "sum, product, for and to still work as names" {
  name = each("sum", "product", "for", "to")
  expect step_of("{name}(n) = {name}(n - 1); {name}(3)") == "{name}(2)"
  expect step_of("f({name}) = min({name} mod 4, 2{name}); f(7)") == "3"
  expect step_of("f({name}) = sum({name} for k = {name} to {name}); f(7)") == "7"
  expect step_of("f(n) = product({name} for {name} = 1 to n if {name} > 2); f(4)") == "12"
  expect step_of("{name}(n) = sum({name}(k) for k = 1 to n); {name}(3)") == "{name}(1)"
}
