import ./evaluate { Definition }

fn mistake_in(text: Str, ask: Str? = none) -> Text {
  _ = parse(text, ask) catch mistake { return mistake.explanation() }
  "no mistake"
}

test "a formula has a title, rules and a question" {
  parsed =
    parse("# Stairs\r\nw(n) = w(n-1) + w(n-2)  # two ways\r\n\r\nw(0) = 1; w(1) = 1\r\nw(6) = ?")
  expect parsed.title == "Stairs"
  expect parsed.rules.map(rule => rule.text) == ["w(n) = w(n-1) + w(n-2)", "w(0) = 1", "w(1) = 1"]
  expect parsed.question.text() == "w(6)"
}

test "the left side takes numbers, letters and repeated letters" {
  patterns = parse("f(-3, n, k, n) = n, if k > 0; f(1, 2, 3, 4)").rules[0].patterns
  expect patterns == [:exactly(Integer.from_int(-3)), :anything, :anything, :same_as(1)]
}

test "a rule may end with otherwise" {
  rule = parse("f(n) = n{each(" otherwise", ", otherwise")}; f(1)").rules[0]
  expect rule.condition is none and rule.body == :argument(0)
}

test "--ask replaces the question" {
  expect parse(each("f(n) = n; f(1)", "f(n) = n"), "f(-9)").question.text() == "f(-9)"
  expect mistake_in("f(n) = n", "g(1)") == "--ask: there's no rule for g\n  g(1)\n  ^"
}

test "a mistake is pointed at" {
  expect mistake_in("f(0) = 1\nf(n) = n × g(n)\nf(2)")
    == "line 2: there's no rule for g\n  f(n) = n × g(n)\n             ^"
}

test "each kind of mistake is explained" {
  (text, explanation) = each(
    ("", "there's no formula"),
    ("f(n) = 1", "there's no question"),
    ("f(n) = 1; f(1); f(2)", "already a question"),
    ("f(n) = 1; f(n)", "expected = and a formula"),
    ("f(n) = 1; f(1, 2)", "f takes 1 number"),
    ("f(n) = 1; f(k) = 2", "already covers this case"),
    ("f(n + 1) = 1", "just numbers and letters"),
    ("f(n) = 1.5", "expected an operator"),
    ("f(n) = 1, n > 2", "expected if"),
    ("f(n) = 1 if (n > 2)", "expected `)`"),
    ("f(n) = 1; g(k) = n", "n isn't on the left side"),
    ("f(n) = 1 if 12 mod 2n = 0", "add brackets"),
    ("f(n) = f(n^2n)", "add brackets"),
    ("max(n) = 1", "max is built in"),
  )

  expect mistake_in(text).contains(explanation)
  expect mistake_in("f(n) = " + "(".repeat(5000)).contains("nested too deeply")
}

test "damaged input is read or refused" (position: u16, replacement: Char?) {
  var chars = each(
    "# T\nc(n, n) = 1\nc(n, -2) = 2n^2 × min(c(n − 1, 0), 3), if 0 < n or n ≠ 4; c(4, 2)",
    "h(n) = sum(h(d) × 2 for d = 1 to (n − 1) if n mod d = 0)  # d\nh(6)",
  ).char_list()
  index = Int(position) % chars.size
  if replacement is some(char) { chars[index] = char } else { chars.truncate(index) }
  _ = mistake_in(chars.map(char => "{char}").join(""))
}

type Small = Int where -1 <= it <= 1

fn question(is_f: Bool, n: Small) -> Text { "{if is_f { "f" } else { "g" }}({n})" }

test "a title stays with the question that it was written for" (
  own: (Bool, Small)?,
  asked: (Bool, Small),
) {
  written = own.map(((is_f, n)) => question(is_f, n))
  text = "# {written else "Anything"}\nf(n) = n; g(n) = n\n{written else ""}"
  if written is not none { expect parse(text).title == written }

  parsed = parse(text, " {question(asked.0, asked.1)} = ?")
  if parsed.title is some(title) {
    expect title == "Anything" or title == parsed.question.text()
  }

  if own is none or own == asked { expect parsed.title is not none }
}

// Each left side is spelled in two ways, and has a call that it fits.
table LeftSide | first: Str | second: Str | call: Str {
  general      | "f(n, k)"  | "f(k, n)"   | "f(1, 2)"
  lone         | "f(n)"     | "f(m)"      | "f(1)"
  edge         | "f(n, 0)"  | "f(m, -0)"  | "f(1, 0)"
  mirrored     | "f(0, n)"  | "f(00, k)"  | "f(0, 1)"
  repeated     | "f(n, n)"  | "f(k, k)"   | "f(1, 1)"
  numbers      | "f(1, -2)" | "f( 1,−2 )" | "f(1, -2)"
  other        | "g(n, 0)"  | "g(k, 0)"   | "g(1, 0)"
}

table Ending  | text: Str {
  bare        | ""
  otherwise   | " otherwise"
  holds       | ", if 1 < 2"
  never_holds | " if 1 > 2"
}

// This asks the evaluator which rule it uses, and knows nothing of the order that it tries them in.
test "a second rule for the same left side is refused unless it can be used" {
  (left, first_ending) = (each(LeftSide.all), each(Ending.all))
  (first, second) = ("{left.first} = 1{first_ending.text}", "{left.second} = 2 if 3 < 4")
  alone = [first, second].map(rule => parse(rule, left.call))
  definition = Definition { rules: alone[0].rules + alone[1].rules, max_digits: 9 }

  // Another condition may overlap with this one, and that's the tutor's own choice.
  is_fine = first_ending is :holds or definition.find_rule(alone[0].question) == 1
  mistake = mistake_in("{first}\nh(n) = 0\n{second}", left.call)
  expect mistake.cut('\n').0
    == if is_fine { "no mistake" } else { "line 3: an earlier rule already covers this case" }
}

test "a rule is never refused for one that has another left side" {
  (earlier, later) = (each(LeftSide.all), each(LeftSide.all))
  ending = each(Ending.all).text
  text = "{earlier.first} = 1{ending}; {later.second} = 2{ending}"
  expect (mistake_in(text, later.call) == "no mistake") == (earlier != later)
}
