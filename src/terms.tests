// Writes a Term with brackets around each chain, to show how it was grouped.
fn grouping(term: Term) -> Text {
  match term {
    :number(number) => number.decimal()
    :argument(position) => "#{position}"
    :call(name, arguments) => "{name}<{arguments.map(each_one => grouping(each_one)).join(", ")}>"
    :negated(inner) => "-{grouping(inner)}"
    :bracketed(inner) => grouping(inner)
    :chain(first, links) => {
      rest = links.map(link => " {link.operator.symbol} {grouping(link.operand)}")
      "[{grouping(first)}{rest.join("")}]"
    }
    :extreme(operator, first, others) => "{operator.symbol}<{grouping(first)} and {others.size}>"
    :range(range) => "{range.kind.name}<{grouping(range.term)} from {grouping(range.first)} to {grouping(range.last)}>"
  }
}

fn reader_of(text: Str) -> LineReader {
  letters: Map<Text, Size> = Map.of_pairs([("n", 0), ("k", 1)])
  LineReader { ..LineReader.new(text), letters, argument_count: 2 }
}

fn read_term(text: Str) -> Text {
  var reader = reader_of(text)
  term = reader.sum()
  reader.input.expect_end()
  grouping(term)
}

fn read_condition(text: Str) -> List<List<Relation>> {
  var reader = reader_of(text)
  reader.condition().alternatives.map(all => all.map(comparison => comparison.relation))
}

test "operators bind as they do on paper" {
  expect read_term("1 + n * 3 - k") == "[1 + [#0 × 3] − #1]"
  expect read_term("(1 + n) mod 3") == "[[1 + #0] mod 3]"
  expect read_term("-2 ^ n ^ 2") == "-[2 ^ [#0 ^ 2]]"
  expect read_term("n × 2 − 1 ÷ k") == "[[#0 × 2] − [1 / #1]]"
  expect read_term("1 + n * 2 // -k ^ 2 / 3 * 4") == "[1 + [#0 × 2 // -[#1 ^ 2] / 3 × 4]]"
  expect read_term("f(n - 1, g(k)) + max(1, 2, 3)") == "[f<[#0 − 1], g<#1>> + max<1 and 2>]"
}

test "a number multiplies only what touches it" {
  expect read_term("3n + 2f(n) + 4(k + 1)") == "[[3 × #0] + [2 × f<#0>] + [4 × [#1 + 1]]]"
  expect read_term("3 n") fails scan.ParseError { .. }
  expect read_term("2^(2n) + 12 / 2 * n + 2n^2")
    == "[[2 ^ [2 × #0]] + [12 / 2 × #0] + [2 × [#0 ^ 2]]]"
}

test "and binds more tightly than or" {
  expect read_condition("0 < k ≤ n and n != 3 or k = 0") == [[:less, :at_most, :unequal], [:equal]]
}

test "each spelling means what it does on paper" {
  spellings = ["<", "<=", "≤", "=", "==", "!=", "≠", ">=", "≥", ">"]
  expect spellings.map(spelling => read_condition("n {spelling} 1")[0][0]) == [
    :less,
    :at_most,
    :at_most,
    :equal,
    :equal,
    :unequal,
    :unequal,
    :at_least,
    :at_least,
    :greater,
  ]
  expect read_term("n * 1 × 2 · 3 / 4 ÷ 5 % 6 mod 7") == "[#0 × 1 × 2 × 3 / 4 / 5 mod 6 mod 7]"
}

test "each comparison in a row starts from the side before it" {
  var reader = reader_of("0 < k ≤ n < 9")
  sides =
    reader.condition().alternatives[0].map(pair => "{grouping(pair.left)} {grouping(pair.right)}")
  expect sides == ["0 #1", "#1 #0", "#0 9"]
}

test "a call is found wherever it hides in a condition" {
  side = each(
    "-f(n)",
    "(f(n))",
    "1 + f(n)",
    "f(n) * 2",
    "min(f(n), 1)",
    "max(1, 2, f(n))",
    "sum(f(j) for j = 1 to 2)",
  )
  expect read_condition(each("{side} > 1", "n = 0 or 0 < n < {side}")) fails scan.ParseError {
    message: "a condition can't make a call",
    ..,
  }

  expect read_condition("min(n) < max(1, -(k), 2 * n)") == [[:less]]
}

test "a range's letter is one more argument" {
  kind = each(RangeKind.all).name
  expect read_term("2{kind}(f(j) * k for j = -1 to n - 1)^2")
    == "[2 × [{kind}<[f<#2> × #1] from -1 to [#0 − 1]> ^ 2]]"
  expect read_term(
    "max(min(i for i = 1 to 2), sum(min(i, 3) for i=n to k{each("", ",")} if i > 1))"
  ) == "max<min<#2 from 1 to 2> and 1>"
}

test "a mistake in a range is named, and pointed at" {
  inner = "put the inner range in a function of its own"
  (before, after, message) = each(
    ("sum(j for j = ", "f(n) to 3)", "a range's ends can't make a call"),
    ("sum(j for j = 1 to ", "-min(1, f(n)))", "a range's ends can't make a call"),
    ("sum(j for j = 1 to 3 if j < ", "f(j))", "a condition can't make a call"),
    ("sum(n for ", "n = 1 to 3)", "n is already in use"),
    ("sum(j for j = ", "j to 3)", "j isn't on the left side"),
    ("sum(j for j = 1 to ", "j)", "j isn't on the left side"),
    ("sum(j for j = 1 to 3) + ", "j", "j isn't on the left side"),
    ("sum(", "i for j = 1 to 3)", "i isn't on the left side"),
    ("f(", "j for j = 1 to 3)", "j isn't on the left side"),
    ("sum(f(", "max(i for i = 1 to j)) for j = 1 to 3)", inner),
    ("sum(", "sum(j for j = 1 to 2) for j = 1 to 3)", inner),
    ("sum(j for j = ", "min(i for i = 1 to 2) to 3)", inner),
    ("sum(j for j = 1 to ", "product(i for i = 1 to 2))", inner),
    ("sum(j for j = 1 to 3 if ", "sum(i for i = 1 to j) > 1)", inner),
    ("sum(", "j(j + 1) for j = 1 to 3)", "to multiply, write j * (…)"),
    ("max(0", ", j for j = 1 to 3)", "expected for"),
    ("sum(j for j ", "in 1 to 3)", "expected `=`"),
    ("sum(j for j = 1", ", 3)", "expected to"),
    ("sum(j for j = 1 to 3, ", "j > 1)", "expected if"),
    ("sum(j for j = 1 to 3, ", "otherwise)", "expected if"),
    ("sum(j for j = 1 to 3 ", "otherwise)", "expected `)`"),
  )

  outcome = read_term(before + after) catch scan.ParseError(error) {
    "{error.offset}: {error.message}"
  }

  expect outcome.starts_with("{before.size}: {message}")
}

test "mistakes are named" {
  expect read_term("m + 1") fails scan.ParseError { message: "m isn't on the left side", .. }
  expect read_term("n(n + 1)") fails scan.ParseError { message: "to multiply, write n * (…)", .. }
  expect read_condition("f(n) > 1") fails scan.ParseError {
    message: "a condition can't make a call",
    ..,
  }

  expect read_term(each("(", "-", "2^", "f(").repeat(200)) fails TooDeep {}
}

// On paper, 2n may be one thing or two. That makes no difference after an operator that's harmless.
table Joint | text: Str | is_harmless: Bool {
  plus      | "+"       | true
  hyphen    | "-"       | true
  minus     | "−"       | true
  star      | "*"       | true
  cross     | "×"       | true
  dot       | "·"       | true
  slash     | "/"       | false
  obelus    | "÷"       | false
  slashes   | "//"      | false
  percent   | "%"       | false
  word      | "mod "    | false
  caret     | "^"       | false
}

// Says whether this is a mod that a textbook would read as being about more than its own term.
fn Joint.is_doubtful_mod(self, earlier: [Joint], starts_in_doubt: Bool = false) -> Bool {
  self is :word and (starts_in_doubt or earlier.any(joint => joint is :plus | :hyphen | :minus))
}

table Signs | text: Str {
  no        | ""
  one       | "-"
  spaced    | " − "
  three     | "-−-"
}

// `in_full` has a * for each one that's left out.
table Operand  | text: Str   | in_full: Str   | is_bare_product: Bool {
  letter       | "n "        | "n "           | false
  number       | "12"        | "12"           | false
  call         | "f2(3k)"    | "f2(3 * k)"    | false
  bracketed    | "(2n)"      | "(2 * n)"      | false
  times_letter | "2n "       | "2 * n "       | true
  times_sum    | "10(k + 1)" | "10 * (k + 1)" | true
  times_call   | "3model(n)" | "3 * model(n)" | true
}

test "a product with no * is refused just where it could be read in two ways" (
  first: Operand,
  rest: [(Joint, Signs, Operand); 4],
) {
  var text: Text = first.text, in_full: Text = first.in_full, doubt: Size? = none
  joints = rest.map(step => step.0)
  for position, (joint, signs, operand) in rest {
    if doubt is none and joint.is_doubtful_mod(joints[..position]) { doubt = text.size }
    text.add("{joint.text}{signs.text}")
    if doubt is none and operand.is_bare_product and not joint.is_harmless { doubt = text.size }
    text.add(operand.text)
    in_full.add("{joint.text}{signs.text}{operand.in_full}")

    outcome = read_term(text) catch scan.ParseError(error) { "{error.offset}: {error.message}" }
    expect outcome
      == if doubt is some(at) {
        "{at}: add brackets to show what's meant"
      } else {
        read_term(in_full)
      }
  }
}

// What may come before and after some arithmetic in a right side, and leaves it to start afresh.
const fresh_starts: List<(Text, Text)> = [
  ("", " + 1"),
  ("1 + (", ") * 2"),
  ("1 - g(", ", 1 + 1)"),
  ("1 - max(1 + 1, ", ")"),
  ("1 + sum(", " for j = 1 to 2)"),
  ("1 + sum(j + 1 for j = ", " to 2)"),
  ("1 + sum(j for j = 1 - n to ", ")"),
  ("1 + sum(j for j = 1 to n - 1 if ", " = 1)"),
  ("1 + 1 if ", " != 1"),
  ("1 if n + 1 < ", " = 1"),
  ("1 if n <= ", ""),
  ("1 if n ≤ ", ""),
  ("1 if n >= ", ""),
  ("1 if n ≥ ", ""),
  ("1 if n = 1 > ", ""),
  ("1 if n = 1 and ", " = 1"),
  ("1 if n != 1 or ", " = 1"),
  ("1 if n = (", ")"),
  ("1 if n ≠ min(1, ", ")"),
  ("1 if n = sum(", " for j = 1 to 2)"),
  ("1 if n = sum(j for j = 1 to 2 if ", " = 1)"),
]

// In these, a textbook's mod would be about what comes before, too.
const doubtful_starts: List<(Text, Text)> = [
  ("(1 + 1) + ", ""),
  ("1 if n < 1 - ", ""),
  ("1 if n = ", ""),
  ("1 if n == ", " and k < 1"),
  ("1 if n != ", " < 1"),
  ("1 if k < 1 or 0 < n ≠ ", ""),
  ("sum(j for j = 1 to 2 if j = ", ")"),
]

fn right_side(text: Str) -> (Term, Condition?) {
  var reader = reader_of(text)
  body = reader.sum()
  condition = reader.closing_condition()
  reader.input.expect_end()
  (body, condition)
}

fn check_mod(before: Str, after: Str, starts_in_doubt: Bool, steps: [(Joint, Signs)]) {
  var text = "{before}-n ", doubt: Size? = none
  joints = steps.map(step => step.0)
  for position, (joint, signs) in steps {
    if doubt is none and joint.is_doubtful_mod(joints[..position], starts_in_doubt) {
      doubt = text.size
    }

    text.add("{joint.text}{signs.text}{["12", "(k - 1)", "k "][position % 3]}")
  }

  text.add(after)
  with_signs = right_side(text.replace("mod", "%"))
  if doubt is some(at) {
    refusal = grouping(right_side(text).0) catch scan.ParseError(error) {
      "{error.offset}: {error.message}"
    }

    expect (text, refusal) == (text, "{at}: add brackets to show what's meant")
  } else {
    expect right_side(text) == with_signs
  }
}

test "mod is refused just where it could be read in two ways, and otherwise means what % does" (
  earlier: [(Joint, Signs); 2],
  later: [(Joint, Signs); 2],
) {
  word: (Joint, Signs) = (:word, :no)
  for count in 0..=2 {
    steps = earlier[..count] + [word] + later
    for (before, after) in fresh_starts { check_mod(before, after, false, steps) }
    for (before, after) in doubtful_starts { check_mod(before, after, true, steps) }
  }
}
