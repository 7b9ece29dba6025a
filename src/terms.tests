// Writes a Term with brackets around each chain, to show how it was grouped.
fn grouping(term: Term) -> Text {
  match term {
    :number(number) => number.decimal()
    :argument(position) => "#{position}"
    :call(name, arguments) => "{name}<{arguments.map(each_one => grouping(each_one)).join(", ")}>"
    :negated(inner) => "-{grouping(inner)}"
    :bracketed(inner) => grouping(inner)
    :chain(first, links) => {
      rest = links.map(link => " {link.operator.symbol} {grouping(link.operand)}")
      "[{grouping(first)}{rest.join("")}]"
    }
    :extreme(operator, first, others) => "{operator.symbol}<{grouping(first)} and {others.size}>"
    :range(range) => "{range.kind.name}<{grouping(range.term)} from {grouping(range.first)} to {grouping(range.last)}>"
  }
}

fn reader_of(text: Str) -> LineReader {
  LineReader { ..LineReader.new(text), letters: Map.of_pairs([("n", 0), ("k", 1)]) }
}

fn read_term(text: Str) -> Text {
  var reader = reader_of(text)
  term = reader.sum()
  reader.input.expect_end()
  grouping(term)
}

fn read_condition(text: Str) -> List<List<Relation>> {
  var reader = reader_of(text)
  reader.condition().alternatives.map(all => all.map(comparison => comparison.relation))
}

test "operators bind as they do on paper" {
  expect read_term("1 + n * 3 - k") == "[1 + [#0 × 3] − #1]"
  expect read_term("(1 + n) mod 3") == "[[1 + #0] mod 3]"
  expect read_term("-2 ^ n ^ 2") == "-[2 ^ [#0 ^ 2]]"
  expect read_term("n × 2 − 1 ÷ k") == "[[#0 × 2] − [1 / #1]]"
  expect read_term("1 + n * 2 // -k ^ 2 / 3 * 4") == "[1 + [#0 × 2 // -[#1 ^ 2] / 3 × 4]]"
  expect read_term("f(n - 1, g(k)) + max(1, 2, 3)") == "[f<[#0 − 1], g<#1>> + max<1 and 2>]"
}

test "a number multiplies only what touches it" {
  expect read_term("3n + 2f(n) + 4(k + 1)") == "[[3 × #0] + [2 × f<#0>] + [4 × [#1 + 1]]]"
  expect read_term("3 n") fails scan.ParseError { .. }
  expect read_term("2^(2n) + 12 / 2 * n + 2n^2")
    == "[[2 ^ [2 × #0]] + [12 / 2 × #0] + [2 × [#0 ^ 2]]]"
}

test "and binds more tightly than or" {
  expect read_condition("0 < k ≤ n and n != 3 or k = 0") == [[:less, :at_most, :unequal], [:equal]]
}

test "each spelling means what it does on paper" {
  spellings = ["<", "<=", "≤", "=", "==", "!=", "≠", ">=", "≥", ">"]
  expect spellings.map(spelling => read_condition("n {spelling} 1")[0][0]) == [
    :less,
    :at_most,
    :at_most,
    :equal,
    :equal,
    :unequal,
    :unequal,
    :at_least,
    :at_least,
    :greater,
  ]
  expect read_term("n * 1 × 2 · 3 / 4 ÷ 5 % 6 mod 7") == "[#0 × 1 × 2 × 3 / 4 / 5 mod 6 mod 7]"
}

test "each comparison in a row starts from the side before it" {
  var reader = reader_of("0 < k ≤ n < 9")
  sides =
    reader.condition().alternatives[0].map(pair => "{grouping(pair.left)} {grouping(pair.right)}")
  expect sides == ["0 #1", "#1 #0", "#0 9"]
}

test "a call is found wherever it hides in a condition" {
  side = each("-f(n)", "(f(n))", "1 + f(n)", "f(n) * 2", "min(f(n), 1)", "max(1, 2, f(n))")
  expect read_condition(each("{side} > 1", "n = 0 or 0 < n < {side}")) fails scan.ParseError {
    message: "a condition can't make a call",
    ..,
  }

  expect read_condition("min(n) < max(1, -(k), 2 * n)") == [[:less]]
}

test "mistakes are named" {
  expect read_term("m + 1") fails scan.ParseError { message: "m isn't on the left side", .. }
  expect read_term("n(n + 1)") fails scan.ParseError { message: "to multiply, write n * (…)", .. }
  expect read_condition("f(n) > 1") fails scan.ParseError {
    message: "a condition can't make a call",
    ..,
  }

  expect read_term(each("(", "-", "2^", "f(").repeat(200)) fails TooDeep {}
}

// On paper, 2n may be one thing or two. That makes no difference after an operator that's harmless.
table Joint | text: Str | is_harmless: Bool {
  plus      | "+"       | true
  hyphen    | "-"       | true
  minus     | "−"       | true
  star      | "*"       | true
  cross     | "×"       | true
  dot       | "·"       | true
  slash     | "/"       | false
  obelus    | "÷"       | false
  slashes   | "//"      | false
  percent   | "%"       | false
  word      | "mod "    | false
  caret     | "^"       | false
}

table Signs | text: Str {
  no        | ""
  one       | "-"
  spaced    | " − "
  three     | "-−-"
}

// `in_full` has a * for each one that's left out.
table Operand  | text: Str   | in_full: Str   | is_bare_product: Bool {
  letter       | "n "        | "n "           | false
  number       | "12"        | "12"           | false
  call         | "f2(3k)"    | "f2(3 * k)"    | false
  bracketed    | "(2n)"      | "(2 * n)"      | false
  times_letter | "2n "       | "2 * n "       | true
  times_sum    | "10(k + 1)" | "10 * (k + 1)" | true
  times_call   | "3model(n)" | "3 * model(n)" | true
}

test "a product with no * is refused just where it could be read in two ways" (
  first: Operand,
  rest: [(Joint, Signs, Operand); 4],
) {
  var text: Text = first.text, in_full: Text = first.in_full, doubt: Size? = none
  for (joint, signs, operand) in rest {
    text.add("{joint.text}{signs.text}")
    if doubt is none and operand.is_bare_product and not joint.is_harmless { doubt = text.size }
    text.add(operand.text)
    in_full.add("{joint.text}{signs.text}{operand.in_full}")

    outcome = read_term(text) catch scan.ParseError(error) { "{error.offset}: {error.message}" }
    expect outcome
      == if doubt is some(at) {
        "{at}: add brackets to show what's meant"
      } else {
        read_term(in_full)
      }
  }
}
