// A formula as the storyboard knows it, with any number of functions and arguments. It uses nothing
// from the program, which gets only its text.

pub data Sketch { question: Ask, lines: List<Line>, limits: Limits = Limits {} }

pub data Limits { calls: Int = 2000, digits: Int = 100 }

// A call, with its numbers.
pub data Ask { name: Text, arguments: List<Int> }

pub data Line { name: Text, argument_count: Size, case: Case, body: Part }
pub type Case = first_is(Int) | first_below(Int) | general

// A part is written just as it's built, so one operation inside another may need `bracketed`.
pub type Part =
  | number(Int)
  | letter(Size)
  | operation(Part, Sign, Part)
  | negated(Part)
  | bracketed(Part)
  | extreme(Text, List<Part>)
  | call(Text, List<Part>)

pub table Sign | typed: Str | shown: Str {
  plus         | " + "      | "+"
  minus        | " - "      | "−"
  touching     | ""         | "×"
  times        | " * "      | "×"
  over         | " / "      | "/"
  rounded      | " // "     | "//"
  power        | " ^ "      | "^"
  remainder    | " mod "    | "mod"
}

const letters: List<Text> = ["n", "k", "m"]

pub fn Sketch.text(self) -> Text {
  "{@question.text()}\n{@lines.map(line => "{line.text()}\n").join("")}"
}

pub fn Ask.text(self) -> Text { "{@name}({@arguments.map(number => "{number}").join(", ")})" }

pub fn Line.text(self) -> Text {
  var left: List<Text> = copy letters[..@argument_count]
  if @case is :first_is(number) { left[0] = "{number}" }
  condition = if @case is :first_below(number) { " if n < {number}" } else { "" }
  "{@name}({left.join(", ")}) = {@body.text()}{condition}"
}

fn Part.text(self) -> Text {
  match self {
    :number(number) => "{number}"
    :letter(position) => letters[position]
    :operation(left, sign, right) => "{left.text()}{sign.typed}{right.text()}"
    :negated(inner) => "-{inner.text()}"
    :bracketed(inner) => "({inner.text()})"
    :extreme(name, parts) | :call(name, parts) =>
      "{name}({parts.map(part => part.text()).join(", ")})"
  }
}

pub fn Sketch.line_for(self, call: Ask) -> Line? {
  named =
    @lines.filter(line => line.name == call.name and line.argument_count == call.arguments.size)
  named.first_where(line => line.case == :first_is(call.arguments[0]))
    else named.first_where(line => line.case is :first_below(bound) and call.arguments[0] < bound)
    else named.first_where(line => line.case is :general)
}

pub table Flaw   | words: Str {
  by_zero        | "divides by zero."
  has_remainder  | "divides with a remainder. Multiply first, or write // to round down."
  negative_power | "takes a negative power, which isn't a whole number."
  too_long       | "makes a number with more digits than --max-digits allows."
}

// A sketch whose numbers may outgrow an Int has to allow no more than 18 digits.
pub fn Sketch.apply(self, left: Int, sign: Sign, right: Int) -> Int {
  if sign is :over | :rounded | :remainder and right == 0 { fail Flaw.by_zero }
  if sign is :over and left % right != 0 { fail Flaw.has_remainder }
  if sign is :power and right < 0 { fail Flaw.negative_power }
  exact: Int? = match sign {
    :plus => left + right
    :minus => left - right
    :times | :touching => left.checked_mul(right)
    :over | :rounded => left.floor_div(right)
    :remainder => left.floor_mod(right)
    :power => left.checked_pow(right)
  }

  number = exact else fail Flaw.too_long
  if "{number.abs()}".size > @limits.digits { fail Flaw.too_long }
  number
}

pub fn extreme(name: Str, numbers: [Int]) -> Int {
  (if name == "min" { numbers.min() } else { numbers.max() }) else panic("no numbers")
}

// Returns none for a part that makes a call, or has a flaw.
pub fn Sketch.plain_value(self, part: Part, call: Ask) -> Int? {
  match part {
    :number(number) => number
    :letter(position) => call.arguments[position]
    :operation(left, sign, right) => @apply(
      try @plain_value(left, call),
      sign,
      try @plain_value(right, call),
    ) catch _ {
      none
    }
    :negated(inner) => -(try @plain_value(inner, call))
    :bracketed(inner) => @plain_value(inner, call)
    :extreme(name, parts) => {
      numbers = parts.filter_map(inner => @plain_value(inner, call))
      if numbers.size == parts.size { extreme(name, numbers) } else { none }
    }
    :call(_, _) => none
  }
}

// Lists the rules that apply to these calls, as they're written.
pub fn Sketch.rules_for(self, calls: [Ask]) -> List<Text> {
  calls.filter_map(call => @line_for(call)?.text())
}
