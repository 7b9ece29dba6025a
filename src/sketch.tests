// A formula as the storyboard knows it, with any number of functions and arguments. It uses nothing
// from the program, which gets only its text.

pub data Sketch { question: Ask, lines: List<Line>, limits: Limits = Limits {} }

pub data Limits { calls: Int = 2000, digits: Int = 100 }

// A call, with its numbers.
pub data Ask { name: Text, arguments: List<Int> }

pub data Line { name: Text, argument_count: Size, case: Case, body: Part }
pub type Case = first_is(Int) | first_below(Int) | general

// A part is written just as it's built, so one operation inside another may need `bracketed`.
pub type Part =
  | number(Int)
  | letter(Size)
  | operation(Part, Sign, Part)
  | negated(Part)
  | bracketed(Part)
  | extreme(Text, List<Part>)
  | call(Text, List<Part>)
  | range(Sweep)
  | counter  // a range's letter

// This is `name(term for j = first to last if nonzero != 0)`.
pub data Sweep { name: Text, term: Part, first: Part, last: Part, nonzero: Part? = none }

pub table Sign | typed: Str | shown: Str {
  plus         | " + "      | "+"
  minus        | " - "      | "−"
  touching     | ""         | "×"
  times        | " * "      | "×"
  over         | " / "      | "/"
  rounded      | " // "     | "//"
  power        | " ^ "      | "^"
  remainder    | " mod "    | "mod"
}

const letters: List<Text> = ["n", "k", "m"]

pub fn Sketch.text(self) -> Text {
  "{@question.text()}\n{@lines.map(line => "{line.text()}\n").join("")}"
}

pub fn Ask.text(self) -> Text { "{@name}({@arguments.map(number => "{number}").join(", ")})" }

pub fn Line.text(self) -> Text {
  var left: List<Text> = copy letters[..@argument_count]
  if @case is :first_is(number) { left[0] = "{number}" }
  condition = if @case is :first_below(number) { " if n < {number}" } else { "" }
  "{@name}({left.join(", ")}) = {@body.text()}{condition}"
}

fn Part.text(self) -> Text {
  match self {
    :number(number) => "{number}"
    :letter(position) => letters[position]
    :operation(left, sign, right) => "{left.text()}{sign.typed}{right.text()}"
    :negated(inner) => "-{inner.text()}"
    :bracketed(inner) => "({inner.text()})"
    :extreme(name, parts) | :call(name, parts) =>
      "{name}({parts.map(part => part.text()).join(", ")})"
    :range(sweep) => {
      condition = if sweep.nonzero is some(part) { " if {part.text()} != 0" } else { "" }
      "{sweep.name}({sweep.term.text()} for j = {sweep.first.text()} to {sweep.last.text()}{condition})"
    }
    :counter => "j"
  }
}

// Writes a range's term out by hand, for one value of its letter.
pub fn Part.at(self, j: Int) -> Part {
  match self {
    :counter => if j < 0 { :bracketed(:number(j)) } else { :number(j) }
    :number(_) | :letter(_) | :range(_) => self
    :operation(left, sign, right) => :operation(left.at(j), sign, right.at(j))
    :negated(inner) => :negated(inner.at(j))
    :bracketed(inner) => :bracketed(inner.at(j))
    :extreme(name, parts) => :extreme(name, parts.map(part => part.at(j)))
    :call(name, parts) => :call(name, parts.map(part => part.at(j)))
  }
}

pub fn Sketch.line_for(self, call: Ask) -> Line? {
  named =
    @lines.filter(line => line.name == call.name and line.argument_count == call.arguments.size)
  named.first_where(line => line.case == :first_is(call.arguments[0]))
    else named.first_where(line => line.case is :first_below(bound) and call.arguments[0] < bound)
    else named.first_where(line => line.case is :general)
}

pub table Flaw   | words: Str {
  by_zero        | "divides by zero."
  has_remainder  | "divides with a remainder. Multiply first, or write // to round down."
  negative_power | "takes a negative power, which isn't a whole number."
  too_long       | "makes a number with more digits than --max-digits allows."
  too_wide       | "has a range of more than 1,000 values."
  no_min         | "takes the min of nothing. Is a stopping case missing?"
  no_max         | "takes the max of nothing. Is a stopping case missing?"
}

// A sketch whose numbers may outgrow an Int has to allow no more than 18 digits.
pub fn Sketch.apply(self, left: Int, sign: Sign, right: Int) -> Int {
  if sign is :over | :rounded | :remainder and right == 0 { fail Flaw.by_zero }
  if sign is :over and left % right != 0 { fail Flaw.has_remainder }
  if sign is :power and right < 0 { fail Flaw.negative_power }
  exact: Int? = match sign {
    :plus => left + right
    :minus => left - right
    :times | :touching => left.checked_mul(right)
    :over | :rounded => left.floor_div(right)
    :remainder => left.floor_mod(right)
    :power => left.checked_pow(right)
  }

  number = exact else fail Flaw.too_long
  if "{number.abs()}".size > @limits.digits { fail Flaw.too_long }
  number
}

pub fn extreme(name: Str, numbers: [Int]) -> Int {
  (if name == "min" { numbers.min() } else { numbers.max() }) else panic("no numbers")
}

// Takes one more term into a range's running result.
pub fn Sketch.gather(self, name: Str, so_far: Int?, term: Int) -> Int {
  total = so_far else return term
  match name {
    "sum" => @apply(total, :plus, term)
    "product" => @apply(total, :times, term)
    else => extreme(name, [total, term])
  }
}

pub fn of_nothing(name: Str) -> Int {
  match name {
    "sum" => 0
    "product" => 1
    "min" => fail Flaw.no_min
    else => fail Flaw.no_max
  }
}

// Lists a range's terms, and says whether that's all of them, or the rest can't be known.
pub fn Sketch.terms_of(self, sweep: Sweep, call: Ask) -> (List<Part>, Bool) {
  first = @plain_value(sweep.first, call) else return ([], false)
  last = @plain_value(sweep.last, call) else return ([], false)
  if last - first >= 1000 { return ([], false) }
  var terms = List<Part>()
  for j in first..last + 1 {
    test = @plain_value(sweep.nonzero?.at(j) else :number(1), call) else return (terms, false)
    if test != 0 { terms.push(sweep.term.at(j)) }
  }

  (terms, true)
}

// Returns none for a part that makes a call, or has a flaw.
pub fn Sketch.plain_value(self, part: Part, call: Ask) -> Int? {
  var answers = List<Int>()
  @value_using(part, call, edit answers)
}

// Each call takes the first of the `answers` that are left.
pub fn Sketch.value_using(self, part: Part, call: Ask, edit answers: List<Int>) -> Int? {
  match part {
    :number(number) => number
    :letter(position) => call.arguments[position]
    :operation(left, sign, right) => @apply(
      try @value_using(left, call, edit answers),
      sign,
      try @value_using(right, call, edit answers),
    ) catch _ {
      none
    }
    :negated(inner) => -(try @value_using(inner, call, edit answers))
    :bracketed(inner) => @value_using(inner, call, edit answers)
    :extreme(name, parts) => {
      numbers = parts.filter_map(inner => @value_using(inner, call, edit answers))
      if numbers.size == parts.size { extreme(name, numbers) } else { none }
    }
    :call(_, parts) => {
      for inner in parts { _ = try @value_using(inner, call, edit answers) }
      if answers.is_empty() { none } else { answers.remove(0) }
    }
    :range(sweep) => {
      (terms, true) = @terms_of(sweep, call) else return none
      var total: Int? = none
      for term in terms {
        total = @gather(sweep.name, total, try @value_using(term, call, edit answers)) catch _ {
          return none
        }
      }

      total else (of_nothing(sweep.name) catch _ { return none })
    }
    :counter => panic("a term is written out before it's worked out")
  }
}

// Lists the rules that apply to these calls, as they're written.
pub fn Sketch.rules_for(self, calls: [Ask]) -> List<Text> {
  calls.filter_map(call => @line_for(call)?.text())
}
