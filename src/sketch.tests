// A formula as the storyboard knows it, with any number of functions and arguments. It uses nothing
// from the program, which gets only its text.

pub data Sketch { question: Ask, lines: List<Line> }

// A call, with its numbers.
pub data Ask { name: Text, arguments: List<Int> }

pub data Line { name: Text, argument_count: Size, case: Case, body: Part }
pub type Case = first_is(Int) | general

// A part is written just as it is built, with no brackets added.
pub type Part = number(Int) | letter(Size) | operation(Part, Sign, Part) | call(Text, List<Part>)

pub table Sign | typed: Str | shown: Str {
  plus         | " + "      | "+"
  minus        | " - "      | "−"
  touching     | ""         | "×"
  remainder    | " mod "    | "mod"
}

const letters: List<Text> = ["n", "k", "m"]

pub fn Sketch.text(self) -> Text {
  "{@question.text()}\n{@lines.map(line => "{line.text()}\n").join("")}"
}

pub fn Ask.text(self) -> Text { "{@name}({@arguments.map(number => "{number}").join(", ")})" }

pub fn Line.text(self) -> Text {
  var left: List<Text> = copy letters[..@argument_count]
  if @case is :first_is(number) { left[0] = "{number}" }
  "{@name}({left.join(", ")}) = {@body.text()}"
}

fn Part.text(self) -> Text {
  match self {
    :number(number) => "{number}"
    :letter(position) => letters[position]
    :operation(left, sign, right) => "{left.text()}{sign.typed}{right.text()}"
    :call(name, parts) => "{name}({parts.map(part => part.text()).join(", ")})"
  }
}

pub fn Sketch.line_for(self, call: Ask) -> Line {
  named =
    @lines.filter(line => line.name == call.name and line.argument_count == call.arguments.size)
  named.first_where(line => line.case == :first_is(call.arguments[0]))
    else named.first_where(line => line.case is :general)
    else panic("no rule")
}

pub fn Sign.apply(self, left: Int, right: Int) -> Int {
  match self {
    :plus => left + right
    :minus => left - right
    :touching => left * right
    :remainder => left.floor_mod(right)
  }
}

// Returns none for a part that makes a call.
pub fn Part.plain_value(self, call: Ask) -> Int? {
  match self {
    :number(number) => number
    :letter(position) => call.arguments[position]
    :operation(left, sign, right) =>
      sign.apply(try left.plain_value(call), try right.plain_value(call))
    :call(_, _) => none
  }
}
