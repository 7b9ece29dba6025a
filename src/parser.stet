// Reads a whole formula: its title, its rules and its question.
import big { Integer }
import scan
import ./formula { Call, Formula, Pattern, Rule }
import ./terms { LineReader, Mention }

pub data Place { origin: Origin, text: Text, column: Int }
pub type Origin = line(Int) | ask_option

// A mistake in what the tutor typed. One such as a missing question has no place.
pub data Mistake { message: Text, place: Place? = none }

pub fn Mistake.explanation(self) -> Text {
  place = @place else return @message
  origin = match place.origin {
    :line(number) => "line {number}"
    :ask_option => "--ask"
  }

  pointer = "^".pad_start(place.column)
  "{origin}: {@message}\n  {place.text.replace("\t", " ")}\n  {pointer}"
}

// A line of input, and the calls on it.
data Line { origin: Origin, text: Text, mentions: List<Mention> }

data Draft { rules: List<Rule> = [], question: Call? = none, lines: List<Line> = [] }

// If `ask` is given, it's the question in place of any that's in the text.
pub fn parse(text: Str, ask: Str? = none) -> Formula {
  var draft = Draft {}
  lines = text.trim_prefix("\u{FEFF}").lines()
  for index, line in lines { draft.add_line(:line(index + 1), line) }
  own_question = draft.question
  if ask is some(line) {
    draft.question = none
    draft.add_line(:ask_option, line)
  }

  if draft.rules.is_empty() {
    fail Mistake {
      message: "there's no formula. Write rules such as f(0) = 1 and f(n) = n * f(n - 1)",
    }
  }

  for line in draft.lines { check_mentions(line, draft.rules) }
  question = draft.question else fail Mistake {
    message: "there's no question. Add a line with just a call, such as f(5), or use --ask",
  }

  // A title often puts the formula's own question in words, and would be wrong above another.
  is_replaced = own_question is some(own) and own != question
  Formula { title: if is_replaced { none } else { title_of(lines) }, rules: draft.rules, question }
}

// Reads a question by itself, with no rules to check it against.
pub fn question_in(line: Str) -> Call? {
  var draft = Draft {}
  draft.add_line(:ask_option, line) catch _ { return none }
  draft.question
}

fn title_of(lines: [Str]) -> Text? {
  first = try lines.first()
  title = (try first.trim().strip_prefix("#")).trim()
  if title.is_empty() { none } else { title }
}

fn Draft.add_line(edit self, origin: Origin, text: Str) {
  var reader = LineReader.new(text)
  @add_statements(edit reader) catch e {
    fail match e {
      scan.ParseError(error) => mistake_at(origin, text, error.offset, error.message)
      TooDeep(_) => mistake_at(origin, text, reader.input.offset(), "this is nested too deeply")
    }
  }

  @lines.push(Line { origin, text, mentions: reader.mentions })
}

fn mistake_at(origin: Origin, text: Str, offset: Size, message: Str) -> Mistake {
  Mistake { message, place: Place { origin, text, column: scan.position(text, offset).column } }
}

fn Draft.add_statements(edit self, edit reader: LineReader) {
  while reader.input.skip_to_token() is not none {
    if reader.input.eat_token(";") { continue }
    @add_statement(edit reader)
    if reader.input.skip_to_token() is not none and not reader.input.eat_token(";") {
      fail reader.input.error("expected an operator, or the end of the line")
    }
  }
}

fn Draft.add_statement(edit self, edit reader: LineReader) {
  start = reader.next_offset()
  name = reader.name("a rule, such as f(n) = n * f(n - 1)")
  if terms.built_in(name) is not none { fail reader.input.error_at(start, "{name} is built in") }
  patterns = read_patterns(edit reader)

  if not reader.input.eat_token("=") or reader.input.eat_token("?") {
    arguments = patterns.filter_map(pattern => number_in(pattern))
    if arguments.size < patterns.size { fail reader.input.error("expected = and a formula") }
    if @question is not none {
      fail reader.input.error_at(start, "there's already a question")
    }

    reader.mentions.push(Mention { name, argument_count: arguments.size, offset: start })
    @question = Call { name, arguments }
    return
  }

  reader.argument_count = patterns.size
  body = reader.sum()
  condition = reader.closing_condition()
  text = reader.input.text_since(start).cut('#').0.trim()
  rule = Rule { text, name, patterns, condition, body }
  if @rules.any(earlier => hides(earlier, rule)) {
    fail reader.input.error_at(start, "an earlier rule already covers this case")
  }

  @rules.push(rule)
}

// Patterns don't keep their letters, so f(n, 0) and f(m, 0) are the same left side.
fn hides(earlier: Rule, later: Rule) -> Bool {
  if earlier.name != later.name or earlier.patterns != later.patterns { return false }
  earlier.condition == later.condition or (earlier.condition is none and not earlier.is_general())
}

fn number_in(pattern: Pattern) -> Integer? {
  if pattern is :exactly(number) { number } else { none }
}

fn read_patterns(edit reader: LineReader) -> List<Pattern> {
  reader.letters.clear()
  reader.input.expect_token("(")
  var patterns = List<Pattern>()
  loop {
    patterns.push(read_pattern(edit reader, patterns.size))
    if reader.input.eat_token(")") { return patterns }
    if not reader.input.eat_token(",") {
      fail reader.input.error("expected , or ). The left side takes just numbers and letters")
    }
  }
}

fn read_pattern(edit reader: LineReader, position: Size) -> Pattern {
  if reader.eat_minus() {
    number = reader.eat_number() else fail reader.input.error("expected a number")
    return :exactly(number.neg())
  }

  if reader.eat_number() is some(number) { return :exactly(number) }
  letter = reader.name("a number or a letter")
  if reader.letters.get(letter) is some(earlier) { return :same_as(earlier) }
  reader.letters[letter] = position
  :anything
}

fn check_mentions(line: Line, rules: [Rule]) {
  for mention in line.mentions {
    named = rules.filter(rule => rule.name == mention.name)
    if named.any(rule => rule.patterns.size == mention.argument_count) { continue }
    message = if named.first() is some(rule) {
      "{mention.name} takes {rule.patterns.size.with_noun("number", "numbers")}"
    } else {
      "there's no rule for {mention.name}"
    }

    fail mistake_at(line.origin, line.text, mention.offset, message)
  }
}
