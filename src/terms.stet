// Reads the right side of a rule: its arithmetic, its calls and its condition.
import big { Integer }
import scan
import system
import ./arithmetic { Operator }
import ./formula { Comparison, Condition, Link, Range, RangeKind, Relation, Term }

const digits = ascii_set("0123456789")
const name_starts = ascii_set_where(c => c is 'a'..='z' | 'A'..='Z')
const name_parts = ascii_set_where(c => c is 'a'..='z' | 'A'..='Z' | '0'..='9' | '_')
const keywords: List<Text> = ["if", "otherwise", "and", "or", "mod"]
const needs_brackets = "add brackets to show what's meant"

// A spelling comes before any shorter one that it starts with.
const relations: List<(Text, Relation)> = [
  ("<=", :at_most),
  ("≤", :at_most),
  (">=", :at_least),
  ("≥", :at_least),
  ("!=", :unequal),
  ("≠", :unequal),
  ("==", :equal),
  ("=", :equal),
  ("<", :less),
  (">", :greater),
]

// A call in a rule. It's checked once all of the rules have been read.
pub data Mention { name: Text, argument_count: Size, offset: Size }

pub data LineReader {
  input: scan.Scanner,
  letters: Map<Text, Size> = Map(),  // the position of the argument that each letter stands for
  argument_count: Size = 0,          // on the left side
  is_in_range: Bool = false,
  mentions: List<Mention> = [],
}

pub fn LineReader.new(line: Str) -> LineReader {
  LineReader { input: scan.new(line, scan.Comments { line: "#" }) }
}

// Skips any spaces, and returns the offset of what comes next.
pub fn LineReader.next_offset(edit self) -> Size {
  _ = @input.skip_to_token()
  @input.offset()
}

fn LineReader.eat_keyword(edit self, keyword: Str) -> Bool {
  @input.eat_keyword(keyword, name_parts)
}

pub fn LineReader.eat_minus(edit self) -> Bool { @input.eat_token("-") or @input.eat_token("−") }

pub fn LineReader.eat_number(edit self) -> Integer? {
  Integer.parse_decimal(@input.eat_word(digits), system.no_limit)
}

pub fn LineReader.name(edit self, expected: Str) -> Text {
  start = @next_offset()
  starts_well = @input.peek_byte() is some(first) and name_starts.has(first)
  name: Text = @input.eat_word(name_parts)
  if not starts_well or keywords.has(name) { fail @input.error_at(start, "expected {expected}") }
  name
}

// What comes just before some arithmetic. If it's not a +, a - or a condition's relation, the
// arithmetic starts `afresh`.
pub type Lead = afresh | plus_or_minus | relation(Relation)

pub fn LineReader.sum(edit self, lead: Lead = :afresh) -> Term {
  first = @product(lead)
  var links = List<Link>()
  loop {
    operator: Operator = if @input.eat_token("+") {
      :add
    } else if @eat_minus() {
      :subtract
    } else {
      break
    }

    links.push(Link { operator, operand: @product(:plus_or_minus) })
  }

  if links.is_empty() { first } else { :chain(first, links) }
}

fn LineReader.product(edit self, lead: Lead) -> Term {
  first = @factor()
  var links = List<Link>()
  loop {
    @refuse_unclear_mod(lead)
    operator = @eat_product_operator() else break
    links.push(Link { operator, operand: @factor(is_divisor_or_exponent: operator != :multiply) })
  }

  if links.is_empty() { first } else { :chain(first, links) }
}

fn LineReader.eat_product_operator(edit self) -> Operator? {
  if @input.eat_token("*") or @input.eat_token("×") or @input.eat_token("·") { return :multiply }
  if @input.eat_token("//") { return :floor_divide }
  if @input.eat_token("/") or @input.eat_token("÷") { return :divide }
  if @input.eat_token("%") or @eat_keyword("mod") { return :remainder }
  if @is_touching_number() { :multiply } else { none }
}

// A number multiplies what touches it, as in 2n or 3(n + 1).
fn LineReader.is_touching_number(self) -> Bool {
  follows_digit = @input.text.bytes.get(@input.offset() - 1) is some(last) and digits.has(last)
  follows_digit and @input.peek_byte() is some(next) and (next == '(' or name_starts.has(next))
}

fn LineReader.is_at_keyword(self) -> Bool {
  keywords.has(@input.rest[..@input.rest.skip(0, name_parts)])
}

fn LineReader.factor(edit self, is_divisor_or_exponent: Bool = false) -> Term {
  max_depth 100  // This keeps every walk over a Term well within the stack.

  if @eat_minus() { return :negated(@factor(is_divisor_or_exponent)) }
  start = @next_offset()
  base = @atom()
  if is_divisor_or_exponent { @refuse_unclear_product(start) }

  if @input.eat_token("^") {
    :chain(base, [Link { operator: :power, operand: @factor(is_divisor_or_exponent: true) }])
  } else {
    base
  }
}

// In a textbook, the mod of a + b mod 10 is about all of the sum, and that of a = b mod 10 about
// both sides. Here it would be about just b, so the word is refused in those places.
fn LineReader.refuse_unclear_mod(edit self, lead: Lead) {
  if lead is :plus_or_minus | :relation(:equal | :unequal) and @eat_keyword("mod") {
    fail @input.error_at(@input.offset() - "mod".size, needs_brackets)
  }
}

// 12 / 2n could be 12 / (2n) or (12 / 2) * n, and likewise 2^2n. So the divisor or exponent at
// `start` can't multiply what touches it. 12 / 2mod 5 is no such product.
fn LineReader.refuse_unclear_product(self, start: Size) {
  if @is_touching_number() and not @is_at_keyword() { fail @input.error_at(start, needs_brackets) }
}

fn LineReader.atom(edit self) -> Term {
  if @eat_number() is some(number) { return :number(number) }
  if @input.eat_token("(") {
    inner = @sum()
    @input.expect_token(")")
    return :bracketed(inner)
  }

  start = @next_offset()
  name = @name("a number, a letter or a call")
  if @input.eat_token("(") { return @call(name, start) }
  :argument(@letters.get(name) else fail @input.error_at(start, "{name} isn't on the left side"))
}

// Reads what follows the opening bracket of a call.
fn LineReader.call(edit self, name: Str, start: Size) -> Term {
  if RangeKind.from_name(name) is some(kind) and @range_letter_ahead() is some(letter) {
    if @is_in_range {
      fail @input.error_at(start, "put the inner range in a function of its own")
    }

    return :range(@range(kind, letter))
  }

  if @letters.has(name) {
    fail @input.error_at(start, "to multiply, write {name} * (…)")
  }

  var arguments: List<Term> = [@sum()]
  while @input.eat_token(",") { arguments.push(@sum()) }
  @input.expect_token(")")

  if built_in(name) is some(operator) { return :extreme(operator, arguments[0], arguments[1..]) }
  @mentions.push(Mention { name, argument_count: arguments.size, offset: start })
  :call(name, arguments)
}

data Letter { name: Text, offset: Size }

// A range's term uses its letter before `for` names it. `for` may be a letter too, so it's the last
// one before the `=` that counts. Returns none if these brackets hold no range.
fn LineReader.range_letter_ahead(self) -> Letter? {
  var ahead = @input, depth = 0, follows_for = false, letter: Letter? = none
  while ahead.skip_to_token() is some(next) {
    if next == ';' or (depth == 0 and next is ')' | '=') { break }
    if next == '(' { depth += 1 }
    if next == ')' { depth -= 1 }
    offset = ahead.offset()
    name: Text = ahead.eat_word(name_parts)
    if name.is_empty() { _ = ahead.next() }
    if follows_for and name_starts.has(next) and not keywords.has(name) {
      letter = Letter { name, offset }
    }

    follows_for = depth == 0 and name == "for"
  }

  letter
}

// Reads what follows the opening bracket of a range.
fn LineReader.range(edit self, kind: RangeKind, letter: Letter) -> Range {
  if @letters.has(letter.name) {
    fail @input.error_at(letter.offset, "{letter.name} is already in use")
  }

  @is_in_range = true
  term = @with_letter(letter, (edit reader) => reader.sum())
  @expect_keyword("for")
  @expect_keyword(letter.name)
  @input.expect_token("=")
  first = @range_end()
  @expect_keyword("to")
  last = @range_end()
  condition = @with_letter(letter, (edit reader) => reader.closing_condition())
  @input.expect_token(")")
  @is_in_range = false
  Range { kind, term, first, last, condition }
}

// A range's letter is known in its term and its `if`. It isn't in the ends, which are written
// between those two, since they're worked out before it has a value.
fn LineReader.with_letter<T, E>(
  edit self,
  letter: Letter,
  read_part: fn(edit LineReader) -> T fails E,
) -> T {
  @letters[letter.name] = @argument_count
  part = read_part(edit self)
  _ = @letters.swap_remove(letter.name)
  part
}

fn LineReader.expect_keyword(edit self, keyword: Str) {
  if not @eat_keyword(keyword) { fail @input.error("expected {keyword}") }
}

fn LineReader.range_end(edit self) -> Term {
  start = @next_offset()
  end = @sum()
  if end.has_calls() {
    fail @input.error_at(start, "a range's ends can't make a call")
  }

  end
}

pub table built_in(name: Str) -> Operator? {
  "min" => :min
  "max" => :max
  else  => none
}

// Reads the `if` that may end a range or a rule, or a rule's `otherwise`. A comma may come first.
pub fn LineReader.closing_condition(edit self) -> Condition? {
  has_comma = @input.eat_token(",")
  if @eat_keyword("if") { return @condition() }
  has_otherwise = not @is_in_range and @eat_keyword("otherwise")
  if has_comma and not has_otherwise { fail @input.error("expected if") }
  none
}

fn LineReader.condition(edit self) -> Condition {
  var alternatives = List<List<Comparison>>()
  loop {
    var comparisons = @comparisons()
    while @eat_keyword("and") { comparisons.append(@comparisons()) }
    alternatives.push(comparisons)
    if not @eat_keyword("or") { return Condition { alternatives } }
  }
}

// Reads one comparison, or several in a row, as in 0 < k < n.
fn LineReader.comparisons(edit self) -> List<Comparison> {
  var comparisons = List<Comparison>(), left = @side(:afresh)
  while @eat_relation() is some(relation) {
    right = @side(:relation(relation))
    comparisons.push(Comparison { left, relation, right })
    left = right
  }

  if comparisons.is_empty() { fail @input.error("expected a comparison, such as < or =") }
  comparisons
}

fn LineReader.side(edit self, lead: Lead) -> Term {
  start = @next_offset()
  side = @sum(lead)
  if side.has_calls() { fail @input.error_at(start, "a condition can't make a call") }
  side
}

fn LineReader.eat_relation(edit self) -> Relation? {
  for (spelling, relation) in relations {
    if @input.eat_token(spelling) { return relation }
  }

  none
}
