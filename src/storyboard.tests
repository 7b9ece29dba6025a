// What a pupil should see after each step of a run, worked out by plain recursion on a Sketch. It
// uses nothing from the program.
import ./runs { Mode }
import ./sketch { Ask, Flaw, Part, Sketch, extreme }

// `boxes` has the titles of the open boxes, and `row` is what's in the innermost, without spaces.
pub data Frame {
  caption: Text,
  boxes: List<Text>,
  row: Text,
  counter: Text,
  table: List<Text>,
  lit_rules: List<Text>,
}

// A number that flies from the card that reads `from` to the one that reads `to`.
pub data Flight { number: Text, from: Text, to: Text, is_reused: Bool }

pub data Shot { frame: Frame, calls: Int, reused: Int, flight: Flight? = none }

// A call that was made, and how many calls it's inside.
pub data Branch { call: Ask, depth: Int, is_reused: Bool }

// Why a run has no answer. A circle ends with its first call again.
pub type Stop = circle(List<Ask>) | no_rule(Ask) | flawed(Ask, Flaw) | gave_up

// `cost` is the calls that the answer takes from scratch.
data Cell { times: Int, answer: Int, cost: Int }
data OpenBox { call: Ask, answers: List<Int> = [] }

pub type Storyboard {
  sketch: Sketch,
  mode: Mode,
  max_shown: Int,
  written: Int = 0,  // the calls that have been written in boxes
  open: List<OpenBox> = [],
  cells: Map<Ask, Cell> = Map(),
  seen: Set<Text> = Set(),
  pub readonly reused: Int = 0,
  pub readonly calls: Int = 0,
  pub readonly cost: Int = 0,  // the calls so far, if none had been reused
  pub readonly shots: List<Shot> = [],
  pub readonly branches: List<Branch> = [],
  pub readonly answer: Int? = none,
  pub readonly stop: Stop? = none,
  pub readonly ends_in_a_skip: Bool = false,
}

pub fn Storyboard.new(sketch: Sketch, mode: Mode, max_shown: Int) -> Storyboard {
  var board = Storyboard { sketch, mode, max_shown }
  _ = {
    board.answer = board.ask(sketch.question, [], is_shown: true)
  } catch stop {
    board.stop = stop
  }

  // The table lists only the calls that appear on the stage.
  seen = board.seen
  for edit shot in board.shots {
    shot.frame.table.retain(cell => seen.has("{cell.cut(')').0})"))
  }

  board
}

pub fn Storyboard.chain(self) -> List<Ask> {
  if @stop is some(:circle(chain)) { chain } else { [] }
}

// Lists the calls that should turn red.
pub fn Storyboard.culprits(self) -> List<Ask> {
  if @stop is some(:no_rule(call)) | some(:flawed(call, _)) { [call] } else { @chain() }
}

pub fn Storyboard.last_caption(self) -> Text {
  calls = @calls.with_noun("call", "calls")
  if @answer is some(answer) { return "Finished with {signed(answer)}, after {calls}" }
  culprit = label(@culprits().first() else return "Gave up after {calls}")
  "Stopped: {culprit} {if @chain().is_empty() { "can't be worked out" } else { "depends on itself" }}"
}

// Returns the headline and the sentence at the foot of the picture.
pub fn summary(first: Storyboard, second: Storyboard) -> (Text, Text) {
  (question, calls) = (second.sketch.question, second.calls.with_noun("call", "calls"))
  if second.answer is some(answer) {
    return ("{question.text()} = {answer}", savings(first, second))
  }

  stop = second.stop else panic("a run answers or stops")
  outcome = if stop is :gave_up | :flawed(_, :too_long) { "didn't finish" } else { "has no answer" }
  reason = match stop {
    :circle(chain) => "The definition is circular: {label(chain[0])} depends on itself."
    :no_rule(call) => "No rule covers {label(call)}. Is a stopping case missing?"
    :flawed(call, flaw) => "{label(call)} {flaw.words}"
    :gave_up =>
      "Both runs gave up after {calls}. Is a stopping case missing? If not, raise --max-calls."
  }

  ("{label(question)} {outcome}", reason)
}

fn savings(first: Storyboard, second: Storyboard) -> Text {
  (calls, cost) = (second.calls.with_noun("call", "calls"), second.cost.with_commas())
  if first.answer is none {
    return "Remembering took {calls}. From scratch it would take {cost}."
  }

  if second.reused == 0 {
    return "Both runs agree, after {calls}. No call was repeated, so there was nothing to save."
  }

  "Both runs agree. Remembering made {calls} against {cost}, "
    + "and opened {second.calls - second.reused} boxes against {cost}."
}

// A long number loses its middle.
fn signed(number: Int) -> Text {
  digits = "{number}"
  short = if digits.size > 15 { "{digits[..5]}…{digits[digits.size - 5..]}" } else { digits }
  short.replace("-", "−")
}

pub fn label(call: Ask) -> Text {
  "{call.name}({call.arguments.map(number => signed(number)).join(", ")})"
}

fn Storyboard.ask(edit self, call: Ask, callers: [Ask], is_shown: Bool) -> Int {
  if callers.find(call) is some(first) { fail Stop.circle(callers[first..] + [call]) }
  if @calls == @sketch.limits.calls { fail Stop.gave_up }
  @calls += 1
  @branches.push(Branch {
    call,
    depth: callers.size,
    is_reused: @mode is :remembering and @cells.has(call),
  })

  if is_shown { @seen.add(label(call)) }
  if @mode is :remembering and @cells.get(call)?.answer is some(known) {
    @reused += 1
    @cost += @cells[call].cost
    if is_shown {
      @land(known, "{label(call)} is already in the table, so no box opens", none)
      @fly(Flight {
        number: signed(known),
        from: entry(call, known),
        to: label(call),
        is_reused: true,
      })
    }

    return known
  }

  if not is_shown { return @work_out(call, callers, is_shown) }
  if @written >= @max_shown { return @skip(call, callers) }

  @open.push(OpenBox { call })
  Row { calls, text, .. } = @row(none)
  @written += calls
  @shoot("{label(call)} opens a box", text, call)
  value = @work_out(call, callers, is_shown)
  _ = @open.pop()
  @land(value, "{label(call)} answers {signed(value)}", call)
  if @mode is :remembering {
    number = signed(value)
    @fly(Flight { number, from: number, to: entry(call, value), is_reused: false })
  }

  value
}

fn Storyboard.fly(edit self, flight: Flight) { @shots[@shots.size - 1].flight = flight }
fn entry(call: Ask, answer: Int) -> Text { "{label(call)} = {signed(answer)}" }

fn Storyboard.skip(edit self, call: Ask, callers: [Ask]) -> Int {
  earlier = @calls - 1
  value = @work_out(call, callers, is_shown: false) catch stop {
    @shoot(skipping(@calls - earlier, call), @row(call).text, none)
    @ends_in_a_skip = true
    fail stop
  }

  @land(value, skipping(@calls - earlier, call), none)
  value
}

fn skipping(calls: Int, call: Ask) -> Text {
  "Skipping ahead: {calls.with_noun("call", "calls")} for {label(call)}"
}

fn Storyboard.work_out(edit self, call: Ask, callers: [Ask], is_shown: Bool) -> Int {
  earlier = @cost
  @cost += 1
  body = @sketch.line_for(call)?.body else fail Stop.no_rule(call)
  answer = @value(body, callers + [call], is_shown)
  @cells.get_or_insert(call, Cell { times: 0, answer, cost: @cost - earlier }).times += 1
  answer
}

// Works out a part of the rule for the last call in `path`.
fn Storyboard.value(edit self, part: Part, path: [Ask], is_shown: Bool) -> Int {
  call = path[path.size - 1]
  match part {
    :number(number) => number
    :letter(position) => call.arguments[position]
    :operation(left, sign, right) => {
      (a, b) = (@value(left, path, is_shown), @value(right, path, is_shown))
      @sketch.apply(a, sign, b) catch flaw { fail Stop.flawed(call, flaw) }
    }
    :negated(inner) => -@value(inner, path, is_shown)
    :bracketed(inner) => @value(inner, path, is_shown)
    :extreme(name, parts) => extreme(name, parts.map(inner => @value(inner, path, is_shown)))
    :call(name, parts) => {
      arguments = parts.map(argument => @value(argument, path, is_shown))
      @ask(Ask { name, arguments }, path, is_shown)
    }
  }
}

// An answer takes the place of its call.
fn Storyboard.land(edit self, answer: Int, caption: Text, lit: Ask?) {
  if @open.is_empty() { return @shoot(caption, signed(answer), lit) }
  @open[@open.size - 1].answers.push(answer)
  @shoot(caption, @row(none).text, lit)
}

// `asking` is a call that has been made, and has neither a box nor an answer. `calls` counts those
// that have been written so far.
data Row { sketch: read Sketch, box: OpenBox, asking: Ask?, calls: Size = 0, text: Text = "" }

fn Storyboard.row(self, asking: Ask?) -> Row {
  var row = Row { sketch: @sketch, box: @open[@open.size - 1], asking }
  line = @sketch.line_for(row.box.call)
  row.text = if line is some(rule) { row.write(rule.body).replace(" ", "") } else { "?" }
  row
}

fn Row.write(edit self, part: Part) -> Text {
  match part {
    :number(number) => signed(number)
    :letter(position) => {
      number = @box.call.arguments[position]
      if number < 0 { "({signed(number)})" } else { signed(number) }
    }
    :operation(left, sign, right) => "{@write(left)}{sign.shown}{@write(right)}"
    :negated(inner) => "−{@write(inner)}"
    :bracketed(inner) => "({@write(inner)})"
    :extreme(name, parts) => "{name}({@write_arguments(parts)})"
    :call(name, parts) => {
      var text = "{name}({@write_arguments(parts)})"
      if @calls == @box.answers.size and @asking is some(call) { text = label(call) }
      if @box.answers.get(@calls) is some(answer) { text = signed(answer) }
      @calls += 1
      text
    }
  }
}

fn Row.write_arguments(edit self, parts: [Part]) -> Text {
  parts
    .map(part => if @sketch.plain_value(part, @box.call) is some(value) {
      signed(value)
    } else {
      @write(part)
    })
    .join(",")
}

fn Storyboard.shoot(edit self, caption: Text, row: Text, lit: Ask?) {
  table = @cells.map((call, cell) => match @mode {
    :from_scratch => "{label(call)} ×{cell.times.with_commas()}"
    :remembering => entry(call, cell.answer)
  })

  frame = Frame {
    caption,
    boxes: @open.map(box => label(box.call)),
    row,
    counter: @calls.with_noun("call", "calls")
      + if @reused > 0 { ", {@reused} reused" } else { "" },
    table,
    lit_rules: if lit is some(call) { @sketch.rules_for([call]) } else { [] },
  }

  @shots.push(Shot { frame, calls: @calls, reused: @reused })
}
