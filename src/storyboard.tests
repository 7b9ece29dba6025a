// What a pupil should see after each step of a run, worked out by plain recursion on a Sketch. It
// uses nothing from the program.
import ./runs { Mode }
import ./sketch { Ask, Part, Sketch }

// `boxes` has the titles of the open boxes, and `row` is what's in the innermost, without spaces.
pub data Frame {
  caption: Text,
  boxes: List<Text>,
  row: Text,
  counter: Text,
  table: List<Text>,
  lit_rules: List<Text>,
}

// A number that flies from the card that reads `from` to the one that reads `to`.
pub data Flight { number: Text, from: Text, to: Text, is_reused: Bool }

pub data Shot { frame: Frame, calls: Int, reused: Int, flight: Flight? = none }

// A call that was made, and how many calls it's inside.
pub data Branch { call: Ask, depth: Int, is_reused: Bool }

data Cell { times: Int, answer: Int }
data OpenBox { call: Ask, answers: List<Int> = [] }
type Circle { chain: List<Ask> }

pub type Storyboard {
  sketch: Sketch,
  mode: Mode,
  max_shown: Int,
  written: Int = 0,  // the calls that have been written in boxes
  open: List<OpenBox> = [],
  cells: Map<Ask, Cell> = Map(),
  seen: Set<Text> = Set(),
  reused: Int = 0,
  pub readonly calls: Int = 0,
  pub readonly shots: List<Shot> = [],
  pub readonly branches: List<Branch> = [],
  pub readonly answer: Int? = none,
  pub readonly chain: List<Ask> = [],  // If there's no answer, this is the circle.
  pub readonly ends_in_a_skip: Bool = false,
}

pub fn Storyboard.new(sketch: Sketch, mode: Mode, max_shown: Int) -> Storyboard {
  var board = Storyboard { sketch, mode, max_shown }
  _ = {
    board.answer = board.ask(sketch.question, [], is_shown: true)
  } catch circle {
    board.chain = circle.chain
  }

  // The table lists only the calls that appear on the stage.
  seen = board.seen
  for edit shot in board.shots {
    shot.frame.table.retain(cell => seen.has("{cell.cut(')').0})"))
  }

  board
}

pub fn signed(number: Int) -> Text { "{number}".replace("-", "−") }

pub fn label(call: Ask) -> Text {
  "{call.name}({call.arguments.map(number => signed(number)).join(", ")})"
}

fn Storyboard.ask(edit self, call: Ask, callers: [Ask], is_shown: Bool) -> Int {
  if callers.find(call) is some(first) { fail Circle { chain: callers[first..] + [call] } }
  @calls += 1
  @branches.push(Branch {
    call,
    depth: callers.size,
    is_reused: @mode is :remembering and @cells.has(call),
  })

  if is_shown { @seen.add(label(call)) }
  if @mode is :remembering and @cells.get(call)?.answer is some(known) {
    @reused += 1
    if is_shown {
      @land(known, "{label(call)} is already in the table, so no box opens", none)
      @fly(Flight {
        number: signed(known),
        from: entry(call, known),
        to: label(call),
        is_reused: true,
      })
    }

    return known
  }

  if not is_shown { return @work_out(call, callers, is_shown) }
  if @written >= @max_shown { return @skip(call, callers) }

  @open.push(OpenBox { call })
  row = @row(none)
  @written += row.calls
  @shoot("{label(call)} opens a box", row.text, call)
  value = @work_out(call, callers, is_shown)
  _ = @open.pop()
  @land(value, "{label(call)} answers {signed(value)}", call)
  if @mode is :remembering {
    number = signed(value)
    @fly(Flight { number, from: number, to: entry(call, value), is_reused: false })
  }

  value
}

fn Storyboard.fly(edit self, flight: Flight) { @shots[@shots.size - 1].flight = flight }
fn entry(call: Ask, answer: Int) -> Text { "{label(call)} = {signed(answer)}" }

fn Storyboard.skip(edit self, call: Ask, callers: [Ask]) -> Int {
  earlier = @calls - 1
  value = @work_out(call, callers, is_shown: false) catch circle {
    @shoot(skipping(@calls - earlier, call), @row(call).text, none)
    @ends_in_a_skip = true
    fail circle
  }

  @land(value, skipping(@calls - earlier, call), none)
  value
}

fn skipping(calls: Int, call: Ask) -> Text {
  "Skipping ahead: {calls.with_noun("call", "calls")} for {label(call)}"
}

fn Storyboard.work_out(edit self, call: Ask, callers: [Ask], is_shown: Bool) -> Int {
  answer = @value(@sketch.line_for(call).body, callers + [call], is_shown)
  @cells.get_or_insert(call, Cell { times: 0, answer }).times += 1
  answer
}

// Works out a part of the rule for the last call in `path`.
fn Storyboard.value(edit self, part: Part, path: [Ask], is_shown: Bool) -> Int {
  match part {
    :number(number) => number
    :letter(position) => path[path.size - 1].arguments[position]
    :operation(left, sign, right) =>
      sign.apply(@value(left, path, is_shown), @value(right, path, is_shown))
    :call(name, parts) => {
      arguments = parts.map(argument => @value(argument, path, is_shown))
      @ask(Ask { name, arguments }, path, is_shown)
    }
  }
}

// An answer takes the place of its call.
fn Storyboard.land(edit self, answer: Int, caption: Text, lit: Ask?) {
  if @open.is_empty() { return @shoot(caption, signed(answer), lit) }
  @open[@open.size - 1].answers.push(answer)
  @shoot(caption, @row(none).text, lit)
}

// `asking` is a call that has been made, and has neither a box nor an answer. `calls` counts those
// that have been written so far.
data Row { box: OpenBox, asking: Ask?, calls: Size = 0, text: Text = "" }

fn Storyboard.row(self, asking: Ask?) -> Row {
  var row = Row { box: @open[@open.size - 1], asking }
  row.text = row.write(@sketch.line_for(row.box.call).body).replace(" ", "")
  row
}

fn Row.write(edit self, part: Part) -> Text {
  match part {
    :number(number) => signed(number)
    :letter(position) => {
      number = @box.call.arguments[position]
      if number < 0 { "({signed(number)})" } else { signed(number) }
    }
    :operation(left, sign, right) => "{@write(left)}{sign.shown}{@write(right)}"
    :call(name, parts) => {
      var text = "{name}({@write_arguments(parts)})"
      if @calls == @box.answers.size and @asking is some(call) { text = label(call) }
      if @box.answers.get(@calls) is some(answer) { text = signed(answer) }
      @calls += 1
      text
    }
  }
}

fn Row.write_arguments(edit self, parts: [Part]) -> Text {
  parts
    .map(part => if part.plain_value(@box.call) is some(value) {
      signed(value)
    } else {
      @write(part)
    })
    .join(",")
}

fn Storyboard.shoot(edit self, caption: Text, row: Text, lit: Ask?) {
  table = @cells.map((call, cell) => match @mode {
    :from_scratch => "{label(call)} ×{cell.times.with_commas()}"
    :remembering => entry(call, cell.answer)
  })

  frame = Frame {
    caption,
    boxes: @open.map(box => label(box.call)),
    row,
    counter: @calls.with_noun("call", "calls")
      + if @reused > 0 { ", {@reused} reused" } else { "" },
    table,
    lit_rules: if lit is some(call) { [@sketch.line_for(call).text()] } else { [] },
  }

  @shots.push(Shot { frame, calls: @calls, reused: @reused })
}
