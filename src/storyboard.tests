// What a pupil should see after each step of a run, worked out by plain recursion on a Sketch. It
// uses nothing from the program.
import ./runs { Mode }
import ./sketch { Ask, Flaw, Part, Sketch, Sweep, extreme, of_nothing }

// `boxes` has the titles of the open boxes, and `row` is what's in the innermost, without spaces.
pub data Frame {
  caption: Text,
  boxes: List<Text>,
  row: Text,
  counter: Text,
  table: List<Text>,
  lit_rules: List<Text>,
}

// A number that flies from the card that reads `from` to the one that reads `to`.
pub data Flight { number: Text, from: Text, to: Text, is_reused: Bool }

pub data Shot { frame: Frame, calls: Int, reused: Int, flight: Flight? = none }

// A call that was made, and how many calls it's inside.
pub data Branch { call: Ask, depth: Int, is_reused: Bool }

// Why a run has no answer. A circle ends with its first call again.
pub type Stop = circle(List<Ask>) | no_rule(Ask) | flawed(Ask, Flaw) | gave_up

// `cost` is the calls that the answer takes from scratch.
data Cell { times: Int, answer: Int, cost: Int }

// `folded_after` is how many answers the box had when it last folded.
data OpenBox {
  call: Ask,
  answers: List<Int> = [],
  folded_after: Size? = none,
  is_in_range: Bool = false,
}

// The rest of a range, while it's being skipped. `calls` is the count from before.
data Leap { calls: Int, unfinished: Ask? = none }

pub type Storyboard {
  sketch: Sketch,
  mode: Mode,
  max_shown: Int,
  written: Int = 0,  // the calls that have been written in boxes
  open: List<OpenBox> = [],
  leap: Leap? = none,
  cells: Map<Ask, Cell> = Map(),
  seen: Set<Text> = Set(),
  pub readonly reused: Int = 0,
  pub readonly calls: Int = 0,
  pub readonly cost: Int = 0,  // the calls so far, if none had been reused
  pub readonly shots: List<Shot> = [],
  pub readonly branches: List<Branch> = [],
  pub readonly answer: Int? = none,
  pub readonly stop: Stop? = none,
  pub readonly ends_in_a_skip: Bool = false,
}

pub fn Storyboard.new(sketch: Sketch, mode: Mode, max_shown: Int) -> Storyboard {
  var board = Storyboard { sketch, mode, max_shown }
  _ = {
    board.answer = board.ask(sketch.question, [], is_shown: true)
  } catch stop {
    board.fold()
    board.stop = stop
  }

  // The table lists only the calls that appear on the stage.
  seen = board.seen
  for edit shot in board.shots {
    shot.frame.table.retain(cell => seen.has("{cell.cut(')').0})"))
  }

  board
}

pub fn Storyboard.chain(self) -> List<Ask> {
  if @stop is some(:circle(chain)) { chain } else { [] }
}

// Lists the calls that should turn red.
pub fn Storyboard.culprits(self) -> List<Ask> {
  if @stop is some(:no_rule(call)) | some(:flawed(call, _)) { [call] } else { @chain() }
}

pub fn Storyboard.last_caption(self) -> Text {
  calls = @calls.with_noun("call", "calls")
  if @answer is some(answer) { return "Finished with {signed(answer)}, after {calls}" }
  culprit = label(@culprits().first() else return "Gave up after {calls}")
  "Stopped: {culprit} {if @chain().is_empty() { "can't be worked out" } else { "depends on itself" }}"
}

// Returns the headline and the sentence at the foot of the picture.
pub fn summary(first: Storyboard, second: Storyboard) -> (Text, Text) {
  (question, calls) = (second.sketch.question, second.calls.with_noun("call", "calls"))
  if second.answer is some(answer) {
    return ("{question.text()} = {answer}", savings(first, second))
  }

  stop = second.stop else panic("a run answers or stops")
  outcome = if stop is :gave_up | :flawed(_, :too_long | :too_wide) {
    "didn't finish"
  } else {
    "has no answer"
  }

  reason = match stop {
    :circle(chain) => "The definition is circular: {label(chain[0])} depends on itself."
    :no_rule(call) => "No rule covers {label(call)}. Is a stopping case missing?"
    :flawed(call, flaw) => "{label(call)} {flaw.words}"
    :gave_up =>
      "Both runs gave up after {calls}. Is a stopping case missing? If not, raise --max-calls."
  }

  ("{label(question)} {outcome}", reason)
}

fn savings(first: Storyboard, second: Storyboard) -> Text {
  (calls, cost) = (second.calls.with_noun("call", "calls"), second.cost.with_commas())
  if first.answer is none {
    return "Remembering took {calls}. From scratch it would take {cost}."
  }

  if second.reused == 0 {
    return "Both runs agree, after {calls}. No call was repeated, so there was nothing to save."
  }

  "Both runs agree. Remembering made {calls} against {cost}, "
    + "and opened {second.calls - second.reused} boxes against {cost}."
}

// A long number loses its middle.
fn signed(number: Int) -> Text {
  digits = "{number}"
  short = if digits.size > 15 { "{digits[..5]}…{digits[digits.size - 5..]}" } else { digits }
  short.replace("-", "−")
}

pub fn label(call: Ask) -> Text {
  "{call.name}({call.arguments.map(number => signed(number)).join(", ")})"
}

fn Storyboard.ask(edit self, call: Ask, callers: [Ask], is_shown: Bool) -> Int {
  if callers.find(call) is some(first) { fail Stop.circle(callers[first..] + [call]) }
  if @calls == @sketch.limits.calls { fail Stop.gave_up }
  if is_shown and not @is_skipping_range() { @fold() }
  if is_shown and @is_skipping_range() { return @leap_over(call, callers) }
  @calls += 1
  @branches.push(Branch {
    call,
    depth: callers.size,
    is_reused: @mode is :remembering and @cells.has(call),
  })

  if is_shown { @seen.add(label(call)) }
  if @mode is :remembering and @cells.get(call)?.answer is some(known) {
    @reused += 1
    @cost += @cells[call].cost
    if is_shown {
      @land(known, "{label(call)} is already in the table, so no box opens", none)
      @fly(Flight {
        number: signed(known),
        from: entry(call, known),
        to: label(call),
        is_reused: true,
      })
    }

    return known
  }

  if not is_shown { return @work_out(call, callers, is_shown) }
  if @written >= @max_shown { return @skip(call, callers) }

  @open.push(OpenBox { call })
  Row { calls, unseen, text, .. } = @row(none)
  @written += calls - unseen.size
  @shoot("{label(call)} opens a box", text, call)
  value = @work_out(call, callers, is_shown)
  _ = @open.pop()
  @land(value, "{label(call)} answers {signed(value)}", call)
  if @mode is :remembering {
    number = signed(value)
    @fly(Flight { number, from: number, to: entry(call, value), is_reused: false })
  }

  value
}

fn Storyboard.fly(edit self, flight: Flight) { @shots[@shots.size - 1].flight = flight }
fn entry(call: Ask, answer: Int) -> Text { "{label(call)} = {signed(answer)}" }

fn Storyboard.skip(edit self, call: Ask, callers: [Ask]) -> Int {
  earlier = @calls - 1
  value = @work_out(call, callers, is_shown: false) catch stop {
    @shoot(skipping(@calls - earlier, label(call)), @row(call).text, none)
    @ends_in_a_skip = true
    fail stop
  }

  @land(value, skipping(@calls - earlier, label(call)), none)
  value
}

fn skipping(calls: Int, what: Str) -> Text {
  "Skipping ahead: {calls.with_noun("call", "calls")} for {what}"
}

fn Storyboard.innermost(self) -> edit OpenBox { @open[@open.size - 1] }

fn Storyboard.fold(edit self) {
  if @open.is_empty() { return }
  Row { folded, unseen, .. } = @row(none)
  @innermost().folded_after = @innermost().answers.size
  Row { folded: now_folded, unseen: still_unseen, text, .. } = @row(none)
  if now_folded == folded { return }
  @written += unseen.size - still_unseen.size
  call = @innermost().call
  @shoot("{label(call)} folds its finished terms into one number", text, call)
}

fn Storyboard.is_skipping_range(self) -> Bool {
  @written >= @max_shown and @open.last() is some(box) and box.is_in_range
}

fn Storyboard.leap_over(edit self, call: Ask, callers: [Ask]) -> Int {
  leap = @leap else Leap { calls: @calls }
  if not @row(none).unseen.has(@innermost().answers.size) { @seen.add(label(call)) }
  @leap = Leap { ..leap, unfinished: call }
  answer = @ask(call, callers, is_shown: false)
  @leap = leap
  @innermost().answers.push(answer)
  answer
}

fn Storyboard.leave_range(edit self) {
  @innermost().is_in_range = false
  leap = @leap.take() else return
  @innermost().folded_after = @innermost().answers.size
  @ends_in_a_skip = leap.unfinished is not none
  caption = skipping(@calls - leap.calls, "the rest of the range in {label(@innermost().call)}")
  @shoot(caption, @row(leap.unfinished).text, none)
}

fn Storyboard.work_out(edit self, call: Ask, callers: [Ask], is_shown: Bool) -> Int {
  earlier = @cost
  @cost += 1
  body = @sketch.line_for(call)?.body else fail Stop.no_rule(call)
  answer = @value(body, callers + [call], is_shown)
  if is_shown { @fold() }
  @cells.get_or_insert(call, Cell { times: 0, answer, cost: @cost - earlier }).times += 1
  answer
}

// Works out a part of the rule for the last call in `path`.
fn Storyboard.value(edit self, part: Part, path: [Ask], is_shown: Bool) -> Int {
  call = path[path.size - 1]
  match part {
    :number(number) => number
    :letter(position) => call.arguments[position]
    :operation(left, sign, right) => {
      (a, b) = (@value(left, path, is_shown), @value(right, path, is_shown))
      @sketch.apply(a, sign, b) catch flaw { fail Stop.flawed(call, flaw) }
    }
    :negated(inner) => -@value(inner, path, is_shown)
    :bracketed(inner) => @value(inner, path, is_shown)
    :extreme(name, parts) => extreme(name, parts.map(inner => @value(inner, path, is_shown)))
    :call(name, parts) => {
      arguments = parts.map(argument => @value(argument, path, is_shown))
      @ask(Ask { name, arguments }, path, is_shown)
    }
    :range(sweep) if is_shown => {
      @innermost().is_in_range = true
      total = @go_through(sweep, path, is_shown) catch stop {
        @leave_range()
        fail stop
      }

      @leave_range()
      total
    }
    :range(sweep) => @go_through(sweep, path, is_shown)
    :counter => panic("a term is written out before it's worked out")
  }
}

fn Storyboard.go_through(edit self, sweep: Sweep, path: [Ask], is_shown: Bool) -> Int {
  call = path[path.size - 1]
  (first, last) = (@value(sweep.first, path, is_shown), @value(sweep.last, path, is_shown))
  if last - first >= 1000 { fail Stop.flawed(call, :too_wide) }
  var total: Int? = none
  for j in first..last + 1 {
    if sweep.nonzero is some(test) and @value(test.at(j), path, is_shown) == 0 { continue }
    term = @value(sweep.term.at(j), path, is_shown)
    total = @sketch.gather(sweep.name, total, term) catch flaw { fail Stop.flawed(call, flaw) }
  }

  total else (of_nothing(sweep.name) catch flaw { fail Stop.flawed(call, flaw) })
}

// An answer takes the place of its call.
fn Storyboard.land(edit self, answer: Int, caption: Text, lit: Ask?) {
  if @open.is_empty() { return @shoot(caption, signed(answer), lit) }
  @open[@open.size - 1].answers.push(answer)
  @shoot(caption, @row(none).text, lit)
}

// `asking` is a call that has been made, and has neither a box nor an answer. `calls` counts those
// that have been written so far, with those that are folded, and the `unseen` ones behind a `…`.
data Row {
  sketch: read Sketch,
  box: OpenBox,
  asking: Ask?,
  calls: Size = 0,
  unseen: Set<Int> = Set(),
  folded: Int = 0,
  text: Text = "",
}

fn Storyboard.row(self, asking: Ask?) -> Row {
  var row = Row { sketch: @sketch, box: @open[@open.size - 1], asking }
  line = @sketch.line_for(row.box.call)
  row.text = if line is some(rule) { row.write(rule.body).replace(" ", "") } else { "?" }
  row
}

fn Row.write(edit self, part: Part) -> Text {
  match part {
    :number(number) => signed(number)
    :letter(position) => {
      number = @box.call.arguments[position]
      if number < 0 { "({signed(number)})" } else { signed(number) }
    }
    :operation(left, sign, right) => "{@write(left)}{sign.shown}{@write(right)}"
    :negated(inner) => "−{@write(inner)}"
    :bracketed(inner) => "({@write(inner)})"
    :extreme(name, parts) => "{name}({@write_arguments(parts)})"
    :call(name, parts) => {
      var text = "{name}({@write_arguments(parts)})"
      if @calls == @box.answers.size and @asking is some(call) { text = label(call) }
      if @box.answers.get(@calls) is some(answer) { text = signed(answer) }
      @calls += 1
      text
    }
    :range(sweep) => @write_range(sweep)
    :counter => panic("a term is written out before it's shown")
  }
}

// This adds no brackets, so a sketch has to have those that its ranges need.
fn Row.write_range(edit self, sweep: Sweep) -> Text {
  (terms, is_whole) = @sketch.terms_of(sweep, @box.call)
  is_extreme = sweep.name is "min" | "max"
  var shown = List<Text>(), total: Int? = none, is_folding = terms.size > 8, has_more = false
  for term in terms {
    first_call = @calls
    text = if is_extreme { @write_arguments([term]) } else { @write(term) }
    with_term = if is_folding { @total_with(sweep, total, term, first_call) } else { none }
    is_folding = with_term is not none
    if with_term is some(number) {
      total = number
      shown = [signed(number)]
      @folded += 1
    } else if shown.size < 8 {
      shown.push(text)
    } else {
      has_more = true
      for call in first_call..@calls { @unseen.add(call) }
    }
  }

  if has_more { shown.push("…") } else if not is_whole { shown.push("?") }
  if is_extreme { return "{sweep.name}({shown.join(",")})" }
  if shown.is_empty() {
    return if sweep.name == "sum" { "0" } else { "1" }
  }

  shown.join(if sweep.name == "sum" { "+" } else { "×" })
}

// Returns none unless the term had finished when the box last folded.
fn Row.total_with(self, sweep: Sweep, total: Int?, term: Part, first_call: Size) -> Int? {
  known = try @box.folded_after
  if known < first_call { return none }
  var answers = copy @box.answers[first_call..known]
  @sketch.gather(
    sweep.name,
    total,
    try @sketch.value_using(term, @box.call, edit answers),
  ) catch _ {
    none
  }
}

fn Row.write_arguments(edit self, parts: [Part]) -> Text {
  parts
    .map(part => if @sketch.plain_value(part, @box.call) is some(value) {
      signed(value)
    } else {
      @write(part)
    })
    .join(",")
}

fn Storyboard.shoot(edit self, caption: Text, row: Text, lit: Ask?) {
  table = @cells.map((call, cell) => match @mode {
    :from_scratch => "{label(call)} ×{cell.times.with_commas()}"
    :remembering => entry(call, cell.answer)
  })

  frame = Frame {
    caption,
    boxes: @open.map(box => label(box.call)),
    row,
    counter: @calls.with_noun("call", "calls")
      + if @reused > 0 { ", {@reused} reused" } else { "" },
    table,
    lit_rules: if lit is some(call) { @sketch.rules_for([call]) } else { [] },
  }

  @shots.push(Shot { frame, calls: @calls, reused: @reused })
}
