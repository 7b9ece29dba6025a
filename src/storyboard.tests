// What a pupil should see after each step of a run, worked out by plain recursion on a Tangle's
// knots. It uses nothing from the program.
import ./runs { Mode }
import ./samples { Knot, later_than }

// `boxes` has the titles of the open boxes, and `row` is what's in the innermost, without spaces.
pub data Frame {
  caption: Text,
  boxes: List<Text>,
  row: Text,
  counter: Text,
  table: List<Text>,
  lit_rules: List<Text>,
}

// A number that flies from the card that reads `from` to the one that reads `to`.
pub data Flight { number: Text, from: Text, to: Text, is_reused: Bool }

pub data Shot { frame: Frame, calls: Int, reused: Int, flight: Flight? = none }

// A call that was made, and how many calls it's inside.
pub data Branch { n: Int, depth: Int, is_reused: Bool }

data Cell { times: Int, answer: Int }
data OpenBox { n: Int, answers: List<Int> = [] }
type Circle { chain: List<Int> }

pub type Storyboard {
  knots: List<Knot>,
  mode: Mode,
  max_shown: Int,
  written: Int = 0,  // the calls that have been written in boxes
  open: List<OpenBox> = [],
  cells: Map<Int, Cell> = Map(),
  seen: Set<Text> = Set(),
  reused: Int = 0,
  pub readonly calls: Int = 0,
  pub readonly shots: List<Shot> = [],
  pub readonly branches: List<Branch> = [],
  pub readonly answer: Int? = none,
  pub readonly chain: List<Int> = [],  // If there's no answer, this is the circle.
  pub readonly ends_in_a_skip: Bool = false,
}

pub fn Storyboard.new(knots: [Knot], mode: Mode, max_shown: Int) -> Storyboard {
  var board = Storyboard { knots, mode, max_shown }
  _ = {
    board.answer = board.ask(0, [], is_shown: true)
  } catch circle {
    board.chain = circle.chain
  }

  // The table lists only the calls that appear on the stage.
  seen = board.seen
  for edit shot in board.shots { shot.frame.table.retain(cell => seen.has(cell.cut(' ').0)) }
  board
}

pub fn signed(number: Int) -> Text { "{number}".replace("-", "−") }

fn Storyboard.ask(edit self, n: Int, callers: [Int], is_shown: Bool) -> Int {
  if callers.find(n) is some(first) { fail Circle { chain: callers[first..] + [n] } }
  @calls += 1
  @branches.push(Branch {
    n,
    depth: callers.size,
    is_reused: @mode is :remembering and @cells.has(n),
  })

  if is_shown { @seen.add("f({n})") }
  if @mode is :remembering and @cells.get(n)?.answer is some(known) {
    @reused += 1
    if is_shown {
      @land(known, "f({n}) is already in the table, so no box opens", none)
      @fly(Flight { number: signed(known), from: entry(n, known), to: "f({n})", is_reused: true })
    }

    return known
  }

  if not is_shown { return @work_out(n, callers, is_shown) }
  if @written >= @max_shown { return @skip(n, callers) }

  if @knots.get(n) is some(knot) and knot is not :constant(_) { @written += 2 }
  @open.push(OpenBox { n })
  @shoot("f({n}) opens a box", @row(none), n)
  value = @work_out(n, callers, is_shown)
  _ = @open.pop()
  @land(value, "f({n}) answers {signed(value)}", n)
  if @mode is :remembering {
    number = signed(value)
    @fly(Flight { number, from: number, to: entry(n, value), is_reused: false })
  }

  value
}

fn Storyboard.fly(edit self, flight: Flight) { @shots[@shots.size - 1].flight = flight }
fn entry(n: Int, answer: Int) -> Text { "f({n}) = {signed(answer)}" }

fn Storyboard.skip(edit self, n: Int, callers: [Int]) -> Int {
  earlier = @calls - 1
  value = @work_out(n, callers, is_shown: false) catch circle {
    @shoot(skipping(@calls - earlier, n), @row(n), none)
    @ends_in_a_skip = true
    fail circle
  }

  @land(value, skipping(@calls - earlier, n), none)
  value
}

fn skipping(calls: Int, n: Int) -> Text {
  "Skipping ahead: {calls.with_noun("call", "calls")} for f({n})"
}

fn Storyboard.work_out(edit self, n: Int, callers: [Int], is_shown: Bool) -> Int {
  path = callers + [n]
  answer = match @knots.get(n) {
    none => n
    some(:constant(constant)) => Int(constant)
    some(:difference(left, right)) => @ask(left, path, is_shown) - @ask(right, path, is_shown)
    some(:later(left, right)) =>
      @ask(later_than(n, left), path, is_shown) + 2 * @ask(later_than(n, right), path, is_shown)
    some(:nested(inner)) => 1 + @ask(@ask(inner, path, is_shown).floor_mod(6), path, is_shown)
  }

  @cells.get_or_insert(n, Cell { times: 0, answer }).times += 1
  answer
}

// An answer takes the place of its call.
fn Storyboard.land(edit self, answer: Int, caption: Text, lit: Int?) {
  if @open.is_empty() { return @shoot(caption, signed(answer), lit) }
  @open[@open.size - 1].answers.push(answer)
  @shoot(caption, @row(none), lit)
}

// `asking` is a call that has been made, and has neither a box nor an answer.
fn Storyboard.row(self, asking: Int?) -> Text {
  box = @open[@open.size - 1]
  match @knots.get(box.n) {
    none => "{box.n}"
    some(:constant(constant)) => signed(constant)
    some(:difference(left, right)) => "{box.slot(0, "{left}")}−{box.slot(1, "{right}")}"
    some(:later(left, right)) =>
      "{box.slot(0, "{later_than(box.n, left)}")}+2×{box.slot(1, "{later_than(box.n, right)}")}"
    some(:nested(inner)) => {
      if box.answers.size == 1 and asking is some(n) { return "1+f({n})" }
      "1+{box.slot(1, "{box.slot(0, "{inner}")}mod6")}"
    }
  }
}

fn OpenBox.slot(self, position: Size, argument: Str) -> Text {
  if @answers.get(position) is some(answer) { signed(answer) } else { "f({argument})" }
}

fn Storyboard.shoot(edit self, caption: Text, row: Text, lit: Int?) {
  table = @cells.map((n, cell) => match @mode {
    :from_scratch => "f({n}) ×{cell.times.with_commas()}"
    :remembering => entry(n, cell.answer)
  })

  frame = Frame {
    caption,
    boxes: @open.map(box => "f({box.n})"),
    row,
    counter: @calls.with_noun("call", "calls")
      + if @reused > 0 { ", {@reused} reused" } else { "" },
    table,
    lit_rules: if lit is some(n) { [samples.rule_for(@knots, n)] } else { [] },
  }

  @shots.push(Shot { frame, calls: @calls, reused: @reused })
}
