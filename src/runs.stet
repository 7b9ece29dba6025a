// Runs a formula, with or without a table of earlier answers, and records all that happens.
import big { Integer }
import ./evaluate { Definition, Obstacle }
import ./exactness { settles }
import ./formula { Call }
import ./history { Box, Event, answer_of, call_of, is_circle, is_sound, is_waiting_for }
import ./meaning
import ./pace { Race }

pub type Mode = from_scratch | remembering
pub type CallLimit = Int where it >= 1

pub type Ending =
  | answered(Integer)
  | circular(List<Box>)  // Each box needs the next, and the last needs the first.
  | stuck(Box, Obstacle)
  | out_of_calls

// `calls` counts the calls that opened a box, and those that reused an answer.
pub data Run { mode: Mode, events: List<Event>, calls: Int, ending: Ending }

pub type BothRuns { pub readonly first: Run, pub readonly second: Run }
  // When both runs finish, they give the same whole number.
  claim if @first.ending is :answered(a) and @second.ending is :answered(b) { a == b }

  // The second run gets at least as far as the first, and in no more calls.
  claim @first.ending is :out_of_calls or end_alike(@first.ending, @second.ending)
  claim @second.calls <= @first.calls

  // It's the second run that remembers, and only the second.
  claim @first.mode is :from_scratch and history.reuses_nothing(@first.events)
  claim @second.mode is :remembering and history.opens_no_call_twice(@second.events)
  claim history.closes_no_call_twice(@second.events)

pub fn run_both(definition: Definition, question: Call, max_calls: CallLimit) -> BothRuns {
  claim is_run_of(definition, question, max_calls, result.first)
  claim is_run_of(definition, question, max_calls, result.second)

  // Each run's answer, or its reason for having none, is what the formula says.
  claim every depth: Size {
    follows_formula(definition, question, result.first, depth)
      and follows_formula(definition, question, result.second, depth)
  } by {
    // The same argument serves for both.
    ending_is_right(definition, question, result.first, depth)
    ending_is_right(definition, question, result.second, depth)
  }

  first = run(definition, question, :from_scratch, max_calls)
  second = run(definition, question, :remembering, max_calls)
  proof if first.ending is not :out_of_calls {
    pace.second_keeps_up(Race { definition, question, max_calls, first, second })
  }

  BothRuns { first, second }
}

// Both have the same answer, the same chain, or the same call stuck for the same reason.
pub spec fn end_alike(a: Ending, b: Ending) -> Bool {
  match a {
    :answered(_) | :out_of_calls => a == b
    :circular(left) => b is :circular(right)
      and left.size == right.size
      and every k in 0..left.size { left[k].call == right[k].call }
    :stuck(left, obstacle) =>
      b is :stuck(right, other) and left.call == right.call and obstacle == other
  }
}

// Plain recursion never needs to go more than twice as deep as the run had events.
pub spec fn follows_formula(definition: Definition, question: Call, run: Run, depth: Size) -> Bool {
  enough = 2 * run.events.size
  match run.ending {
    :answered(value) => settles(definition, question, depth, :value(value.value()), enough)
    :stuck(_, obstacle) => settles(definition, question, depth, :stuck(obstacle), enough)
    :circular(_) => meaning.of(definition, question, depth) is :too_deep
    :out_of_calls => true
  }
}

proof fn ending_is_right(definition: Definition, question: Call, run: Run, depth: Size) {
  require is_sound(definition, run.events),
    is_true_ending(definition, question, run.events, run.ending)
  claim follows_formula(definition, question, run, depth)

  open = history.open_boxes(run.events)
  if run.ending is :answered(value) {
    exactness.answer_is_right(definition, run.events, run.events.size - 1, value, depth)
  } else if run.ending is :stuck(_, obstacle) {
    exactness.obstacle_is_real(definition, run.events, open, obstacle, 0, depth)
  } else if run.ending is :circular(circle) {
    exactness.circle_never_ends(definition, run.events, open, open.size - circle.size, 0, depth)
  }
}

pub fn run(definition: Definition, question: Call, mode: Mode, max_calls: CallLimit) -> Run {
  claim is_run_of(definition, question, max_calls, result) and result.mode == mode
  claim if mode is :remembering {
    history.opens_no_call_twice(result.events) and history.closes_no_call_twice(result.events)
  } else {
    history.reuses_nothing(result.events)
  }

  var machine = Machine { definition, mode }
  machine.open_box(question)
  loop {
    // Each step keeps the record sound, and the question's own box stays open until the last.
    invariant machine.is_in_order() and machine.is_asking(question)

    if machine.advance(max_calls) is some(ending) {
      return Run { mode, events: machine.events, calls: machine.calls, ending }
    }
  }
}

pub spec fn is_run_of(definition: Definition, question: Call, max_calls: Int, run: Run) -> Bool {
  // A box closes only after its calls have answered, and only a computed answer is reused.
  is_sound(definition, run.events)
    and history.is_nested(definition, run.events)
    and is_true_ending(definition, question, run.events, run.ending)
    and run.calls == history.calls_made(run.events)
    and run.calls <= max_calls
    and (run.ending is not :out_of_calls or run.calls == max_calls)
}

pub spec fn is_true_ending(
  definition: Definition,
  question: Call,
  events: [Event],
  ending: Ending,
) -> Bool {
  open = history.open_boxes(events)
  events.first() == :opened(question)
    and history.is_chain(definition, open, events)
    and (open.size == 0 or open[0].call == question)
    and every k in 0..open.size {
      every outer in 0..k { open[outer].call != open[k].call }
    }
    and match ending {
      :answered(value) => open.size == 0
        and events.last() is some(last)
        and call_of(last) == question
        and answer_of(last) == value
      :circular(boxes) => is_circle(definition, boxes, events)
        and boxes.size <= open.size
        and boxes == open[open.size - boxes.size..]
      :stuck(box, obstacle) => open.last() == box
        and history.step_of(definition, box.call, box.answers) == :stuck(obstacle)
      :out_of_calls => open.last() is some(box)
        and history.step_of(definition, box.call, box.answers) is some(:needs(call))
        and not history.is_open(open, call)
    }
}

// The open boxes are kept in a list and not on the program's stack, so they can nest to any depth.
type Machine {
  definition: Definition,
  mode: Mode,
  events: List<Event> = [],
  calls: Int = 0,
  open: List<Box> = [],
  depths: Map<Call, Size> = Map(),     // where each open call is in `open`
  closed_at: Map<Call, Size> = Map(),  // the table: the event at which each call was answered
}

// The record is sound so far, each open box waits for the next, and both maps point where they
// should.
spec fn Machine.is_in_order(self) -> Bool {
  is_sound(@definition, @events)
    and @tracks_open_calls()
    and (if @mode is :remembering {
      @tracks_opened_calls() and @tracks_closed_calls()
    } else {
      @closed_at.is_empty() and history.reuses_nothing(@events)
    })
    and @calls == history.calls_made(@events)
    and history.is_chain(@definition, @open, @events)
    and every call, depth in @depths { depth < @open.size and @open[depth].call == call }
    and every call, at in @closed_at {
      at < @events.size and @events[at] is :closed(box, _) and box.call == call
    }
}

spec fn Machine.tracks_open_calls(self) -> Bool {
  history.is_nested(@definition, @events)
    and @open == history.open_boxes(@events)
    and (@open.size == 0 or @events.first() == :opened(@open[0].call))
    and every k in 0..@open.size { @depths.get(@open[k].call) == k }
}

// A call that was ever opened is still open or is in the table, so it can't be opened again.
spec fn Machine.tracks_opened_calls(self) -> Bool {
  history.opens_no_call_twice(@events) and every event in @events {
    if event is :opened(call) { @depths.has(call) or @closed_at.has(call) }
  }
}

// A call that has closed is in the table and isn't open, so it can't close again.
spec fn Machine.tracks_closed_calls(self) -> Bool {
  every at in 0..@events.size {
    if @events[at] is :closed(box, _) {
      @closed_at.get(box.call) == at and not @depths.has(box.call)
    }
  }
}

spec fn Machine.is_asking(self, question: Call) -> Bool {
  @open.size > 0 and @open[0].call == question
}

spec fn Machine.needs(self, call: Call) -> Bool {
  @open.size > 0 and is_waiting_for(@definition, @open[@open.size - 1], call)
}

// Takes one step in the innermost box, and returns the run's ending if that was its last.
fn Machine.advance(edit self, max_calls: Int) -> Ending? {
  proved require @is_in_order(), @open.size > 0, @calls <= max_calls
  spec question = (old self).open[0].call
  claim @is_in_order()
    and @calls <= max_calls
    and @definition == old @definition
    and @mode == old @mode
  claim if result is none { @is_asking(question) }
  claim if result is some(ending) { is_true_ending(@definition, question, @events, ending) }
  claim if result is some(:out_of_calls) { @calls == max_calls }

  innermost = @open[@open.size - 1]
  step = @definition.next_step(innermost.call, innermost.answers)
  prove history.step_of(@definition, innermost.call, innermost.answers) == step
  match step {
    :stuck(obstacle) => return :stuck(innermost, obstacle)
    :gives(value) => {
      @close_box(value)
      if @open.is_empty() { return :answered(value) }
    }
    :needs(call) => {
      if @depths.get(call) is some(depth) { return :circular(@open[depth..]) }
      if @calls >= max_calls { return :out_of_calls }
      if @closed_at.get(call) is some(at) { @reuse(call, at) } else { @open_box(call) }
    }
  }

  none
}

fn Machine.open_box(edit self, call: Call) {
  proved require @is_in_order(), (@open.is_empty() and @events.is_empty()) or @needs(call)
  proved require not @depths.has(call), not @closed_at.has(call)
  claim @is_in_order()
  claim @is_asking(if (old @open).is_empty() { call } else { (old @open)[0].call })
  claim @calls == old @calls + 1

  proof history.stays_sound(@definition, @events, :opened(call))
  proof history.stays_nested(@definition, @events, :opened(call))
  @events.push(:opened(call))
  @calls += 1
  @depths[call] = @open.size
  @open.push(Box { call })
}

fn Machine.close_box(edit self, value: Integer) {
  proved require @is_in_order(), @open.size > 0
  proved require history.step_of(
    @definition,
    @open[@open.size - 1].call,
    @open[@open.size - 1].answers,
  ) == :gives(value)
  claim @is_in_order()
  claim @is_asking((old @open)[0].call)
    or (@open.is_empty()
      and is_true_ending(@definition, (old @open)[0].call, @events, :answered(value)))

  box = @open.pop() else panic("no box is open")
  _ = @depths.swap_remove(box.call)
  if @mode is :remembering { @closed_at[box.call] = @events.size }
  pass_back(edit @open, value, @events.size)
  proof history.stays_sound(@definition, @events, :closed(box, value))
  proof history.stays_nested(@definition, @events, :closed(box, value))
  @events.push(:closed(box, value))
}

fn Machine.reuse(edit self, call: Call, closed_at: Size) {
  proved require @is_in_order(), @needs(call), @closed_at.get(call) == closed_at
  proved require not @depths.has(call)
  claim @is_in_order()
  claim @is_asking((old @open)[0].call)
  claim @calls == old @calls + 1

  :closed(_, value) = @events[closed_at] else panic("the table names only boxes that closed")
  pass_back(edit @open, value, @events.size)

  // As when a box opens or closes, the new event keeps the record sound and nested.
  proof history.stays_sound(@definition, @events, :reused(call, value, closed_at))
  proof history.stays_nested(@definition, @events, :reused(call, value, closed_at))
  @events.push(:reused(call, value, closed_at))
  @calls += 1
}

fn pass_back(edit open: List<Box>, value: Integer, at: Size) {
  if open.is_empty() { return }
  edit caller = open[open.size - 1]
  caller.answers.push(value)
  caller.answered_at.push(at)
}

// Lists the calls of a circle, with the first one again at the end.
pub fn chain_of(circle: [Box]) -> List<Call> { circle.map(box => box.call) + [circle[0].call] }

// Lists the calls that stopped the run.
pub fn Ending.culprits(self) -> List<Call> {
  match self {
    :circular(circle) => circle.map(box => box.call)
    :stuck(box, _) => [box.call]
    :answered(_) | :out_of_calls => []
  }
}
