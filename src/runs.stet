// Runs a formula, with or without a table of earlier answers, and records all that happens.
import big { Integer }
import ./evaluate { Definition, Obstacle }
import ./formula { Call }

pub type Mode = from_scratch | remembering
pub type CallLimit = Int where it >= 1

// A call, the answers that it has had from the calls inside it, and the event that gave each.
pub data Box { call: Call, answers: List<Integer> = [], answered_at: List<Size> = [] }

pub type Event =
  | opened(Call)
  | closed(Box, Integer)
  | reused(Call, Integer, Size)  // This names the event at which the call's own box closed.

pub type Ending =
  | answered(Integer)
  | circular(List<Call>)  // Each call needs the next, and the last is the first again.
  | stuck(Call, Obstacle)
  | out_of_calls

// `calls` counts the calls that opened a box, and those that reused an answer.
pub data Run { mode: Mode, events: List<Event>, calls: Int, ending: Ending }

pub fn run(definition: Definition, question: Call, mode: Mode, max_calls: CallLimit) -> Run {
  var machine = Machine { definition, mode }
  machine.open_box(question)
  loop {
    if machine.advance(max_calls) is some(ending) {
      return Run { mode, events: machine.events, calls: machine.calls, ending }
    }
  }
}

// The open boxes are kept in a list and not on the program's stack, so they can nest to any depth.
type Machine {
  definition: Definition,
  mode: Mode,
  events: List<Event> = [],
  calls: Int = 0,
  open: List<Box> = [],
  depths: Map<Call, Size> = Map(),     // where each open call is in `open`
  closed_at: Map<Call, Size> = Map(),  // the table: the event at which each call was answered
}

// Takes one step in the innermost box, and returns the run's ending if that was its last.
fn Machine.advance(edit self, max_calls: Int) -> Ending? {
  innermost = @open[@open.size - 1]
  match @definition.next_step(innermost.call, innermost.answers) {
    :stuck(obstacle) => return :stuck(innermost.call, obstacle)
    :gives(value) => {
      @close_box(value)
      if @open.is_empty() { return :answered(value) }
    }
    :needs(call) => {
      if @depths.get(call) is some(depth) { return :circular(@chain_from(depth)) }
      if @calls >= max_calls { return :out_of_calls }
      if @closed_at.get(call) is some(at) { @reuse(call, at) } else { @open_box(call) }
    }
  }

  none
}

fn Machine.open_box(edit self, call: Call) {
  @events.push(:opened(call))
  @calls += 1
  @depths[call] = @open.size
  @open.push(Box { call })
}

fn Machine.close_box(edit self, value: Integer) {
  box = @open.pop() else panic("no box is open")
  _ = @depths.swap_remove(box.call)
  if @mode is :remembering { @closed_at[box.call] = @events.size }
  pass_back(edit @open, value, @events.size)
  @events.push(:closed(box, value))
}

fn Machine.reuse(edit self, call: Call, closed_at: Size) {
  :closed(_, value) = @events[closed_at] else panic("the table names only boxes that closed")
  pass_back(edit @open, value, @events.size)
  @events.push(:reused(call, value, closed_at))
  @calls += 1
}

fn pass_back(edit open: List<Box>, value: Integer, at: Size) {
  if open.is_empty() { return }
  edit caller = open[open.size - 1]
  caller.answers.push(value)
  caller.answered_at.push(at)
}

fn Machine.chain_from(self, depth: Size) -> List<Call> {
  @open[depth..].map(box => box.call) + [@open[depth].call]
}
