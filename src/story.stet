// Turns a run into the beats of its animation, and gives each one its time.
import big { Integer }
import ./evaluate { Definition }
import ./formula { Call }
import ./geometry { Span }
import ./history { Event }
import ./rows { RangeCalls, Row }
import ./runs { Mode, Run }

pub type Action =
  | open(Call)
  | close(Call, Integer)
  | reuse(Call, Integer)
  | skip(Call, Integer?)  // A whole call at once, with its answer if it ever gives one.
  | fold(Call, Row)       // The finished terms in the call's box fold, and leave this row.
  | skip_range(RangeSkip)

// The rest of a range in the box for `owner`, all at once. `seen` has the skipped calls that were
// written in the box. If the run stops inside a skipped call, that's `unfinished`.
pub data RangeSkip { owner: Call, row: Row, seen: List<Call>, unfinished: Call? }

pub fn Action.call(self) -> Call {
  match self {
    :open(call) | :close(call, _) | :reuse(call, _) | :skip(call, _) | :fold(call, _) => call
    :skip_range(skip) => skip.owner
  }
}

// Says whether the run stopped inside a call that's skipped here.
pub fn Action.hides_the_ending(self) -> Bool {
  self is :skip(_, none) or (self is :skip_range(skip) and skip.unfinished is not none)
}

// A beat stands for the run's events from `first_event` up to, but not including, `end_event`.
pub data Beat { action: Action, first_event: Size, end_event: Size, span: Span }

// Each call that's written in a box takes a beat. Once `max_shown` have been written, no more boxes
// open, and the calls that are left are skipped over whole, with one beat for the rest of a range.
// Every box that was opened still waits for its calls, and the counts still include them.
pub fn beats_of(definition: Definition, run: Run, max_shown: Int, start: Int) -> List<Beat> {
  var teller = Teller { definition, events: run.events, max_shown }
  var beats = List<Beat>(), first_event: Size = 0, time = start
  while teller.next_action() is some(action) {
    span = Span { start: time, end: time + duration(action, run.mode, beats.size) }
    beats.push(Beat { action, first_event, end_event: teller.next_event, span })
    first_event = teller.next_event
    time = span.end
  }

  beats
}

// A box on the stage. `row` is as it was when it opened, or last folded.
data OpenBox { call: Call, row: Row, answers: List<Integer> = [] }

type Teller {
  definition: read Definition,
  events: [Event],
  max_shown: Int,
  next_event: Size = 0,
  written: Int = 0,
  open: List<OpenBox> = [],
}

fn Teller.next_action(edit self) -> Action? {
  if @range_to_skip() is some(range) { return :skip_range(@skip_range(range)) }
  if @fold() is some(action) { return action }
  match try @events.get(@next_event) {
    :opened(call) if @written < @max_shown => {
      row = rows.of(@definition, call)
      @written += row.calls_seen()
      @open.push(OpenBox { call, row })
      @next_event += 1
      :open(call)
    }
    :closed(box, value) => {
      _ = @open.pop()
      @pass_back(value)
      @next_event += 1
      :close(box.call, value)
    }
    :opened(call) => :skip(call, @pass_over_call())
    :reused(call, value, _) => {
      _ = @pass_over_call()
      :reuse(call, value)
    }
  }
}

// Folds any terms that have just finished in the innermost box, which brings more into view.
fn Teller.fold(edit self) -> Action? {
  edit box = try @open.last()
  if box.row.ranges.is_empty() { return none }
  row = rows.of(@definition, box.call, box.answers)
  if row.folded == box.row.folded { return none }
  @written += row.calls_seen() - box.row.calls_seen()
  box.row = row
  :fold(box.call, row)
}

// Returns the range that makes the next call, if no more may be shown.
fn Teller.range_to_skip(self) -> RangeCalls? {
  if @written < @max_shown or @next_event == @events.size { return none }
  box = try @open.last()
  box.row.ranges.first_where(range => range.first <= box.answers.size < range.end)
}

fn Teller.skip_range(edit self, range: RangeCalls) -> RangeSkip {
  var seen = List<Call>(), unfinished: Call? = none
  for position in @open[@open.size - 1].answers.size..range.end {
    if @next_event == @events.size { break }
    :opened(call) | :reused(call, _, _) =
      @events[@next_event] else panic("a box waits for its calls")
    if position < range.first_unseen { seen.push(call) }
    if @pass_over_call() is none { unfinished = call }
  }

  edit box = @open[@open.size - 1]
  box.row = rows.of(@definition, box.call, box.answers)
  RangeSkip { owner: box.call, row: box.row, seen, unfinished }
}

// Moves past the next call and all that's inside it, and returns its answer if it ever gives one.
fn Teller.pass_over_call(edit self) -> Integer? {
  (answer, end_event) = outcome_of(@events, @next_event)
  @next_event = end_event
  if answer is some(value) { @pass_back(value) }
  answer
}

fn Teller.pass_back(edit self, answer: Integer) {
  if edit @open.last() is some(caller) { caller.answers.push(answer) }
}

// Returns the answer of the call that's made at the event `start`, and where its events end.
fn outcome_of(events: [Event], start: Size) -> (Integer?, Size) {
  if events[start] is :reused(_, value, _) { return (value, start + 1) }
  :opened(call) = events[start] else panic("a call is either reused or opened")

  // A call is never opened inside itself, so the next box that closes for it is its own.
  for at in start..events.size {
    if events[at] is :closed(box, value) and box.call == call { return (value, at + 1) }
  }

  (none, events.size)
}

const first_beat = 1100  // milliseconds
const quickest_beat = 200
const beats_to_double_speed = 25

// A run starts slowly enough to explain, and speeds up once the viewer has the idea. A beat in
// which an answer flies to or from the table takes longer.
fn duration(action: Action, mode: Mode, earlier_beats: Int) -> Int {
  pace =
    max(first_beat * beats_to_double_speed / (beats_to_double_speed + earlier_beats), quickest_beat)
  match action {
    :open(_) | :fold(_, _) => pace
    :close(_, _) => if mode is :remembering { pace * 3 / 2 } else { pace }
    :reuse(_, _) => pace * 2
    :skip(_, _) | :skip_range(_) => pace + first_beat
  }
}
