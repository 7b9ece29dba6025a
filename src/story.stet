// Turns a run into the beats of its animation, and gives each one its time.
import big { Integer }
import ./evaluate { Definition }
import ./formula { Call }
import ./geometry { Span }
import ./history { Event }
import ./rows
import ./runs { Mode, Run }

pub type Action =
  | open(Call)
  | close(Call, Integer)
  | reuse(Call, Integer)
  | skip(Call, Integer?)  // A whole call at once, with its answer if it ever gives one.

pub fn Action.call(self) -> Call {
  match self {
    :open(call) | :close(call, _) | :reuse(call, _) | :skip(call, _) => call
  }
}

// A beat stands for the run's events from `first_event` up to, but not including, `end_event`.
pub data Beat { action: Action, first_event: Size, end_event: Size, span: Span }

// Each call that's written in a box takes a beat. Once `max_shown` have been written, no more boxes
// open, and the calls that are left are skipped over whole. Every box that was opened still waits
// for its calls, and the counts still include them.
pub fn beats_of(definition: Definition, run: Run, max_shown: Int, start: Int) -> List<Beat> {
  var beats = List<Beat>(), first_event: Size = 0, written = 0, time = start
  while first_event < run.events.size {
    (action, end_event) = next_action(run.events, first_event, may_open: written < max_shown)
    if action is :open(call) { written += rows.of(definition, call).calls }
    span = Span { start: time, end: time + duration(action, run.mode, beats.size) }
    beats.push(Beat { action, first_event, end_event, span })
    first_event = end_event
    time = span.end
  }

  beats
}

fn next_action(events: [Event], at: Size, may_open: Bool) -> (Action, Size) {
  match events[at] {
    :opened(call) => if may_open { (:open(call), at + 1) } else { skip(call, events, at) }
    :closed(box, value) => (:close(box.call, value), at + 1)
    :reused(call, value, _) => (:reuse(call, value), at + 1)
  }
}

fn skip(call: Call, events: [Event], opened_at: Size) -> (Action, Size) {
  // A call is never opened inside itself, so the next box that closes for it is its own.
  for at in opened_at..events.size {
    if events[at] is :closed(box, value) and box.call == call {
      return (:skip(call, value), at + 1)
    }
  }

  (:skip(call, none), events.size)
}

const first_beat = 1100  // milliseconds
const quickest_beat = 200
const beats_to_double_speed = 25

// A run starts slowly enough to explain, and speeds up once the viewer has the idea. A beat in
// which an answer flies to or from the table takes longer.
fn duration(action: Action, mode: Mode, earlier_beats: Int) -> Int {
  pace =
    max(first_beat * beats_to_double_speed / (beats_to_double_speed + earlier_beats), quickest_beat)
  match action {
    :open(_) => pace
    :close(_, _) => if mode is :remembering { pace * 3 / 2 } else { pace }
    :reuse(_, _) => pace * 2
    :skip(_, _) => pace + first_beat
  }
}
