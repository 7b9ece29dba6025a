// The record of a run, what it means for one to be sound, and why two sound records agree.
import big { Integer }
import ./evaluate { Definition, Step }
import ./formula { Call }

// A call, the answers that it has had from the calls inside it, and the event that gave each.
pub data Box { call: Call, answers: List<Integer> = [], answered_at: List<Size> = [] }

pub type Event =
  | opened(Call)
  | closed(Box, Integer)
  | reused(Call, Integer, Size)  // This names the event at which the call's own box closed.

pub spec fn call_of(event: Event) -> Call {
  match event {
    :opened(call) | :reused(call, _, _) => call
    :closed(box, _) => box.call
  }
}

pub spec fn answer_of(event: Event) -> Integer? {
  match event {
    :opened(_) => none
    :closed(_, value) | :reused(_, value, _) => value
  }
}

// The proofs here need only that the same call and answers always lead to the same step.
// exactness.stet goes on to use what that step is.
pub spec fn step_of(definition: Definition, call: Call, answers: [Integer]) -> Step? {
  opaque
  if answers.size <= Size.max_items() and definition.next_step(call, answers) returns step {
    return step
  }

  none
}

// Each of the box's answers was given before the event `now`, by the very call that the box needed.
pub spec fn is_supported(definition: Definition, box: Box, events: [Event], now: Int) -> Bool {
  now <= events.size
    and box.answers.size == box.answered_at.size
    and every k in 0..box.answers.size {
      box.answered_at[k] < now
        and answer_of(events[box.answered_at[k]]) == box.answers[k]
        and step_of(definition, box.call, box.answers[..k])
          == :needs(call_of(events[box.answered_at[k]]))
    }
}

// A box closes only when its rule needs no more answers, and with the value that the rule gives.
// An answer is reused only if a box for the same call closed earlier, with that answer.
pub spec fn is_justified(definition: Definition, events: [Event], now: Int) -> Bool {
  0 <= now < events.size and match events[now] {
    :opened(_) => true
    :closed(box, value) => is_supported(definition, box, events, now)
      and step_of(definition, box.call, box.answers) == :gives(value)
    :reused(call, value, at) =>
      at < now and events[at] is :closed(box, earlier) and box.call == call and earlier == value
  }
}

pub spec fn is_sound(definition: Definition, events: [Event]) -> Bool {
  every now in 0..events.size { is_justified(definition, events, now) }
}

pub proof fn stays_sound(definition: Definition, events: [Event], event: Event) {
  require is_sound(definition, events), is_justified(definition, events + [event], events.size)
  claim is_sound(definition, events + [event])
}

// Two sound records never give different answers to the same call.
pub proof fn answers_agree(definition: Definition, a: [Event], i: Int, b: [Event], j: Int) {
  require is_sound(definition, a), is_sound(definition, b), 0 <= i < a.size, 0 <= j < b.size
  require call_of(a[i]) == call_of(b[j]), answer_of(a[i]) is not none, answer_of(b[j]) is not none
  decreases (i, j, 1, 0)
  claim answer_of(a[i]) == answer_of(b[j])

  if a[i] is :reused(_, _, at) {
    answers_agree(definition, a, at, b, j)
  } else if b[j] is :reused(_, _, at) {
    answers_agree(definition, a, i, b, at)
  } else if a[i] is :closed(left, _) and b[j] is :closed(right, _) {
    shared = min(left.answers.size, right.answers.size)
    boxes_agree(definition, a, i, left, b, j, right, shared)

    // Neither box has more answers, or it would have asked for a call where the other one closed.
    prove if shared < left.answers.size {
      left.answered_at[shared] < i
        and step_of(definition, left.call, left.answers[..shared]) is some(:needs(_))
    }

    prove if shared < right.answers.size {
      right.answered_at[shared] < j
        and step_of(definition, right.call, right.answers[..shared]) is some(:needs(_))
    }
  }
}

// Two boxes for the same call ask for the same calls, and so get the same answers.
pub proof fn boxes_agree(
  definition: Definition,
  a: [Event],
  i: Int,
  left: Box,
  b: [Event],
  j: Int,
  right: Box,
  count: Int,
) {
  require is_sound(definition, a), is_sound(definition, b), i >= 0, j >= 0, left.call == right.call
  require is_supported(definition, left, a, i), is_supported(definition, right, b, j)
  require 0 <= count <= left.answers.size, count <= right.answers.size
  decreases (i, j, 0, count)
  claim left.answers[..count] == right.answers[..count]

  if count > 0 {
    boxes_agree(definition, a, i, left, b, j, right, count - 1)
    answers_agree(definition, a, left.answered_at[count - 1], b, right.answered_at[count - 1])
  }
}

// Each box is waiting for the next one's call, and the last is waiting for the first's.
pub spec fn is_circle(definition: Definition, boxes: [Box], events: [Event]) -> Bool {
  boxes.size > 0 and every k in 0..boxes.size {
    is_supported(definition, boxes[k], events, events.size)
      and is_waiting_for(
        definition,
        boxes[k],
        boxes[if k + 1 < boxes.size { k + 1 } else { 0 }].call,
      )
  }
}

pub spec fn is_waiting_for(definition: Definition, box: Box, call: Call) -> Bool {
  step_of(definition, box.call, box.answers) == :needs(call)
}

// No run at all could answer a call that's open when a run is stuck, or comes back to `start`.
pub proof fn stopped_boxes_have_no_answer(
  definition: Definition,
  open: [Box],
  events: [Event],
  start: Int,
  k: Int,
  other: [Event],
  j: Int,
) {
  require is_sound(definition, events), is_chain(definition, open, events)
  require 0 <= start < open.size, 0 <= k < open.size

  spec innermost = open[open.size - 1]

  require step_of(definition, innermost.call, innermost.answers) is some(:stuck(_))
    or is_waiting_for(definition, innermost, open[start].call)
  require is_sound(definition, other), 0 <= j < other.size, call_of(other[j]) == open[k].call
  decreases j

  claim answer_of(other[j]) is none

  if other[j] is :reused(_, _, at) {
    stopped_boxes_have_no_answer(definition, open, events, start, k, other, at)
  } else if other[j] is :closed(closed, _) {
    next = if k + 1 < open.size { k + 1 } else { start }
    closed_box_went_on(definition, events, open[k], other, j, closed)
    stopped_boxes_have_no_answer(
      definition,
      open,
      events,
      start,
      next,
      other,
      closed.answered_at[open[k].answers.size],
    )
  }
}

// A good formula is never blamed: no run at all could answer a call that's in a circle.
pub proof fn circles_have_no_answer(
  definition: Definition,
  boxes: [Box],
  events: [Event],
  k: Int,
  other: [Event],
  j: Int,
) {
  require is_sound(definition, events), is_circle(definition, boxes, events), 0 <= k < boxes.size
  require is_sound(definition, other), 0 <= j < other.size, call_of(other[j]) == boxes[k].call
  claim answer_of(other[j]) is none

  // A circle is a chain of boxes that comes back to its first.
  stopped_boxes_have_no_answer(definition, boxes, events, 0, k, other, j)
}

// If one box has no value yet, and another for the same call has closed, then the closed one had an
// answer for the call that the first needs next.
proof fn closed_box_went_on(
  definition: Definition,
  events: [Event],
  waiting: Box,
  other: [Event],
  j: Int,
  closed: Box,
) {
  require is_sound(definition, events), is_supported(definition, waiting, events, events.size)
  require step_of(definition, waiting.call, waiting.answers) is not some(:gives(_))
  require is_sound(definition, other), 0 <= j < other.size
  require other[j] is :closed(box, _) and box == closed and closed.call == waiting.call

  spec next = waiting.answers.size
  claim next < closed.answered_at.size
    and closed.answered_at[next] < j
    and answer_of(other[closed.answered_at[next]]) is not none
    and is_waiting_for(definition, waiting, call_of(other[closed.answered_at[next]]))

  shared = min(waiting.answers.size, closed.answers.size)
  boxes_agree(definition, events, events.size, waiting, other, j, closed, shared)
  prove if shared < waiting.answers.size {
    waiting.answered_at[shared] < events.size
      and step_of(definition, waiting.call, waiting.answers[..shared]) is some(:needs(_))
  }
}

// The boxes that are still open after these events, from the outermost.
pub spec fn open_boxes(events: [Event]) -> [Box] {
  claim result.size <= events.size
  claim every box in result { box.answers.size == box.answered_at.size <= events.size }

  if events.size == 0 or events.size > Size.max_items() { return [] }
  now = events.size - 1
  before = open_boxes(events[..now])
  match events[now] {
    :opened(call) => before + [Box { call }]
    :closed(_, value) => with_answer(before[..max(before.size - 1, 0)], value, now)
    :reused(_, value, _) => with_answer(before, value, now)
  }
}

// Gives an answer to the innermost box.
pub spec fn with_answer(open: [Box], value: Integer, now: Size) -> [Box] {
  require every box in open { box.answers.size == box.answered_at.size < Size.max_items() }

  box = open.last() else return []
  answered = Box { ..box, answers: box.answers + [value], answered_at: box.answered_at + [now] }
  open[..open.size - 1] + [answered]
}

pub spec fn is_open(open: [Box], call: Call) -> Bool {
  any box in open { box.call == call }
}

// Only the innermost box ever closes. A call is made only if that box needs it next, and never
// inside itself.
pub spec fn is_next(definition: Definition, before: [Event], event: Event) -> Bool {
  open = open_boxes(before)
  innermost = open.last() else return before.size == 0 and event is :opened(_)
  match event {
    :opened(call) | :reused(call, _, _) =>
      is_waiting_for(definition, innermost, call) and not is_open(open, call)
    :closed(box, _) => box == innermost
  }
}

pub spec fn is_nested(definition: Definition, events: [Event]) -> Bool {
  every now in 0..events.size { is_next(definition, events[..now], events[now]) }
}

pub proof fn stays_nested(definition: Definition, events: [Event], event: Event) {
  require is_nested(definition, events), is_next(definition, events, event)
  claim is_nested(definition, events + [event])
}

// Each box has had its answers from these events, and is waiting for the next box's call.
pub spec fn is_chain(definition: Definition, open: [Box], events: [Event]) -> Bool {
  every k in 0..open.size { is_supported(definition, open[k], events, events.size) }
    and every k in 1..open.size { is_waiting_for(definition, open[k - 1], open[k].call) }
}

pub spec fn calls_made(events: [Event]) -> Int { events.count(event => event is not :closed(_, _)) }

pub spec fn reuses_nothing(events: [Event]) -> Bool {
  every event in events { event is not :reused(_, _, _) }
}

pub spec fn opens_no_call_twice(events: [Event]) -> Bool {
  every later in 0..events.size {
    every earlier in 0..later {
      not (events[earlier] is :opened(a) and events[later] is :opened(b) and a == b)
    }
  }
}

pub spec fn closes_no_call_twice(events: [Event]) -> Bool {
  every later in 0..events.size {
    every earlier in 0..later {
      not (events[earlier] is :closed(a, _) and events[later] is :closed(b, _) and a.call == b.call)
    }
  }
}
