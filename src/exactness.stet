// Why a sound record of a run says what plain recursion on the formula does.
import big { Integer }
import ./evaluate { Definition, Obstacle }
import ./formula { Call }
import ./history {
  Box, Event, answer_of, call_of, is_chain, is_sound, is_supported, is_waiting_for, step_of,
}
import ./lockstep { work_in }
import ./meaning { Outcome }

// Plain recursion comes to `outcome` whenever it may go deeper than `enough`, and never comes to
// anything else.
pub spec fn settles(
  definition: Definition,
  call: Call,
  depth: Size,
  outcome: Outcome,
  enough: Int,
) -> Bool {
  found = meaning.of(definition, call, depth)
  found == outcome or (found is :too_deep and depth <= enough)
}

proof fn step_is_right(definition: Definition, call: Call, answers: [Integer], depth: Size) {
  claim if step_of(definition, call, answers) is some(step) {
    lockstep.is_right(definition, call, answers, step, depth)
  }
}

// Every answer in a record is the formula's, and not just the last.
pub proof fn answer_is_right(
  definition: Definition,
  events: [Event],
  at: Int,
  value: Integer,
  depth: Size,
) {
  require is_sound(definition, events), 0 <= at < events.size, answer_of(events[at]) == value
  decreases (at, 1, 0)
  claim settles(definition, call_of(events[at]), depth, :value(value.value()), at)

  if events[at] is :reused(_, _, closed_at) {
    answer_is_right(definition, events, closed_at, value, depth)
  } else if events[at] is :closed(box, _) and depth > 0 {
    answers_are_right(definition, events, box, at, box.answers.size, depth - 1)

    // Given the right answers, the step that closed the box gives the right value.
    step_is_right(definition, box.call, box.answers, depth - 1)
  }
}

// A box's first answers are those that plain recursion gets, unless it runs out of depth.
proof fn answers_are_right(
  definition: Definition,
  events: [Event],
  box: Box,
  now: Int,
  count: Int,
  depth: Size,
) {
  require is_sound(definition, events), is_supported(definition, box, events, now), now >= 0
  require 0 <= count <= box.answers.size
  decreases (now, 0, count)

  spec work = work_in(definition, box.call, depth)
  claim lockstep.agree(box.answers[..count], work.calls)
    or (work.outcome is :too_deep and depth < now)

  if count > 0 {
    answers_are_right(definition, events, box, now, count - 1, depth)

    // So the box asked for the right call next, and that call was answered by an earlier event.
    step_is_right(definition, box.call, box.answers[..count - 1], depth)
    answer_is_right(definition, events, box.answered_at[count - 1], box.answers[count - 1], depth)
  }
}

// If a box is stuck, so is each of the boxes around it.
pub proof fn obstacle_is_real(
  definition: Definition,
  events: [Event],
  open: [Box],
  obstacle: Obstacle,
  k: Int,
  depth: Size,
) {
  require is_sound(definition, events), is_chain(definition, open, events), 0 <= k < open.size
  require step_of(definition, open[open.size - 1].call, open[open.size - 1].answers)
    == :stuck(obstacle)
  decreases depth
  claim settles(definition, open[k].call, depth, :stuck(obstacle), events.size + open.size - k)

  if depth > 0 {
    answers_are_right(definition, events, open[k], events.size, open[k].answers.size, depth - 1)
    step_is_right(definition, open[k].call, open[k].answers, depth - 1)
    if k + 1 < open.size {
      obstacle_is_real(definition, events, open, obstacle, k + 1, depth - 1)
    }
  }
}

// If the innermost box waits for the one at `start`, no depth is enough for any of them.
pub proof fn circle_never_ends(
  definition: Definition,
  events: [Event],
  open: [Box],
  start: Int,
  k: Int,
  depth: Size,
) {
  require is_sound(definition, events), is_chain(definition, open, events)
  require 0 <= start < open.size, 0 <= k < open.size
  require is_waiting_for(definition, open[open.size - 1], open[start].call)
  decreases depth
  claim meaning.of(definition, open[k].call, depth) is :too_deep

  if depth > 0 {
    answers_are_right(definition, events, open[k], events.size, open[k].answers.size, depth - 1)
    step_is_right(definition, open[k].call, open[k].answers, depth - 1)
    circle_never_ends(
      definition,
      events,
      open,
      start,
      if k + 1 < open.size { k + 1 } else { start },
      depth - 1,
    )
  }
}
