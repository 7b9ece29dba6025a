// Why the second run gets at least as far as the first. The proof replays the two records side by
// side. When the second reuses an answer, it waits for the first to work that answer out.
import ./evaluate { Definition }
import ./formula { Call }
import ./history { Box, Event, answer_of, call_of, calls_made, is_sound, open_boxes, step_of }
import ./runs { Ending, Run, end_alike, is_run_of }

// Two runs of one question, of which the first reused nothing and didn't give up.
pub spec data Race {
  definition: Definition,
  question: Call,
  max_calls: Int,
  first: Run,
  second: Run,
}

pub spec fn Race.is_fair(self) -> Bool {
  is_run_of(@definition, @question, @max_calls, @first)
    and is_run_of(@definition, @question, @max_calls, @second)
    and history.reuses_nothing(@first.events)
    and @first.ending is not :out_of_calls
}

pub spec fn Race.second_keeps_up(self) -> Bool {
  end_alike(@first.ending, @second.ending) and @second.calls <= @first.calls
}

pub proof fn second_keeps_up(race: Race) {
  require race.is_fair()
  claim race.second_keeps_up()

  from_level(race, 1, 1)
}

// The outermost boxes of `a` are those of `b`, with the same answers.
spec fn starts_with(a: [Box], b: [Box]) -> Bool {
  b.size <= a.size
    and every k in 0..b.size { a[k].call == b[k].call and a[k].answers == b[k].answers }
}

// After `i` and `j` events, the runs have the same boxes open.
spec fn Race.are_level(self, i: Int, j: Int) -> Bool {
  (a, b) = (@first.events, @second.events)
  0 < i <= a.size
    and 0 < j <= b.size
    and open_boxes(a[..i]).size == open_boxes(b[..j]).size
    and starts_with(open_boxes(a[..i]), open_boxes(b[..j]))
    and calls_made(b[..j]) <= calls_made(a[..i])
}

// The second is about to reuse an answer that the first is still working out.
spec fn Race.is_ahead(self, i: Int, j: Int) -> Bool {
  (a, b) = (@first.events, @second.events)
  0 < i <= a.size
    and 0 < j < b.size
    and open_boxes(a[..i]).size > open_boxes(b[..j]).size > 0
    and starts_with(open_boxes(a[..i]), open_boxes(b[..j]))
    and b[j] is :reused(call, _, _)
    and open_boxes(a[..i])[open_boxes(b[..j]).size].call == call
    and calls_made(b[..j]) < calls_made(a[..i])
}

// These two take turns, an event of the first run at a time, until it ends.
proof fn from_level(race: Race, i: Int, j: Int) {
  require race.is_fair(), race.are_level(i, j)
  decreases race.first.events.size - i
  claim race.second_keeps_up()

  (a, b) = (race.first.events, race.second.events)
  if i == a.size {
    end_together(race, j)
  } else {
    second_goes_on(race, i, j)
    takes_a_step(race.definition, a, i)
    takes_a_step(race.definition, b, j)
    if b[j] is :reused(_, _, _) {
      from_ahead(race, i + 1, j)
    } else {
      from_level(race, i + 1, j + 1)
    }
  }
}

proof fn from_ahead(race: Race, i: Int, j: Int) {
  require race.is_fair(), race.is_ahead(i, j)
  decreases race.first.events.size - i
  claim race.second_keeps_up()

  (a, b) = (race.first.events, race.second.events)
  depth = open_boxes(b[..j]).size
  if i == a.size {
    // This can't be: the first run stopped inside a call that the second has answered.
    prove a[..i] == a
    open = open_boxes(a)
    start = if race.first.ending is :circular(circle) { open.size - circle.size } else { 0 }
    history.stopped_boxes_have_no_answer(race.definition, open, a, start, depth, b, j)
  } else {
    takes_a_step(race.definition, a, i)
    if a[i] is :closed(_, _) and open_boxes(a[..i]).size == depth + 1 {
      history.answers_agree(race.definition, a, i, b, j)
      takes_a_step(race.definition, b, j)
      from_level(race, i + 1, j + 1)
    } else {
      from_ahead(race, i + 1, j)
    }
  }
}

// Whatever would stop the second run here would have stopped the first.
proof fn second_goes_on(race: Race, i: Int, j: Int) {
  require race.is_fair(), race.are_level(i, j), i < race.first.events.size
  claim j < race.second.events.size

  takes_a_step(race.definition, race.first.events, i)
}

// When the first run ends, the second has the same step to take, and so ends too.
proof fn end_together(race: Race, j: Int) {
  require race.is_fair(), race.are_level(race.first.events.size, j)
  claim race.second_keeps_up()

  (a, b) = (race.first.events, race.second.events)
  if j < b.size { takes_a_step(race.definition, b, j) }
  prove j == b.size
  prove b[..j] == b
  if race.first.ending is :answered(_) {
    history.answers_agree(race.definition, a, a.size - 1, b, b.size - 1)
  } else {
    (left, right) = (open_boxes(a), open_boxes(b))
    last = left.size - 1
    prove left[last].call == right[last].call and left[last].answers == right[last].answers

    // Both circles start at the one open box for the call that's needed next.
    if race.first.ending is :circular(circle) {
      start = left.size - circle.size
      prove history.is_waiting_for(race.definition, left[last], left[start].call)
      if race.second.ending is :circular(other) {
        prove history.is_waiting_for(
          race.definition,
          right[last],
          right[right.size - other.size].call,
        )
      }
    }
  }
}

// What one event does to the open boxes and to the count of calls.
proof fn takes_a_step(definition: Definition, events: [Event], now: Int) {
  require is_sound(definition, events), history.is_nested(definition, events)
  require 0 <= now < events.size <= Size.max_items()

  spec before = open_boxes(events[..now])
  spec after = open_boxes(events[..now + 1])
  claim history.is_next(definition, events[..now], events[now])
    and history.is_justified(definition, events, now)
  claim match events[now] {
    :opened(call) => after == before + [Box { call }]
    :closed(_, value) =>
      before.size > 0 and after == history.with_answer(before[..before.size - 1], value, now)
    :reused(_, value, _) => after == history.with_answer(before, value, now)
  }

  claim calls_made(events[..now + 1])
    == calls_made(events[..now]) + if events[now] is :closed(_, _) { 0 } else { 1 }
  claim calls_made(events[..now + 1]) <= calls_made(events)
}
