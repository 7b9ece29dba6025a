// Writes out a run's table of answers as plain text, for marking pupils' tables against.
import big { Integer }
import io
import ./evaluate { Definition }
import ./formula { Call }
import ./history { Box, Event, is_sound, step_of }
import ./parser
import ./runs { Run }

pub const opening = "Answers for "  // No formula begins with this.

data Entry { box: read Box, answer: read Integer }

// Lists the calls that were worked out, in the order that they answered.
fn entries_of(events: [Event]) -> List<Entry> {
  claim lists(result, events)

  var entries = List<Entry>()
  for event in events {
    if event is :closed(box, answer) { entries.push(Entry { box, answer }) }
  }

  entries
}

// Passes the key to `add` a line at a time, since it can run to hundreds of megabytes.
pub fn write<E>(question: Call, events: [Event], add: fn([u8]) fails E) {
  add("{opening}{question.text()}\n")
  for entry in entries_of(events) { add("{entry.box.call.text()} = {entry.answer.decimal()}\n") }
}

// Says whether the file's first line is one that `write` could have put there. The opening is read
// by itself, since another kind of file may have a very long first line.
pub fn is_key(file: io.File) -> Bool {
  if file.read_exact(0, opening.size) != opening.bytes { return false }
  var rest = file.reader(at: opening.size)
  line = rest.read_until('\n') else return false
  question = line.utf8() else return false
  parser.question_in(question)?.text() == question
}

// The event at which each box closed, in order.
spec fn closings(events: [Event]) -> [Int] {
  claim every at in result { 0 <= at < events.size and events[at] is :closed(_, _) }
  claim every at in 0..events.size {
    if events[at] is :closed(_, _) { result.has(at) }
  }

  claim every later in 0..result.size {
    every earlier in 0..later { result[earlier] < result[later] }
  }

  last = events.last() else return []
  before = closings(events[..events.size - 1])
  if last is :closed(_, _) { before + [events.size - 1] } else { before }
}

// There's one entry for each box that closed, in that order, with its call and its answer.
spec fn lists(entries: [Entry], events: [Event]) -> Bool {
  closed_at = closings(events)
  entries.size == closed_at.size and every line in 0..entries.size {
    events[closed_at[line]] is :closed(box, answer)
      and entries[line].box == box
      and entries[line].answer == answer
  }
}

// Asking for a call in the key gives its answer, unless that run gives up at --max-calls.
pub proof fn agrees_with_asking(
  definition: Definition,
  events: [Event],
  entries: [Entry],
  line: Size,
  max_calls: Int,
  asked: Run,
) {
  require is_sound(definition, events), lists(entries, events), line < entries.size
  require runs.is_run_of(definition, entries[line].box.call, max_calls, asked)
  claim asked.ending is :out_of_calls or asked.ending == :answered(entries[line].answer)

  at = closings(events)[line]
  open = history.open_boxes(asked.events)
  if asked.ending is :answered(_) {
    history.answers_agree(definition, events, at, asked.events, asked.events.size - 1)
  } else if asked.ending is not :out_of_calls {
    start = if asked.ending is :circular(circle) { open.size - circle.size } else { 0 }
    history.stopped_boxes_have_no_answer(definition, open, asked.events, start, 0, events, at)
  }
}

pub proof fn lists_no_call_twice(events: [Event], entries: [Entry], earlier: Size, later: Size) {
  require history.closes_no_call_twice(events),
    lists(entries, events),
    earlier < later < entries.size
  claim entries[earlier].box.call != entries[later].box.call
}

// A pupil can work out each line from the lines above it: they have every call that its rule makes.
pub proof fn follows_from_above(
  definition: Definition,
  events: [Event],
  entries: [Entry],
  line: Size,
) {
  require is_sound(definition, events), lists(entries, events), line < entries.size

  spec box = entries[line].box
  claim step_of(definition, box.call, box.answers) == :gives(entries[line].answer)
  claim every k in 0..box.answers.size { is_above(definition, entries, line, k) } by {
    need_is_above(definition, events, entries, line, k)
  }
}

// The `k`th call that this line's rule makes is on an earlier line, with the answer that was used.
spec fn is_above(definition: Definition, entries: [Entry], line: Int, k: Int) -> Bool {
  box = entries[line].box
  any above in 0..line {
    step_of(definition, box.call, box.answers[..k]) == :needs(entries[above].box.call)
      and box.answers[k] == entries[above].answer
  }
}

proof fn need_is_above(
  definition: Definition,
  events: [Event],
  entries: [Entry],
  line: Size,
  k: Int,
) {
  require is_sound(definition, events), lists(entries, events), line < entries.size
  require 0 <= k < entries[line].box.answers.size
  claim is_above(definition, entries, line, k)

  // The answer came from a box that closed, either just then or before it was reused.
  closed_at = closings(events)
  prove history.is_justified(definition, events, closed_at[line])
  given_at = entries[line].box.answered_at[k]
  prove history.is_justified(definition, events, given_at)
  source = if events[given_at] is :reused(_, _, at) { at } else { given_at }
  prove source < closed_at[line] and closed_at.has(source)
}
