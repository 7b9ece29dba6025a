// Writes out a run's table of answers as plain text, for marking pupils' tables against.
import big { Integer }
import ./formula { Call }
import ./history { Box, Event }

pub const opening = "Answers for "  // No formula begins with this.

data Entry { box: read Box, answer: read Integer }

// Lists the calls that were worked out, in the order that they answered.
fn entries_of(events: [Event]) -> List<Entry> {
  var entries = List<Entry>()
  for event in events {
    if event is :closed(box, answer) { entries.push(Entry { box, answer }) }
  }

  entries
}

// Passes the key to `add` a line at a time, since it can run to hundreds of megabytes.
pub fn write<E>(question: Call, events: [Event], add: fn([u8]) fails E) {
  add("{opening}{question.text()}\n")
  for entry in entries_of(events) { add("{entry.box.call.text()} = {entry.answer.decimal()}\n") }
}
