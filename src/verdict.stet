// Says in words how the two runs ended, and how much work was saved.
import big { Integer }
import ./arithmetic { Operator }
import ./formula { Call }
import ./labels
import ./runs { BothRuns, Ending, Run }

// `chain` is the calls of a circular definition, and is otherwise empty.
pub data Verdict { has_answer: Bool = false, headline: Text, detail: Text, chain: List<Call> = [] }

// The second run gets at least as far as the first, so its ending is the one to report.
pub fn of(question: Call, both: BothRuns) -> Verdict {
  // An answer or a circle that either run found is never lost, and none is made up.
  claim result.has_answer
    == (both.first.ending is :answered(_) or both.second.ending is :answered(_))
  claim has_chain_of(result, both.first.ending) and has_chain_of(result, both.second.ending)
  claim result.chain.is_empty() or both.second.ending is :circular(_)

  no_answer = "{labels.of_call(question)} has no answer"
  match both.second.ending {
    :answered(value) => Verdict {
      has_answer: true,
      headline: "{question.text()} = {value}",
      detail: savings(both),
    }
    :circular(circle) => Verdict {
      headline: no_answer,
      detail: "The definition is circular: {labels.of_call(circle[0].call)} depends on itself.",
      chain: runs.chain_of(circle),
    }
    :stuck(box, :no_rule) => Verdict {
      headline: no_answer,
      detail: "No rule covers {labels.of_call(box.call)}. Is a stopping case missing?",
    }
    :stuck(box, :arithmetic(error)) => Verdict {
      headline: if error is :too_many_digits | :too_many_values {
        "{labels.of_call(question)} didn't finish"
      } else {
        no_answer
      },
      detail: "{labels.of_call(box.call)} {error.message}",
    }
    :out_of_calls => Verdict {
      headline: "{labels.of_call(question)} didn't finish",
      detail: "Both runs gave up after {both.second.calls.with_noun("call", "calls")}. "
        + "Is a stopping case missing? If not, raise --max-calls.",
    }
  }
}

// The chain goes round the whole circle, and back to its first call.
spec fn has_chain_of(outcome: Verdict, ending: Ending) -> Bool {
  :circular(circle) = ending else return true
  outcome.chain.size == circle.size + 1
    and outcome.chain.last() == outcome.chain.first()
    and every k in 0..circle.size { outcome.chain[k] == circle[k].call }
}

pub fn Verdict.lines(self) -> List<Text> {
  var lines: List<Text> = [@headline, @detail]
  if not @chain.is_empty() { lines.push(@chain.map(call => call.text()).join(" → ")) }
  lines
}

fn savings(both: BothRuns) -> Text {
  (first, second) = (both.first, both.second)
  calls = second.calls.with_noun("call", "calls")
  if first.ending is not :answered(_) {
    return "Remembering took {calls}. From scratch it would take {calls_from_scratch(second)}."
  }

  boxes = second.events.count(event => event is :opened(_))
  if boxes == first.calls {
    return "Both runs agree, after {calls}. No call was repeated, so there was nothing to save."
  }

  "Both runs agree. Remembering made {calls} against {first.calls.with_commas()}, "
    + "and opened {boxes.with_commas()} boxes against {first.calls.with_commas()}."
}

const longest_count = 40  // digits

// Counts the calls that a finished run would have made with no table, without making them.
fn calls_from_scratch(finished: Run) -> Text {
  var costs = List<Integer>()  // for each event, the calls that its answer stands for
  for event in finished.events {
    costs.push(match event {
      :opened(_) => Integer.from_int(0)
      :reused(_, _, closed_at) => costs[closed_at]
      :closed(box, _) => {
        var cost = Integer.from_int(1)
        for at in box.answered_at {
          cost = Operator.add.apply(cost, costs[at], longest_count) catch _ {
            return "at least 10^{longest_count}"
          }
        }

        cost
      }
    })
  }

  with_commas(costs[costs.size - 1].decimal())
}

fn with_commas(digits: Str) -> Text {
  var grouped = ""
  for position, digit in digits.char_list() {
    if position > 0 and (digits.size - position) % 3 == 0 { grouped.add(",") }
    grouped.push_char(digit)
  }

  grouped
}
