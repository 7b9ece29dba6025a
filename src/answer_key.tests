import ./parser
import ./runs
import ./samples { Tangle, definition_of, question_of, run_text, stairs }
import ./weaver

fn key_for(text: Str, max_calls: Int = 10_000) -> Text {
  var key = List<u8>()
  events = run_text(text, :remembering, max_calls).events
  write(question_of(text), events, line => key.extend(line))
  key.into_text() else panic("a key is text")
}

test "each call has one line, in the order that they answered" {
  expect key_for("{stairs}; ways(3)")
    == "Answers for ways(3)\nways(1) = 1\nways(0) = 1\nways(2) = 2\nways(3) = 3\n"
}

test "numbers are written in full, with a plain minus and no grouping" {
  call = "f(-12345678901234567890, 1000)"
  expect key_for("f(n, k) = n * k; f(−12345678901234567890,01000)")
    == "Answers for {call}\n{call} = -12345678901234567890000\n"
}

test "a run that stops has what was worked out by then, which may be nothing" {
  expect key_for("f(n) = f(n); f(1)") == "Answers for f(1)\n"
  expect key_for("g(n) = n; f(n) = g(n) + {each("f(n)", "1 / 0", "9 ^ 9999")}; f(1)")
    == "Answers for f(1)\ng(1) = 1\n"
  expect key_for("{stairs}; ways(3)", max_calls: 4)
    == "Answers for ways(3)\nways(1) = 1\nways(0) = 1\nways(2) = 2\n"
}

// Reads the key as a tutor would, and asks for each of its calls afresh, with the same limits.
fn check_against_asking(text: Str, max_calls: Int) {
  var above = List<Text>()
  for line in key_for(text, max_calls).lines()[1..] {
    (call, some(answer)) = line.cut_text(" = ") else panic("a line has a call and its answer")
    question = parser.parse(text, ask: call).question
    asked = runs.run(definition_of(text), question, :remembering, max_calls)
    expect asked.ending is :answered(value) and value.decimal() == answer
    expect not above.has(call)
    for event in asked.events[1..] {
      if event is :opened(needed) { expect above.has(needed.text()) }
    }

    above.push(call)
  }
}

test "each line is what asking gives, is listed once, and comes after the calls that it needs" (
  tangle: Tangle,
) {
  check_against_asking(tangle.text(), max_calls: each(5, 100))
}

test "a key agrees with asking for several functions of several numbers, with ranges" (seed: u64) {
  sketch = weaver.weave(seed, has_ranges: true)
  check_against_asking(sketch.text(), sketch.limits.calls)
}
