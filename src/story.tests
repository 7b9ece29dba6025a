import ./samples { Tangle, catalan, definition_of, run_text, stairs }

fn told(text: Str, mode: Mode, max_shown: Int) -> Text {
  actions = beats_of(definition_of(text), run_text(text, mode), max_shown, 0)
    .map(beat => match beat.action {
      :open(call) => "{call.text()}["
      :close(_, value) => "]={value}"
      :reuse(call, value) => "{call.text()}:{value}"
      :skip(call, some(value)) => "{call.text()}>>{value}"
      :skip(call, none) => "{call.text()}>>"
      :skip_range(skip) => ">>{skip.row.answered}{skip.unfinished?.text() else ""}"
      :fold(_, row) => "<{row.pieces[0].text}>"
    })

  actions.join(" ")
}

test "a short run is told in full" {
  expect told("{stairs}; ways(3)", :remembering, 9)
    == "ways(3)[ ways(2)[ ways(1)[ ]=1 ways(0)[ ]=1 ]=2 ways(1):1 ]=3"
}

test "a long run skips calls, but closes every box that it opened" {
  expect told("{stairs}; ways(9)", :from_scratch, 4)
    == "ways(9)[ ways(8)[ ways(7)>>21 ways(6)>>13 ]=34 ways(7)>>21 ]=55"
  expect told("f(n) = f(n + 1); f(0)", :from_scratch, 2) == "f(0)[ f(1)[ f(2)>>"
}

test "the beats cover every event once, in order of time" (
  tangle: Tangle,
  mode: Mode,
  limit: samples.Spot,
) {
  run = run_text(tangle.text(), mode)
  var next_event = 0, time = 700
  for beat in beats_of(definition_of(tangle.text()), run, limit + 1, 700) {
    expect beat.first_event == next_event and beat.end_event > next_event
    expect beat.span.start == time and beat.span.end > time
    next_event = beat.end_event
    time = beat.span.end
  }

  expect next_event == run.events.size
}

test "a rule with many calls opens few boxes" {
  calls = List.filled_by(300, n => "f(n - {n + 1})").join(" + ")
  text = "f(n) = 1 if n < 1; f(n) = {calls}; f(5)"
  expect beats_of(definition_of(text), run_text(text, :remembering), 200, 0).size == 302
}

test "a long range folds each term as it finishes" {
  expect told("f(n) = sum(g(k) for k = 1 to n); g(n) = n; f(9)", :from_scratch, 200)
    .starts_with("f(9)[ g(1)[ ]=1 <1> g(2)[ ]=2 <3> g(3)[ ]=3 <6> g(4)[")
  expect told("f(n) = sum(k for k = 1 to n); f(100)", :from_scratch, 200) == "f(100)[ <5050> ]=5050"
  expect told("f(n) = sum(k for k = 1 to n); f(8)", :from_scratch, 200) == "f(8)[ ]=36"
}

test "once enough calls have been written, the rest of a range is one beat" {
  text = "f(n) = sum(g(k) for k = 1 to n) + g(0); g(n) = n"
  expect told("{text}; f(1000)", each(Mode.all), 11)
    == "f(1000)[ g(1)[ ]=1 <1> g(2)[ ]=2 <3> g(3)[ ]=3 <6> >>1000 g(0)>>0 ]=500500"
  expect told("{text}; f(3)", each(Mode.all), 4) == "f(3)[ >>3 g(0)>>0 ]=6"
}

test "the rest of a range is one beat even if the run stops in it" {
  text = "f(n) = sum(g(k) for k = 1 to n); g(n) = 1 // (n - 50); f(99)"
  expect told(text, :from_scratch, 1) == "f(99)[ >>49g(50)"
  expect told("f(n) = sum(f(k) for k = 1 to n); f(k) = 1 if k < 20; f(20)", :remembering, 1)
    == "f(20)[ >>19"
}

test "calls that aren't shown yet don't use up the limit" {
  expect told("{catalan}; C(100)", :remembering, 40)
    .starts_with("C(100)[ C(0)[ ]=1 C(99)[ C(0):1 C(98)[ >>")
}

test "a run starts slowly and speeds up" {
  text = "{stairs}; ways(9)"
  beats = beats_of(definition_of(text), run_text(text, :from_scratch), 200, 0)
  lengths = beats.map(beat => beat.span.end - beat.span.start)
  expect lengths.reversed().is_sorted() and (lengths.first(), lengths.last()) == (1100, 200)
}
