import ./samples { Tangle, ackermann, run_text, stairs }
import ./twins { twins }

fn outcome(finished: Run) -> Text {
  match finished.ending {
    :answered(value) => value.decimal()
    :circular(circle) => chain_of(circle).map(call => call.text()).join(" ")
    :stuck(box, _) => "stuck at {box.call.text()}"
    :out_of_calls => "out of calls"
  }
}

fn describe(event: Event) -> Text {
  match event {
    :opened(call) => "open {call.text()}"
    :closed(box, value) => "close {box.call.text()} {value}"
    :reused(call, value, _) => "reuse {call.text()} {value}"
  }
}

test "both runs count the ways to climb stairs" {
  plain = run_text("{stairs}; ways(10)", :from_scratch)
  remembered = run_text("{stairs}; ways(10)", :remembering)
  expect (outcome(plain), plain.calls) == ("89", 177)
  expect (outcome(remembered), remembered.calls) == ("89", 19)
}

test "well-known answers" {
  expect outcome(run_text("{ackermann}; a(3, 3)", each(Mode.all))) == "61"
  expect outcome(run_text("{stairs}; ways(99)", :remembering)) == "354224848179261915075"
  expect outcome(run_text("f(0) = 1; f(n) = n * f(n - 1); f(25)", :from_scratch))
    == "15511210043330985984000000"
}

test "a chain starts at the call that repeats" {
  mode = each(Mode.all)
  expect outcome(run_text("f(n) = f(n); f(1)", mode)) == "f(1) f(1)"
  expect outcome(run_text("f(n) = g(n // 2); g(n) = f(n); f(4)", mode)) == "g(0) f(0) g(0)"
}

test "a run makes exactly as many calls as it's allowed" {
  expect outcome(run_text("{stairs}; ways(10)", :from_scratch, 177)) == "89"
  stopped = run_text("{stairs}; ways(10)", :from_scratch, 176)
  expect (outcome(stopped), stopped.calls) == ("out of calls", 176)
  expect outcome(run_text("f(n) = f(n + 1); f(0)", each(Mode.all))) == "out of calls"
}

test "a call that no rule covers stops the run" {
  expect outcome(run_text("f(n) = f(n - 2) if n > 0; f(0) = 1; f(5)", each(Mode.all)))
    == "stuck at f(-1)"
}

// Plain recursion on a Tangle, with nothing from the program: no parser, no Terms and no machine.
data Model { mode: Mode, log: List<Text> = [], known: Map<Int, Int> = Map(), calls: Int = 0 }
type Circle { chain: List<Int> }

fn Model.value(edit self, tangle: Tangle, n: Int, callers: [Int]) -> Int {
  if callers.find(n) is some(first) { fail Circle { chain: callers[first..] + [n] } }
  @calls += 1
  if @mode is :remembering and @known.get(n) is some(value) {
    @log.push("reuse f({n}) {value}")
    return value
  }

  @log.push("open f({n})")
  path = callers + [n]
  value = match tangle.knots.get(n) {
    none => n
    some(:constant(constant)) => Int(constant)
    some(:difference(left, right)) => @value(tangle, left, path) - @value(tangle, right, path)
    some(:later(left, right)) => @value(tangle, samples.later_than(n, left), path)
      + 2 * @value(tangle, samples.later_than(n, right), path)
    some(:nested(inner)) => 1 + @value(tangle, @value(tangle, inner, path).floor_mod(6), path)
  }

  @log.push("close f({n}) {value}")
  @known[n] = value
  value
}

test "a run does just what plain recursion does" (tangle: Tangle, mode: Mode) {
  var model = Model { mode }
  expected = {
    "{model.value(tangle, 0, [])}"
  } catch circle {
    circle.chain.map(n => "f({n})").join(" ")
  }

  finished = run_text(tangle.text(), mode)
  expect outcome(finished) == expected
  expect finished.events.map(event => describe(event)) == model.log
  expect finished.calls == model.calls
}

test "a range makes the calls, and gives the answer, that its terms do by hand" (seed: u64) {
  pair = twins(seed)
  Log.line("{pair.with_ranges}")  // A failure shows this.
  for mode in Mode.all {
    (ranged, by_hand) = (run_text(pair.with_ranges, mode), run_text(pair.by_hand, mode))
    expect ranged == by_hand
  }
}
