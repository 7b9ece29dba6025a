import ./samples { Tangle, definition_of, question_of, run_text, stairs }

fn lines_for(text: Str) -> List<Text> {
  (definition, question) = (definition_of(text, max_digits: 100), question_of(text))
  of(question, runs.run_both(definition, question, 1000)).lines()
}

test "the work that was saved is counted" {
  expect lines_for("{stairs}; ways(6)") == [
    "ways(6) = 13",
    "Both runs agree. Remembering made 11 calls against 25, and opened 7 boxes against 25.",
  ]
  expect lines_for("f(n) = n; f(3)")[1]
    == "Both runs agree, after 1 call. No call was repeated, so there was nothing to save."
}

test "if only the second run finishes, the first one's calls are still counted" {
  expect lines_for("{stairs}; ways(99)") == [
    "ways(99) = 354224848179261915075",
    "Remembering took 197 calls. From scratch it would take 708,449,696,358,523,830,149.",
  ]
  expect lines_for("{stairs}; ways(300)")[1].ends_with("at least 10^40.")
}

test "the count of calls that weren't made is what making them gives" (tangle: Tangle) {
  first = run_text(tangle.text(), :from_scratch)
  if first.ending is :answered(_) {
    expect calls_from_scratch(run_text(tangle.text(), :remembering)) == first.calls.with_commas()
  }
}

test "each way of having no answer is explained" {
  expect lines_for("f(n) = f(3 - n); f(1)") == [
    "f(1) has no answer",
    "The definition is circular: f(1) depends on itself.",
    "f(1) → f(2) → f(1)",
  ]
  expect lines_for("f(1) = f(0); f(1)")[1] == "No rule covers f(0). Is a stopping case missing?"
  expect lines_for("f(n) = 1 / n; f(0)") == ["f(0) has no answer", "f(0) divides by zero."]
  expect lines_for("f(n) = 9 ^ n; f(999)")[0] == "f(999) didn't finish"
  expect lines_for("f(n) = f(n - 1); f(0)")[1].starts_with("Both runs gave up after 1,000 calls.")
}
