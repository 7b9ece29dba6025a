import ./samples { definition_of, run_text, stairs }
import ./story

// Plays a run, and lists the paints that each rule's card goes through.
fn paints_of(text: Str) -> List<List<Paint>> {
  definition = definition_of(text, max_digits: 100)
  run = run_text(text, :from_scratch)
  var legend = Legend(definition, 0, 0, 1000)
  legend.follow(story.beats_of(definition, run, 100, 0), run.ending, Span {
    start: 900_000,
    end: 901_000,
  })

  legend.cards.map(card => legend.actors.actors[card].moves.map(move => move.pose.paint))
}

test "only the rule in use lights up" {
  expect paints_of("{stairs}; ways(1)") == [[], [], [palette.in_use, palette.plain]]
}

test "only the rules in a circle end up red" {
  paints = paints_of("f(n) = g(0) + g(n); g(0) = 1; g(n) = h(n); h(n) = g(n); f(1)")
  expect paints.map(each_rule => each_rule.last() == palette.stopped) == [false, false, true, true]
}
