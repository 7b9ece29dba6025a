import big { Integer }
import ./lettering { text_width }

fn words_for(outcome: Verdict) -> List<Text> {
  footer = Footer(outcome, 0, 0, 900, Span { start: 0, end: 1 })
  for actor in footer.actors.actors {
    area = actor.last_pose().area
    expect area.x >= 0 and area.right() <= 900 and area.bottom() <= footer.area.bottom()
  }

  footer.actors.actors.filter_map(actor => if actor.figure is :words(text) { text } else { none })
}

fn chain_words(length: Int) -> List<Text> {
  chain =
    List.filled_by(length + 1, n => Call { name: "f", arguments: [Integer.from_int(n % length)] })
  words_for(Verdict { headline: "", detail: "", chain }).filter(text => text != "→")
}

test "a long answer is written in full" {
  headline = "f(9) = " + "1234567890".repeat(50)
  expect words_for(Verdict { has_answer: true, headline, detail: "" }).join("") == headline
}

test "a chain is shown in order, and a very long one loses its middle" {
  expect chain_words(3) == ["f(0)", "f(1)", "f(2)", "f(0)"]
  expect chain_words(59).size == 60
  long = chain_words(1000)
  expect (long[0], long[15], long[30]) == ("f(0)", "971 more calls", "f(0)")
}

test "an answer that's made smaller to fit its line keeps its last digits on that line" {
  headline = "f(49) = 608281864034267560872252163321295376887552831379210240000000000"
  expect words_for(Verdict { has_answer: true, headline, detail: "" }) == [headline]
}

type Length = Int where 1 <= it <= 300
type Width = Int where 600 <= it <= 1400

test "an answer is split only where a line is full at the smallest size" (
  length: Length,
  width: Width,
) {
  outcome = Verdict { has_answer: true, headline: "7".repeat(length), detail: "" }
  actors = Footer(outcome, 0, 0, width, Span { start: 0, end: 1 }).actors.actors
  lines = actors.filter(actor => actor.figure is :words(_)).map(actor => actor.last_pose().area)
  expect lines.all(line => line.right() <= width)
  for line in lines[..lines.size - 1] {
    expect line.height == 15 and line.right() + text_width("7", 15) > width
  }
}
