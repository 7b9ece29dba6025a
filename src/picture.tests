// These play the finished SVG, and compare what's on the screen with plain recursion.
import ./font
import ./parser
import ./runs { Mode }
import ./samples { Knot, Tangle, definition_of, sketch_of }
import ./screen { Screen, Side }
import ./sketch { Ask, Flaw, Limits, Line, Part, Sign, Sketch }
import ./storyboard { Flight, Shot, Storyboard, label }
import ./viewer { Movie, Shape, Trip }
import ./weaver { weave }

// `steps` says when each run takes each of its steps.
data Show { movie: Movie, steps: List<List<Span>> }

const long_after = 10_000_000

fn show_of(
  text: Str,
  max_shown: Int,
  playback: Playback = Playback {},
  limits: Limits = Limits {},
) -> Show {
  typed = parser.parse(text)
  definition = definition_of(text, limits.digits)
  both = runs.run_both(definition, typed.question, limits.calls)
  svg = draw(typed, definition, both, verdict.of(typed.question, both), max_shown, playback)
  first = story.beats_of(definition, both.first, max_shown, opening_pause)
  second = story.beats_of(definition, both.second, max_shown, ending_after(first).end)
  Show { movie: Movie(svg), steps: [first.map(beat => beat.span), second.map(beat => beat.span)] }
}

// The bar's gold shows past the end of its dark part. Both runs' bars are on one scale.
fn check_bar(seen: Screen, side: Side, shot: Shot, most_calls: Int) {
  [track, gold, dark] = seen.meter(side).filter(shape => shape.tag == "rect") else panic("no bar")
  expect gold.fill == palette.remembered.fill and dark.fill == palette.computed.fill
  expect gold.area.width == (track.area.width * shot.calls).ceil_div(most_calls)
  expect dark.area.width == (track.area.width * (shot.calls - shot.reused)).ceil_div(most_calls)
}

fn flier(movie: Movie, trip: Trip, time: Int) -> Shape {
  shapes = Screen(movie, time).band(0, 10_000)
  number = screen.readable(shapes).first_where(shape => shape.id == trip.id)
    else panic("a flying number can't be read")
  expect screen.card_at(shapes, number) is not none
  number
}

fn check_flight(movie: Movie, side: Side, trip: Trip, flight: Flight, step: Span) {
  (start, end) = (flier(movie, trip, trip.span.start), flier(movie, trip, trip.span.end))
  expect start.text == flight.number and trip.span.end <= step.end
  (from, to) = if flight.is_reused { (side.table, side.stage) } else { (side.stage, side.table) }
  expect Screen(movie, trip.span.start).card_under(from, start.area) == flight.from

  // A new cell is still fading in when its number gets there.
  arrival = if flight.is_reused { trip.span.end } else { step.end - 1 }
  expect Screen(movie, arrival).card_under(to, end.area) == flight.to
}

// The most calls that a Tangle can make. A map of many more leaves out those that are too narrow.
const most_in_a_tangle = 127

const most_labeled_rows = 19
const longest_chain_with_arrow = 14

// Both maps have the shape of the `first` run.
fn check_map(seen: Screen, side: Side, board: Storyboard, first: Storyboard) {
  map = seen.map(side)
  cards = map.filter(shape => shape.tag == "rect")
  (cover, tiles) = (cards[0], cards[1..])
  expect tiles.all(tile => screen.encloses(cover.area, tile.area))
  if first.branches.all(branch => branch.depth < most_labeled_rows) {
    expect screen.texts(screen.readable(map)).first() == label(board.branches[0].call)
  }

  if first.calls > most_in_a_tangle { return }

  rows = Set.of(tiles.map(tile => tile.area.y)).keys().sorted()
  expect tiles.map(tile => (rows.find(tile.area.y) else -1, tile.fill == palette.remembered.fill))
    == board.branches.map(branch => (branch.depth, branch.is_reused))
  for words in screen.readable(map) {
    at = tiles.find_where(tile => screen.has_point(tile.area, words.area)) else panic("no tile")
    call = board.branches[at].call
    expect words.text.trim_prefix(call.name) == label(call).trim_prefix(call.name)
  }
}

fn check_stop(seen: Screen, side: Side, board: Storyboard) {
  (chain, culprits) =
    (board.chain().map(call => label(call)), board.culprits().map(call => label(call)))
  titles = seen.titles(side)
  expect screen.texts(titles) == board.shots[board.shots.size - 1].frame.boxes

  // The camera doesn't pull back for a long circle, so a box that fills the view hides the rest.
  boxes = seen.boxes(side)
  hidden = if chain.size > longest_chain_with_arrow { seen.backdrop(side) } else { 0 }
  expect boxes[hidden..].map(box => box.fill == palette.stopped.fill)
    == titles[hidden..].map(title => culprits.has(title.text))

  // An arrow leads from the call that repeats to the title of its box.
  scene = seen.scene(side.stage)
  arrows = scene.filter(shape => shape.class == "arrow").map(shape => shape.area)
  has_arrow = 0 < chain.size <= longest_chain_with_arrow and not board.ends_in_a_skip
  expect arrows.size == if has_arrow { 1 } else { 0 }
  for arrow in arrows {
    start = Rect { ..arrow, x: arrow.right(), y: arrow.bottom() }
    chip = scene.last_where(card => card.tag == "rect" and screen.has_point(card.area, start))
    expect chip?.fill == palette.culprit.fill
    on_chip = screen.readable(scene).filter(text => screen.card_at(scene, text)?.id == chip?.id)
    expect screen.texts(on_chip) == [chain[0]]
    expect titles.first_where(title => title.area.y == arrow.y)?.text == chain[0]
    view = scene[0].window.view
    expect screen.has_point(view, arrow) and screen.has_point(view, start)
  }
}

fn check_ending(movie: Movie, sketch: Sketch, boards: [Storyboard]) {
  seen = Screen(movie, long_after)
  for position, side in seen.sides() {
    board = boards[position]
    (last, frame) = (board.shots[board.shots.size - 1].frame, seen.frame(side))
    expect (frame.counter, frame.table) == (last.counter, last.table)
    expect frame.caption == board.last_caption()
    if board.answer is none { check_stop(seen, side, board) }
    if boards[0].answer is none {
      expect seen.map(side).is_empty()
    } else {
      check_map(seen, side, board, boards[0])
    }
  }

  (headline, detail) = storyboard.summary(boards[0], boards[1])
  chain = boards[1].chain().map(call => label(call))
  expect seen.footer().filter(text => text != "→") == [headline, detail] + chain
  expect seen.footer().count(text => text == "→") == max(chain.size - 1, 0)
  expect Set.of(seen.rules_in(palette.stopped.fill))
    == Set.of(sketch.rules_for(boards[1].culprits()))
  expect seen.band(0, Int.max_value()).all(shape => screen.encloses(shape.window.view, shape.area))

  title = "What is {label(sketch.question)}?"
  expect screen.texts(seen.shapes.filter(shape => shape.class == "title")) == [title]
  expect movie.text_of("title") == title and movie.text_of("desc") == "{headline}. {detail}"
}

fn check_show(sketch: Sketch, max_shown: Int) {
  show = show_of(sketch.text(), max_shown, limits: sketch.limits)
  boards = Mode.all.map(mode => Storyboard(sketch, mode, max_shown))
  sides = Screen(show.movie, 0).sides()
  expect sides.map(side => side.heading.text) == ["1. From scratch", "2. Remembering answers"]
  expect sides[0].stage.right() < sides[1].stage.x and sides[0].stage.y == sides[1].stage.y

  check_ending(show.movie, sketch, boards)

  trips = show.movie.trips()
  for position, side in sides {
    (steps, shots) = (show.steps[position], boards[position].shots)
    waiting = Screen(show.movie, steps[0].start - 1).frame(side)
    expect waiting.row == label(sketch.question).replace(" ", "")
    expect waiting.counter == "0 calls" and waiting.table.is_empty()

    expect steps.size == shots.size
    for at, shot in shots {
      seen = Screen(show.movie, steps[at].end - 1)
      expect seen.frame(side) == shot.frame
      check_bar(seen, side, shot, boards[0].calls)
      check_prose_fits(seen)

      flying = trips.filter(trip => steps[at].start <= trip.span.start < steps[at].end)
      expect flying.size == if shot.flight is none { 0 } else { 1 }
      if shot.flight is some(flight) {
        check_flight(show.movie, side, flying[0], flight, steps[at])
      }
    }
  }
}

type ShownLimit = Int where 1 <= it <= 16

test "after every step, and at the end, each side shows what plain recursion has done" (
  tangle: Tangle,
  max_shown: ShownLimit,
) {
  check_show(sketch_of(tangle.knots), max_shown)
}

test "the screen follows plain recursion for several functions of several numbers" (
  seed: u64,
  max_shown: ShownLimit,
) {
  sketch = weave(seed)
  Log.line("{sketch.text()}")  // A failure shows this.
  check_show(sketch, max_shown)
}

fn kind_of_ending(sketch: Sketch) -> Text {
  second = Storyboard(sketch, :remembering, 8)
  match second.stop {
    none => if second.reused > 0 { "reused" } else { "answered" }
    some(:circle(_)) => "circle"
    some(:no_rule(_)) => "no rule"
    some(:flawed(_, flaw)) => flaw.name
    some(:gave_up) => "gave up"
  }
}

const flaws_of_ranges: List<Flaw> = [:too_wide, :no_min, :no_max]

// A quick run draws few cases, so these are always tried.
test "the screen follows plain recursion for a set of formulas that end in every way" {
  var endings = Set<Text>()
  for seed in u64(0)..200 {
    sketch = weave(seed)
    check_show(sketch, 8)
    endings.add(kind_of_ending(sketch))
  }

  expect endings.size == 5 + Flaw.all.size - flaws_of_ranges.size
}

type RangeShownLimit = Int where 1 <= it <= 60

test "the screen follows plain recursion with ranges" (seed: u64, max_shown: RangeShownLimit) {
  set_time_limit(120s)
  sketch = weave(seed, has_ranges: true)
  Log.line("{sketch.text()}")  // A failure shows this.
  check_show(sketch, max_shown)
}

test "the screen follows plain recursion for a set of ranges that end in every way" {
  set_time_limit(120s)
  var endings = Set<Text>(), said = List<Text>()
  for seed in u64(0)..200 {
    (sketch, max_shown) = (weave(seed, has_ranges: true), [1, 12, 24, 60][Int(seed) % 4])
    check_show(sketch, max_shown)
    endings.add(kind_of_ending(sketch))
    said.append(Storyboard(sketch, :remembering, max_shown).shots.map(shot => shot.frame.caption))
  }

  expect endings.size == 5 + Flaw.all.size
  for words in ["folds", "the rest of the range"] {
    expect said.count(caption => caption.contains(words)) > 50
  }
}

test "the screen follows plain recursion with negative answers, reused ones and skipped calls" {
  knots: List<Knot> = [
    :difference(1, 2),
    :nested(3),
    :later(0, 1),
    :difference(4, 5),
    :constant(-7),
    :constant(2),
  ]
  check_show(sketch_of(knots), each(1, 4, 200))
}

test "the screen follows plain recursion with a circle that's inside other boxes" {
  knots: List<Knot> = [:later(0, 1), :difference(4, 2), :nested(4), :nested(1), :constant(3)]
  check_show(sketch_of(knots), each(1, 5, 200))
}

test "the screen follows plain recursion when boxes nest deeply" {
  knots = List.filled_by(36, n => if n % 2 == 0 { Knot.later(1, 0) } else { :constant(3) })
  check_show(sketch_of(knots), 200)
}

test "the screen follows plain recursion where a map loses its labels, and a circle its arrow" {
  (length, last) =
    each((18, Knot.constant(1)), (19, :constant(1)), (12, :nested(0)), (13, :nested(0)))
  var sketch = sketch_of(List.filled(length, Knot.constant(0)) + [last])
  for n in 0..length { sketch.lines[n + 1].body = :call("f", [:number(n + 1)]) }
  check_show(sketch, 200)
}

test "the screen follows plain recursion when the tables scroll" {
  check_show(sketch_of(List.filled(14, Knot.later(0, 1))), 30)
}

test "the screen follows plain recursion when one run or both give up" {
  limits = Limits { calls: each(3, 13, 24) }
  check_show(Sketch { ..sketch_of(List.filled(5, Knot.later(0, 1))), limits }, each(2, 200))
}

// This is f(n, k, m) = g(m, n) + 1, where g(n, k) is n and k with the sign between them.
fn relay(sign: Sign, take arguments: List<Int>) -> Sketch {
  outer: Part = :operation(:call("g", [:letter(2), :letter(0)]), :plus, :number(1))
  inner: Part = :operation(:letter(0), sign, :letter(1))
  Sketch {
    question: Ask { name: "f", arguments },
    lines: [
      Line { name: "f", argument_count: 3, case: :general, body: outer },
      Line { name: "g", argument_count: 2, case: :general, body: inner },
    ],
    limits: Limits { digits: 18 },
  }
}

test "the screen follows plain recursion when a call can't be worked out" {
  (sign, n) = each((Sign.over, 0), (:over, 2), (:power, -1), (:power, 99))
  check_show(relay(sign, [n, 5, 7]), each(1, 200))
}

test "the screen follows plain recursion with numbers that lose their middles" {
  check_show(relay(:minus, [-123_456_789_012_345, 5, 9_876_543_210_987_654]), each(1, 200))
}

fn ending_of(text: Str) -> Screen { Screen(show_of(text, 6).movie, long_after) }
fn captions(seen: Screen) -> List<Text> { seen.sides().map(side => seen.caption(side)) }

test "if only the second run finishes, its answer stands, and there are no maps" {
  seen = ending_of("{samples.stairs}; ways(30)")
  expect captions(seen) == ["Gave up after 2,000 calls", "Finished with 1346269, after 59 calls"]
  expect seen.footer()
    == ["ways(30) = 1346269", "Remembering took 59 calls. From scratch it would take 2,692,537."]
  expect seen.sides().all(side => seen.map(side).is_empty())
}

test "only the call that can't be worked out, and its rule, turn red" {
  seen = ending_of("f(n) = 1 + g(n - 1); g(n) = 6 / n; f(1)")
  expect captions(seen) == List.filled(2, "Stopped: g(0) can't be worked out")
  expect seen.footer() == ["f(1) has no answer", "g(0) divides by zero."]
  expect seen.rules_in(palette.stopped.fill) == ["g(n) = 6 / n"]
  for side in seen.sides() {
    expect seen.boxes(side).map(box => box.fill == palette.stopped.fill) == [false, true]
  }
}

test "a circle that's too long for an arrow still has its chain shown" {
  seen = Screen(show_of("f(n) = f((n + 1) mod 20); f(0)", 200).movie, long_after)
  expect seen.footer()[2..].filter(text => text != "→") == List.filled_by(21, n => "f({n % 20})")
  for side in seen.sides() { expect seen.row(side) == "f(0)" }
}

test "in a deep circle, each box that can be seen is red, and is inside its caller's" {
  seen = Screen(show_of("f(n) = f((n + 1) mod 30); f(0)", 200).movie, long_after)
  for side in seen.sides() {
    boxes = seen.boxes(side)[seen.backdrop(side)..]
    expect boxes.count(box => box.fill != palette.stopped.fill) == 0
    for at in 1..boxes.size { expect screen.encloses(boxes[at - 1].area, boxes[at].area) }
  }
}

test "a loop plays all of the animation, rests on the ending, and then plays it again" {
  text = "{samples.stairs}; ways(3)"
  (once, looped) =
    (show_of(text, 200).movie, show_of(text, 200, Playback { is_looping: true }).movie)
  period = looped.period else panic("the loop has no clock")
  expect once.shapes_at(period - 5000) == once.shapes_at(long_after)
  for time in 0..period by 700 {
    expect looped.shapes_at(period + time) == once.shapes_at(time)
  }
}

test "there are maps of a run that goes 32 calls deep, and of none that's deeper" {
  (question, has_maps) = each((31, true), (32, false))
  seen = ending_of("f(0) = 1; f(n) = f(n - 1); f({question})")
  for side in seen.sides() { expect seen.map(side).is_empty() != has_maps }
}

test "a crowded second map has the rows that its run went down, and its reused answers in gold" {
  rules = "ones(0) = 0; ones(n) = n mod 2 + ones(n // 2); total(n) = sum(ones(k) for k = 1 to n)"
  limits = Limits { calls: 100_000 }
  seen = Screen(show_of("{rules}; total(255)", 6, limits: limits).movie, long_after)
  expect seen.footer()[1].contains("Remembering made 511 calls against 2,049")

  tiles = seen.map(seen.sides()[1]).filter(shape => shape.tag == "rect")[1..]
  (top, row_height) = (tiles[0].area.y, tiles[1].area.y - tiles[0].area.y)
  last_rows = tiles.map(tile => (tile.area.bottom() - top).ceil_div(row_height))
  expect Set.of(last_rows) == Set.of([1, 2, 3])

  gold = tiles.filter(tile => tile.fill == palette.remembered.fill)
  expect gold.size == 254
  expect gold.all(tile => (tile.area.center_y() - top).ceil_div(row_height) == 3)
}

test "a call has the same color in both maps" {
  seen = ending_of("{samples.stairs}; ways(4)")
  colors = seen.sides().map(side => {
    map = seen.map(side)
    tiles = screen.readable(map).map(words => (words.text, screen.card_at(map, words)?.fill))
    Set.of(tiles.filter(tile => tile.1 != palette.remembered.fill))
  })

  expect colors[0] == colors[1] and colors[0].size == 5
}

test "the title is the first line's comment, or else the question" {
  (text, title) = each(("# Stairs\n", "Stairs"), ("", "What is f(−2)?"))
  shapes = ending_of("{text}f(n) = n; f(-2)").shapes
  expect screen.texts(shapes.filter(shape => shape.class == "title")) == [title]
}

// Checks the title, the captions and the summary, which are in the viewer's own font.
fn check_prose_fits(seen: Screen) {
  sides = seen.sides()
  for text in seen.band(0, Int.max_value()) {
    if text.tag != "text" or text.class is not "title" | "" { continue }
    side = sides.last_where(
      side => side.stage.x <= text.area.x and side.stage.y < text.area.y < side.table.y
    )
    expect (text.text, font.right_end(text) <= (side else sides[1]).stage.right())
      == (text.text, true)
  }
}

type Repeats = Int where 1 <= it <= 40

test "a title is all in view, whatever its letters" (picks: [u8; 5], repeats: Repeats) {
  word = picks.map(pick => "{font.chars[Int(pick) % font.chars.size]}").join("")
  check_prose_fits(ending_of("# {word.repeat(repeats)}?\nf(n) = n; f(1)"))
}

test "a title or a sentence with a long run of any one letter is all in view" {
  run = "{each(font.chars)}".repeat(each(45, 130))
  name = if run.bytes.all(byte => byte.is_letter() or byte.is_digit()) { "f{run}" } else { "f" }
  check_prose_fits(ending_of("# {run}?\n{name}(n) = 1 / n; {name}(0)"))
}

const choose = "C(n, 0) = 1; C(n, k) = n * C(n - 1, k - 1) / k; C(5, 2)"

test "a box has each of its call's numbers where its letter was" {
  show = show_of(choose, 200)
  for position, steps in show.steps {
    seen = Screen(show.movie, steps[0].end - 1)
    expect seen.row(seen.sides()[position]) == "5×C(4,1)/2"
  }
}

test "a negative answer's card has no brackets, and is read as one number" {
  text = "g(n) = -3; f(n) = g(n) ^ 2; f(1)"
  show = show_of(text, 200)
  for position, steps in show.steps {
    seen = Screen(show.movie, steps[2].end - 1)
    expect seen.row(seen.sides()[position]) == "−3^2"
  }

  expect ending_of(text).footer()[0] == "f(1) = 9"
}

test "the table keeps a call's numbers in their order" {
  seen = ending_of(choose)
  expect seen.footer()[0] == "C(5, 2) = 10"
  expect seen.frame(seen.sides()[1]).table == ["C(3, 0) = 1", "C(4, 1) = 4", "C(5, 2) = 10"]
}

test "a tile that's too narrow for the call's name keeps its numbers in their order" {
  seen = ending_of(
    "paths(n, 0) = 1; paths(0, k) = 1; paths(n, k) = paths(n - 1, k) + paths(n, k - 1); paths(3, 2)"
  )

  expect seen.footer()[0] == "paths(3, 2) = 10"
  for side in seen.sides() {
    narrow = screen.readable(seen.map(side)).filter(words => words.text.starts_with("("))
    expect narrow.max_by(words => words.area.x)?.text == "(3, 0)"
  }
}

// Lists the texts that the camera shows of a stage.
fn in_view(seen: Screen, side: Side) -> List<Text> {
  words = screen.readable(seen.scene(side.stage))
  screen.texts(words.filter(text => screen.has_point(text.window.view, text.area)))
}

test "in a range that's wider than the stage, the running result and the call being made are in view" {
  rule = "f(n) = 2 * sum(1000000 * weight(k mod 5) - weight(-k) for k = 1 to n)"
  show = show_of("{rule}; weight(n) = n; f(12)", 200)
  terms = List.filled_by(13, k => 1_000_000 * (k % 5) + k)
  for position, steps in show.steps {
    var folds = 0
    for step in steps {
      seen = Screen(show.movie, step.end - 1)
      side = seen.sides()[position]
      (subject, some(verb)) = seen.caption(side).cut(' ') else panic("a caption is a sentence")
      if verb == "opens a box" { expect in_view(seen, side).has(subject) }
      if verb.starts_with("folds") {
        folds += 1
        expect in_view(seen, side).has("{terms[1..folds + 1].sum()}")
      }
    }

    expect folds == 12
  }
}

test "if a run stops deep in a range that's skipped, the call that it was making is in view" {
  (term, last_words) = each(("g(k)", "g(500)"), ("f(k mod 500)", "f(0)"))
  seen = ending_of("f(0) = sum({term} for k = 1 to 999); f(n) = n; g(n) = 1 // (n - 500); f(0)")
  for side in seen.sides() {
    expect seen.row(side).contains("+{last_words}+") and in_view(seen, side).has(last_words)
  }
}
