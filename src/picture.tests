// These play the finished SVG, and compare what's on the screen with plain recursion.
import ./parser
import ./runs { Mode }
import ./samples { Knot, Tangle }
import ./screen { Screen, Side }
import ./storyboard { Flight, Shot, Storyboard }
import ./viewer { Movie, Shape, Trip }

// `steps` says when each run takes each of its steps.
data Show { movie: Movie, steps: List<List<Span>> }

fn show_of(text: Str, max_shown: Int, max_calls: Int = 10_000) -> Show {
  typed = parser.parse(text)
  definition = Definition { rules: typed.rules, max_digits: 100 }
  both = runs.run_both(definition, typed.question, max_calls)
  svg = draw(typed, definition, both, verdict.of(typed.question, both), max_shown, Playback {})
  first = story.beats_of(definition, both.first, max_shown, opening_pause)
  second = story.beats_of(definition, both.second, max_shown, ending_after(first).end)
  Show { movie: Movie(svg), steps: [first.map(beat => beat.span), second.map(beat => beat.span)] }
}

// The bar's gold shows past the end of its dark part. Both runs' bars are on one scale.
fn check_bar(seen: Screen, side: Side, shot: Shot, most_calls: Int) {
  [track, gold, dark] = seen.meter(side).filter(shape => shape.tag == "rect") else panic("no bar")
  expect gold.fill == palette.remembered.fill and dark.fill == palette.computed.fill
  expect gold.area.width == (track.area.width * shot.calls).ceil_div(most_calls)
  expect dark.area.width == (track.area.width * (shot.calls - shot.reused)).ceil_div(most_calls)
}

fn flier(movie: Movie, trip: Trip, time: Int) -> Shape {
  shapes = Screen(movie, time).band(0, 10_000)
  number = screen.readable(shapes).first_where(shape => shape.id == trip.id)
    else panic("a flying number can't be read")
  expect screen.card_at(shapes, number) is not none
  number
}

fn check_flight(movie: Movie, side: Side, trip: Trip, flight: Flight, step: Span) {
  (start, end) = (flier(movie, trip, trip.span.start), flier(movie, trip, trip.span.end))
  expect start.text == flight.number and trip.span.end <= step.end
  (from, to) = if flight.is_reused { (side.table, side.stage) } else { (side.stage, side.table) }
  expect Screen(movie, trip.span.start).card_under(from, start.area) == flight.from

  // A new cell is still fading in when its number gets there.
  arrival = if flight.is_reused { trip.span.end } else { step.end - 1 }
  expect Screen(movie, arrival).card_under(to, end.area) == flight.to
}

fn check_show(knots: [Knot], max_shown: Int) {
  show = show_of(samples.text_of(knots), max_shown)
  boards = Mode.all.map(mode => Storyboard(knots, mode, max_shown))
  sides = Screen(show.movie, 0).sides()
  expect sides.map(side => side.heading.text) == ["1. From scratch", "2. Remembering answers"]
  expect sides[0].stage.right() < sides[1].stage.x and sides[0].stage.y == sides[1].stage.y

  trips = show.movie.trips()
  for position, side in sides {
    (steps, shots) = (show.steps[position], boards[position].shots)
    waiting = Screen(show.movie, steps[0].start - 1).frame(side)
    expect (waiting.row, waiting.counter) == ("f(0)", "0 calls") and waiting.table.is_empty()

    expect steps.size == shots.size
    for at, shot in shots {
      seen = Screen(show.movie, steps[at].end - 1)
      expect seen.frame(side) == shot.frame
      check_bar(seen, side, shot, boards[0].calls)

      flying = trips.filter(trip => steps[at].start <= trip.span.start < steps[at].end)
      expect flying.size == if shot.flight is none { 0 } else { 1 }
      if shot.flight is some(flight) {
        check_flight(show.movie, side, flying[0], flight, steps[at])
      }
    }
  }
}

type ShownLimit = Int where 1 <= it <= 16

test "after every step, each side shows what plain recursion has done" (
  tangle: Tangle,
  max_shown: ShownLimit,
) {
  check_show(tangle.knots, max_shown)
}

test "so it does with negative answers, reused ones and skipped calls" {
  knots: List<Knot> = [
    :difference(1, 2),
    :nested(3),
    :later(0, 1),
    :difference(4, 5),
    :constant(-7),
    :constant(2),
  ]
  check_show(knots, each(1, 4, 200))
}

test "so it does when boxes nest deeply" {
  check_show(List.filled_by(36, n => if n % 2 == 0 { Knot.later(1, 0) } else { :constant(3) }), 200)
}

test "so it does when the tables scroll" { check_show(List.filled(14, Knot.later(0, 1)), 30) }
