import ./cast { Figure, Move, Paint }
import ./geometry { Span }
import ./viewer { Movie, Shape }

fn pose_at(x: Int) -> Pose {
  Pose { area: Rect { x, y: 0, width: 10, height: 10 }, paint: Paint { fill: 0xFF, stroke: 0 } }
}

fn moving_card() -> Cast {
  var actors = Cast {}
  card = actors.add(:card, pose_at(0), 1000)
  actors.move(card, pose_at(30), Span { start: 1500, end: 2000 })
  actors.move(card, pose_at(50), Span { start: 2000, end: 3000 })
  actors
}

test "only what changes is animated, and the element rests in its last pose" {
  svg = Playback {}.draw(moving_card()).xml()
  expect svg.count("<animate") == 1 and svg.contains("<rect x='50'")
  expect svg.contains("begin='1000ms' dur='2000ms' values='0;0;30;50' keyTimes='0;0.25;0.5;1'")
  expect svg.contains("to='none' begin='0ms' dur='1000ms'")
}

test "an actor that leaves is hidden outside its lifetime" {
  var actors = moving_card()
  actors.remove(0, 4000)
  svg = Playback { speed: 2.0, is_looping: true }.draw(actors).xml()
  expect svg.starts_with("<g display='none'>")
  expect svg.contains("to='inline' begin='show.begin+500ms' dur='1500ms'")
}

test "text can't become markup" {
  var actors = Cast {}
  _ = actors.add(:words("<b>&"), pose_at(0), 0)
  expect Playback {}.draw(actors).xml().contains(">&lt;b&gt;&amp;</text>")
}

// A pose in steps that are wide enough for the point halfway between two poses to be whole.
data CoarsePose {
  x: Step,
  y: Step,
  width: Step,
  height: Step,
  fill: Step,
  stroke: Step,
  opacity: Step,
}

type Step = Int where 0 <= it <= 5

// Times are in tenths of a second. A move that takes no time is a jump.
data Stride { wait: Step, length: Step, to: CoarsePose }
data ActorPlan { enters: Step, first: CoarsePose, strides: Strides, stays: Step? }
type Strides = List<Stride> where it.size <= 4

fn CoarsePose.pose(self) -> Pose {
  Pose {
    area: Rect { x: 8 * @x - 16, y: 12 * @y - 24, width: 20 * @width, height: 4 * @height },
    paint: Paint { fill: 0x020406 * @fill, stroke: 0x200802 * @stroke },
    opacity: 20 * @opacity,
  }
}

fn ActorPlan.actor(self, take figure: Figure) -> Actor {
  var actor = Actor { figure, enters: 100 * @enters, first: @first.pose() }
  for stride in @strides {
    start = actor.last_change() + 100 * stride.wait
    actor.move(stride.to.pose(), Span { start, end: start + 100 * stride.length })
  }

  actor.leaves = @stays.map(stays => actor.last_change() + 100 * stays)
  actor
}

// Says what one measure of an actor is at a time, if it moves at a steady speed.
fn measured(actor: Actor, time: Int, measure: fn(Pose) -> Int) -> Int {
  var value = measure(actor.first)
  for move in actor.moves {
    if time < move.span.start { break }
    (start, end, target) = (move.span.start, move.span.end, measure(move.pose))
    value = if time >= end {
      target
    } else {
      value + (target - value) * (time - start) / (end - start)
    }
  }

  value
}

fn check_shape(shape: Shape, actor: Actor, time: Int) {
  area = Rect {
    x: measured(actor, time, pose => pose.area.x),
    y: measured(actor, time, pose => pose.area.y),
    width: measured(actor, time, pose => pose.area.width),
    height: measured(actor, time, pose => pose.area.height),
  }

  fill = measured(actor, time, pose => pose.paint.fill)
  anchor = Rect { ..area, y: area.center_y(), width: 0 }
  expect shape.opacity == measured(actor, time, pose => pose.opacity)
  match actor.figure {
    :card => {
      expect (shape.tag, shape.area) == ("rect", area) and shape.fill == fill
      expect shape.stroke == measured(actor, time, pose => pose.paint.stroke)
    }
    :words(text) => {
      expect shape.class == "words" and shape.text == text and shape.fill == fill
      expect shape.area == Rect { ..anchor, x: area.center_x() }
    }
    :sentence(text) => expect shape.class == ""
      and shape.text == text
      and shape.fill == fill
      and shape.area == anchor
    :arrow | :camera => expect shape.class == "arrow" and shape.area == actor.last_pose().area
  }
}

// Lists the start, the middle and the end of each move, and a time long after the last.
fn key_times(actor: Actor) -> List<Int> {
  moves = actor.moves.flat_map(move => [
    move.span.start,
    (move.span.start + move.span.end) / 2,
    move.span.end,
  ])
  [actor.enters, 9000] + moves
}

const frame = Rect { x: 10, y: 20, width: 300, height: 200 }

// Returns what's seen at a time in the animation, or in its second showing if it loops.
fn seen(playback: Playback, camera: Actor, actor: Actor, time: Int) -> List<Shape> {
  window = playback.window(frame, camera, Cast { actors: [actor] })
  svg: Html = "<svg viewBox='0 0 400 300'>{playback.clock(10_000)}{window}</svg>"
  later = time + if playback.is_looping { 10_000 } else { 0 }
  Movie(svg.xml()).shapes_at((F64(later) / playback.speed).to_int() else panic("too late"))
}

const playbacks: [Playback] = [
  Playback {},
  Playback { speed: 0.25, is_looping: true },
  Playback { speed: 2.0 },
  Playback { speed: 10.0, is_looping: true },
]

test "the SVG has each actor where its poses say, for just as long as it's there" (
  plan: ActorPlan,
) {
  camera = Actor { figure: :camera, enters: 0, first: Pose { ..pose_at(0), area: frame } }
  figures: List<Figure> = [:card, :words("f(1)"), :sentence("It opens"), :arrow]
  for figure in figures {
    actor = plan.actor(figure)
    leaves = actor.leaves else 9500
    for time in key_times(actor) + [max(actor.enters - 50, 0), leaves] {
      for playback in playbacks {
        shapes = seen(playback, camera, actor, time)
        is_there = actor.enters <= time and (actor.leaves is none or time < leaves)
        expect shapes.size == if is_there { 1 } else { 0 }
        for shape in shapes { check_shape(shape, actor, time) }
      }
    }
  }
}

// Gives a camera's pose the frame's shape, at one of three zooms.
fn framing(pose: Pose) -> Pose {
  width = [120, 300, 600][pose.area.width % 3]
  Pose { ..pose, area: pose.area.resized(width, width * frame.height / frame.width) }
}

test "a window shows what its camera looks at" (plan: ActorPlan) {
  planned = plan.actor(:camera)
  moves = planned.moves.map(move => Move { ..move, pose: framing(move.pose) })
  camera = Actor { ..planned, first: framing(planned.first), moves }
  card = Actor { figure: :card, enters: 0, first: pose_at(0) }
  for time in key_times(camera) {
    center = Rect {
      x: measured(camera, time, pose => pose.area.center_x()),
      y: measured(camera, time, pose => pose.area.center_y()),
      width: 0,
      height: 0,
    }

    percent = measured(camera, time, pose => 100 * frame.width / pose.area.width)
    (width, height) = (unzoomed(frame.width, percent), unzoomed(frame.height, percent))
    for playback in playbacks {
      window = seen(playback, camera, card, time)[0].window
      expect window.frame == frame and window.view == center.resized(width, height)
    }
  }
}

fn unzoomed(length: Int, percent: Int) -> Int { (100 * length + percent / 2) / percent }
