// The things that move in the picture: when each one is seen, and the poses that it goes through.
import ./geometry { Rect, Span }

pub type Color = Int where 0 <= it <= 0xFFFFFF
pub data Paint { fill: Color, stroke: Color }

// Words are as tall as `area`, and are drawn in `paint.fill`. Opacity is a percentage.
pub data Pose { area: Rect, paint: Paint, opacity: Int = 100 }

pub type Figure =
  | card
  | words(Text)     // monospaced, and centered on the area
  | sentence(Text)  // in an ordinary font, from the area's left edge
  | arrow           // curves from the area's bottom right to its top left, and can only fade
  | camera          // Its area is the part of a scene that a window shows.

pub data Move { span: Span, pose: Pose }

// The moves are in order of time, and don't overlap.
pub data Actor {
  figure: Figure,
  enters: Int,
  leaves: Int? = none,
  first: Pose,
  moves: List<Move> = [],
}

pub type ActorId = Size

// Later actors are drawn over earlier ones.
pub data Cast { actors: List<Actor> = [] }

pub fn Actor.last_pose(self) -> Pose { @moves.last()?.pose else @first }
pub fn Actor.last_change(self) -> Int { @moves.last()?.span.end else @enters }

pub fn Actor.move(edit self, pose: Pose, span: Span) {
  require span.start >= @last_change()

  if pose != @last_pose() { @moves.push(Move { span, pose }) }
}

pub fn Cast.add(edit self, take figure: Figure, pose: Pose, time: Int) -> ActorId {
  @actors.push(Actor { figure, enters: time, first: pose })
  @actors.size - 1
}

pub fn Cast.fade_in(edit self, take figure: Figure, pose: Pose, span: Span) -> ActorId {
  id = @add(figure, Pose { ..pose, opacity: 0 }, span.start)
  @move(id, pose, span)
  id
}

pub fn Cast.pose(self, id: ActorId) -> Pose { @actors[id].last_pose() }
pub fn Cast.move(edit self, id: ActorId, pose: Pose, span: Span) { @actors[id].move(pose, span) }
pub fn Cast.remove(edit self, id: ActorId, time: Int) { @actors[id].leaves = time }

pub fn Cast.repaint(edit self, id: ActorId, paint: Paint, span: Span) {
  @move(id, Pose { ..@pose(id), paint }, span)
}

// Moves an actor to `area` as it fades away.
pub fn Cast.fade_out(edit self, id: ActorId, area: Rect, span: Span) {
  @move(id, Pose { ..@pose(id), area, opacity: 0 }, span)
  @remove(id, span.end)
}

// Adds an actor that travels to the center of `to`, and fades once it's there.
pub fn Cast.fly(edit self, take figure: Figure, pose: Pose, to: Rect, span: Span) {
  id = @add(figure, pose, span.start)
  area = to.resized(pose.area.width, pose.area.height)
  @move(id, Pose { ..pose, area }, span.part(0, 80))
  @fade_out(id, area, span.part(80, 100))
}

// Puts new text in the place of the old, if there was any, and keeps its id in `current`.
pub fn Cast.rewrite(edit self, edit current: ActorId?, take figure: Figure, pose: Pose, time: Int) {
  if current is some(id) {
    if @actors[id].figure == figure and @pose(id) == pose { return }
    @remove(id, time)
  }

  current = @add(figure, pose, time)
}
