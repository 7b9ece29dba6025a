// Writes actors as SVG elements with SMIL animations, which play with no script, even in an <img>.
//
// An element's own attributes are its last pose, and no animation outlasts its moves. So a viewer
// that can't animate shows the ending, and a loop starts again from a clean state.
import markup
import ./cast { Actor, Cast, Color, Pose }
import ./geometry { Rect }

pub type Speed = F64 where 0.01 <= it <= 100.0
pub data Playback { speed: Speed = 1.0, is_looping: Bool = false }

type Property =
  | x
  | y
  | center_x
  | center_y
  | width
  | height
  | font_size
  | opacity
  | fill
  | stroke
  | zoom(Int)  // the scale at which the area has this width
  | pan        // the shift that brings the area's center to the origin

// The start of the tag that animates a property.
table opening_tag(property: Property) -> Str {
  :x or :center_x => "<animate attributeName='x'"
  :y or :center_y => "<animate attributeName='y'"
  :width          => "<animate attributeName='width'"
  :height         => "<animate attributeName='height'"
  :font_size      => "<animate attributeName='font-size'"
  :opacity        => "<animate attributeName='opacity'"
  :fill           => "<animate attributeName='fill'"
  :stroke         => "<animate attributeName='stroke'"
  :zoom(_)        => "<animateTransform attributeName='transform' type='scale'"
  :pan            => "<animateTransform attributeName='transform' type='translate'"
}

fn Property.of(self, pose: Pose) -> Text {
  area = pose.area
  match self {
    :x => "{area.x}"
    :y => "{area.y}"
    :center_x => "{area.center_x()}"
    :center_y => "{area.center_y()}"
    :width => "{area.width}"
    :height | :font_size => "{area.height}"
    :opacity => "{F64(pose.opacity) / 100.0}"
    :fill => css(pose.paint.fill)
    :stroke => css(pose.paint.stroke)
    :zoom(width) => fraction(width, area.width)
    :pan => "{-area.center_x()} {-area.center_y()}"
  }
}

pub fn css(color: Color) -> Text { "#{color.hex(6)}" }

pub fn Playback.draw(self, actors: Cast) -> Html {
  Html.join(actors.actors.map(actor => @with_lifetime(actor, @element(actor))))
}

// Shows `scene` in `frame`, as the camera sees it. The camera's area has the frame's shape.
//
// This mustn't be an inner svg element. Chromium gives each of those a timeline of its own, and
// they fall out of step while nobody is watching.
pub fn Playback.window(self, frame: Rect, camera: Actor, scene: Cast) -> Html {
  Rect { x, y, width, height } = frame
  (zoom, pan, pose) = (Property.zoom(width), Property.pan, camera.last_pose())

  // Pictures that are pasted into one page share their ids, so a clip's id spells out its shape.
  // It's no use if the first of them is hidden, so a browser gets the same clip as a style.
  """
    <clipPath id="clip-{x}-{y}-{width}-{height}"><rect x="{x}" y="{y}" width="{width}" height="{height}"/></clipPath>
    <g clip-path="url(#clip-{x}-{y}-{width}-{height})" style="clip-path: xywh({x}px {y}px {width}px {height}px) view-box">
    <g transform="translate({frame.center_x()} {frame.center_y()})">
    <g transform="scale({zoom.of(pose)})">{@animation(camera, zoom)}
    <g transform="translate({pan.of(pose)})">{@animation(camera, pan)}
    {@draw(scene)}</g></g></g></g>
    """
}

// In a loop, every animation is timed from the start of this one, which starts again when it ends.
pub fn Playback.clock(self, length: Int) -> Html {
  if not @is_looping { return "" }
  trusted(
    "<set id='show' attributeName='opacity' to='1' begin='0s;show.end' dur='{@scaled(length)}ms'/>"
  )
}

fn Playback.element(self, actor: Actor) -> Html {
  pose = actor.last_pose()
  (area, fill, opacity) = (pose.area, css(pose.paint.fill), Property.opacity.of(pose))
  match actor.figure {
    :card => {
      moves = @animations(actor, [:x, :y, :width, :height, :fill, :stroke, :opacity])
      "<rect x='{area.x}' y='{area.y}' width='{area.width}' height='{area.height}' rx='{corner_radius(actor)}' fill='{fill}' stroke='{css(pose.paint.stroke)}' opacity='{opacity}'>{moves}</rect>"
    }
    :words(text) => {
      moves = @animations(actor, [:center_x, :center_y, :font_size, :fill, :opacity])
      "<text class='words' x='{area.center_x()}' y='{area.center_y()}' font-size='{area.height}' fill='{fill}' opacity='{opacity}'>{text}{moves}</text>"
    }
    :sentence(text) => {
      moves = @animations(actor, [:x, :center_y, :font_size, :fill, :opacity])
      "<text x='{area.x}' y='{area.center_y()}' font-size='{area.height}' fill='{fill}' opacity='{opacity}'>{text}{moves}</text>"
    }
    :arrow => "<path class='arrow' d='{arrow_path(area)}' stroke='{fill}' opacity='{opacity}'>{@animation(actor, :opacity)}</path>"
    :camera => ""
  }
}

// A card that's always small has tighter corners.
fn corner_radius(actor: Actor) -> Int {
  poses = actor.moves.map(move => move.pose) + [actor.first]
  min((poses.map(pose => min(pose.area.width, pose.area.height)).max() else 0) / 3, 9)
}

// The curve swings out to the right, so that it always arrives pointing left.
fn arrow_path(area: Rect) -> Text {
  swing = max(area.x, area.right()) + 36
  "M{area.right()} {area.bottom()}C{swing} {area.y} {swing} {area.y} {area.x} {area.y}m9 -6l-9 6l9 6"
}

fn Playback.with_lifetime(self, actor: Actor, element: Html) -> Html {
  if actor.leaves is some(leaves) {
    if @scaled(leaves) == @scaled(actor.enters) { return "" }
    shown = trusted("<set attributeName='display' to='inline' {@timing(actor.enters, leaves)}/>")
    return "<g display='none'>{shown}{element}</g>\n"
  }

  if @scaled(actor.enters) == 0 { return "{element}\n" }
  hidden = trusted("<set attributeName='display' to='none' {@timing(0, actor.enters)}/>")
  "<g>{hidden}{element}</g>\n"
}

fn Playback.animations(self, actor: Actor, properties: [Property]) -> Html {
  Html.join(properties.map(property => @animation(actor, property)))
}

data Keyframe { time: Int, value: Text }

// Lists where each change of the property starts and ends.
fn keyframes(actor: Actor, property: Property) -> List<Keyframe> {
  var keys: List<Keyframe> = [Keyframe { time: actor.enters, value: property.of(actor.first) }]
  for move in actor.moves {
    last: Keyframe = keys[keys.size - 1]
    value = property.of(move.pose)
    if value == last.value { continue }
    if move.span.start > last.time { keys.push(Keyframe { ..last, time: move.span.start }) }
    keys.push(Keyframe { time: move.span.end, value })
  }

  keys
}

fn Playback.animation(self, actor: Actor, property: Property) -> Html {
  keys = keyframes(actor, property)
  (start, end) = (actor.enters, keys[keys.size - 1].time)
  if @scaled(end) == @scaled(start) { return "" }

  values = keys.map(key => key.value).join(";")
  times = keys.map(key => fraction(key.time - start, end - start)).join(";")
  easing = keys[1..].map(_ => ".4 0 .2 1").join(";")
  trusted(
    "{opening_tag(property)} {@timing(start, end)} values='{values}' "
      + "keyTimes='{times}' calcMode='spline' keySplines='{easing}'/>"
  )
}

fn fraction(part: Int, whole: Int) -> Text { "{F64(part * 1_000_000 / whole) / 1_000_000.0}" }

fn Playback.timing(self, start: Int, end: Int) -> Text {
  origin = if @is_looping { "show.begin+" } else { "" }
  "begin='{origin}{@scaled(start)}ms' dur='{@scaled(end) - @scaled(start)}ms'"
}

fn Playback.scaled(self, time: Int) -> Int {
  (F64(time) / @speed).round().to_int() else panic("the speed is never near 0")
}

// Html takes no values in an animation's attributes. What's passed here is made only of numbers and
// fixed words, and never of anything that the tutor typed.
fn trusted(element: Str) -> Html { markup.any_html(element) }
