// Plays an SVG as a browser would, so that tests can ask what's on the screen at any time. It goes
// by the rules of SVG and SMIL, and shares no code with smil.stet. It doesn't ease a move, so only
// the times at which one starts and ends are a browser's.
import html { Tag }
import ./geometry { Rect, Span }

pub data Movie { elements: List<Element>, period: Int? }

data Element { tag: Tag, parent: Size?, text: Text = "", animations: List<Animation> = [] }

// A `set` is an animation with one value. A transform's values are whole, as in `scale(2)`.
data Animation {
  attribute: Text,
  begin: Int,
  end: Int,
  repeats: Bool,
  values: List<Text>,
  key_times: List<F64>,
}

pub fn Movie.new(svg: Str) -> Movie {
  var elements = List<Element>(), open = List<Size>(), period: Int? = none
  for token in html.tokens(svg) {
    match token {
      :start(tag) if tag.name is "animate" | "animatetransform" | "set" => {
        if tag.get("id") == "show" {
          expect tag.get("begin") == "0s;show.end"
          period = milliseconds(attribute(tag, "dur"))
        } else {
          elements[open[open.size - 1]].animations.push(animation_of(tag))
        }
      }
      :start(tag) => {
        // This player has one timeline, and Chromium has one for each svg element.
        expect tag.name != "svg" or elements.is_empty()
        elements.push(Element { tag, parent: open.last() })
        if not tag.is_self_closing { open.push(elements.size - 1) }
      }
      :end(_) => _ = open.pop()
      :text(text) => if open.last() is some(at) { elements[at].text.add(text) }
      :comment(_) => {}
    }
  }

  Movie { elements, period }
}

// Reads an element that isn't drawn, such as the title.
pub fn Movie.text_of(self, name: Str) -> Text? {
  @elements.first_where(element => element.tag.name == name)?.text
}

fn attribute(tag: Tag, name: Str) -> Str { tag.get(name) else panic("{tag.name} has no {name}") }
fn number(text: Str) -> F64 { text.to_float() else panic("{text} isn't a number") }
fn whole(value: F64) -> Int { value.round().to_int() else panic("not a number") }
fn milliseconds(text: Str) -> Int { whole(number(text.strip_suffix("ms") else panic("no unit"))) }

fn animation_of(tag: Tag) -> Animation {
  written = attribute(tag, "begin")
  begin = milliseconds(written.trim_prefix("show.begin+"))
  values = (tag.get("to") else attribute(tag, "values")).split(';').map(value => "{value}")
  Animation {
    attribute: attribute(tag, "attributename").lower_ascii(),
    begin,
    end: begin + milliseconds(attribute(tag, "dur")),
    repeats: written.starts_with("show.begin+"),
    values: if tag.get("type") is some(kind) {
      values.map(value => "{kind}({value})")
    } else {
      values
    },
    key_times: (tag.get("keytimes") else "0").split(';').map(time => number(time)),
  }
}

// An attribute is `progress` of the way between two values.
data Blend { from: Str, to: Str, progress: F64 = 0.0 }

fn Movie.blend(self, element: Element, name: Str, time: Int) -> Blend? {
  for animation in element.animations {
    if animation.attribute != name { continue }
    now = if animation.repeats and @period is some(period) { time % period } else { time }
    if now < animation.begin or now >= animation.end { continue }

    (keys, values) = (animation.key_times, animation.values)
    fraction = F64(now - animation.begin) / F64(animation.end - animation.begin)
    at = keys.partition_point(key => key <= fraction) - 1
    if at == keys.size - 1 { return Blend { from: values[at], to: values[at] } }
    progress = (fraction - keys[at]) / (keys[at + 1] - keys[at])
    return Blend { from: values[at], to: values[at + 1], progress }
  }

  value = try element.tag.get(name)
  Blend { from: value, to: value }
}

// A color is its red, green and blue.
fn numbers_in(value: Str) -> List<F64> {
  if value.cut('(') is (_, some(inside)) { return numbers_in(inside.trim_suffix(")")) }
  digits = value.strip_prefix("#") else return value.words().map(word => number(word))
  digits.bytes.chunks(2).map(pair => F64(pair.parse_digits(16) else panic("not a color")))
}

fn Movie.numbers(self, element: Element, name: Str, time: Int) -> List<F64> {
  blend = @blend(element, name, time) else return []
  (from, to) = (numbers_in(blend.from), numbers_in(blend.to))
  List.filled_by(from.size, at => from[at] + (to[at] - from[at]) * blend.progress)
}

fn Movie.length(self, element: Element, name: Str, time: Int) -> Int {
  whole(@numbers(element, name, time).first() else 0.0)
}

fn Movie.color(self, element: Element, name: Str, time: Int) -> Int? {
  [red, green, blue] = @numbers(element, name, time) else return none
  whole(red) * 0x10000 + whole(green) * 0x100 + whole(blue)
}

fn Movie.area(self, element: Element, time: Int) -> Rect {
  if element.tag.get("d") is some(path) {
    curve = path.cut('m').0.replace("M", "").replace("C", " ")
    points = curve.words().map(word => whole(number(word)))
    (x, y) = (points[6], points[7])
    return Rect { x, y, width: points[0] - x, height: points[1] - y }
  }

  Rect {
    x: @length(element, "x", time),
    y: @length(element, "y", time),
    width: @length(element, "width", time),
    height: @length(element, if element.tag.name == "text" { "font-size" } else { "height" }, time),
  }
}

// The picture, or a group that's clipped. It shows the part `view` of its contents in `frame`.
pub data Window { frame: Rect, view: Rect }

// A `rect`, a `text` or a `path`. A text's area is the point that it's anchored at, and its font
// size. A path's runs from its end to its start. `id` is the same at all times, and is larger for
// what's drawn later.
pub data Shape {
  id: Size,
  tag: Text,
  class: Text,
  text: Text,
  area: Rect,
  fill: Int?,
  stroke: Int?,
  opacity: Int,  // a percentage
  window: Window,
}

// Says where on the picture a shape is seen.
pub fn Shape.on_screen(self) -> Rect {
  (frame, view) = (@window.frame, @window.view)
  Rect {
    x: frame.x + (@area.x - view.x) * frame.width / view.width,
    y: frame.y + (@area.y - view.y) * frame.height / view.height,
    width: @area.width * frame.width / view.width,
    height: @area.height * frame.height / view.height,
  }
}

pub data Trip { id: Size, span: Span }

// Lists the texts that travel up or down the picture itself, and not inside a window.
pub fn Movie.trips(self) -> List<Trip> {
  var trips = List<Trip>()
  for id, element in @elements {
    if element.tag.name != "text" or @elements[element.parent else 0].parent != 0 { continue }
    if element.animations.first_where(animation => animation.attribute == "y") is some(move) {
      trips.push(Trip { id, span: Span { start: move.begin, end: move.end } })
    }
  }

  trips
}

// A point in a group is seen at `scale` times its place, plus `x` and `y`, if that's in `frame`.
data Placement { frame: Rect, scale: F64 = 1.0, x: F64 = 0.0, y: F64 = 0.0 }

fn Placement.window(self) -> Window {
  center = Rect {
    x: whole((F64(@frame.center_x()) - @x) / @scale),
    y: whole((F64(@frame.center_y()) - @y) / @scale),
    width: 0,
    height: 0,
  }

  view = center.resized(whole(F64(@frame.width) / @scale), whole(F64(@frame.height) / @scale))
  Window { frame: @frame, view }
}

fn Movie.placement(self, group: Element, outer: Placement, time: Int) -> Placement {
  if group.tag.get("clip-path") is some(url) {
    expect outer == Placement { frame: outer.frame }
    clip = @elements.find_where(
      element => element.tag.name == "clippath" and "url(#{attribute(element.tag, "id")})" == url
    ) else panic("there's no {url}")
    return Placement { frame: @area(@elements[clip + 1], time) }
  }

  transform = @blend(group, "transform", time) else return outer
  match (transform.from.cut('(').0, @numbers(group, "transform", time)) {
    ("scale", [factor]) => Placement { ..outer, scale: outer.scale * factor }
    ("translate", [x, y]) => Placement {
      ..outer,
      x: outer.x + outer.scale * x,
      y: outer.y + outer.scale * y,
    }
    else => panic("{transform.from} isn't known")
  }
}

pub fn Movie.shapes_at(self, time: Int) -> List<Shape> {
  [x, y, width, height] =
    @numbers(@elements[0], "viewbox", time).map(value => whole(value)) else panic("no viewBox")
  var shapes = List<Shape>(), displayed = Map<Size, Placement>()  // the picture and its groups
  displayed[0] = Placement { frame: Rect { x, y, width, height } }
  for id, element in @elements {
    parent = element.parent else continue
    outer: Placement = displayed.get(parent) else continue
    if @blend(element, "display", time)?.from == "none" { continue }

    if element.tag.name == "g" {
      displayed[id] = @placement(element, outer, time)
    } else if ["rect", "text", "path"].has(element.tag.name) {
      shapes.push(Shape {
        id,
        tag: element.tag.name,
        class: element.tag.get("class") else "",
        text: element.text,
        area: @area(element, time),
        fill: @color(element, "fill", time),
        stroke: @color(element, "stroke", time),
        opacity: whole(100.0 * (@numbers(element, "opacity", time).first() else 1.0)),
        window: outer.window(),
      })
    }
  }

  shapes
}
