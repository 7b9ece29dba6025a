// Reads the picture at one moment, as a pupil would. It finds each part by where it is.
import ./geometry { Rect }
import ./palette
import ./storyboard { Frame }
import ./viewer { Movie, Shape }

pub data Screen { shapes: List<Shape> }

// One side of the picture.
pub data Side { heading: Shape, stage: Rect, table: Rect }

pub fn Screen.new(movie: Movie, time: Int) -> Screen {
  Screen { shapes: movie.shapes_at(time).filter(shape => shape.opacity >= 50) }
}

pub fn has_point(area: Rect, point: Rect) -> Bool {
  area.x <= point.x <= area.right() and area.y <= point.y <= area.bottom()
}

pub fn encloses(outer: Rect, inner: Rect) -> Bool {
  has_point(outer, inner) and inner.right() <= outer.right() and inner.bottom() <= outer.bottom()
}

// Like `encloses`, but no edges may touch.
pub fn encloses_with_room(outer: Rect, inner: Rect) -> Bool {
  outer.x < inner.x
    and inner.right() < outer.right()
    and outer.y < inner.y
    and inner.bottom() < outer.bottom()
}

// The backdrop is the innermost box that fills the view, and it hides those before it. Returns its
// position, or 0 if there's none.
pub fn find_backdrop(boxes: [Rect], view: Rect) -> Size {
  boxes.find_last_where(box => encloses(box, view)) else 0
}

pub fn texts(shapes: [Shape]) -> List<Text> {
  shapes.filter(shape => shape.tag == "text").map(shape => shape.text)
}

// Lists the sides from left to right.
pub fn Screen.sides(self) -> List<Side> {
  floors = @shapes.filter(shape => shape.class == "floor").map(shape => shape.area)
  headings = @shapes.filter(shape => shape.class == "heading").sorted_by(shape => shape.area.x)
  headings.map(heading => {
    below = floors.filter(floor => floor.x == heading.area.x).sorted_by(floor => floor.y)
    [stage, table] = below else panic("a side has a stage and a table")
    Side { heading, stage, table }
  })
}

// Lists what's in the window at `frame`, even if the camera isn't on it.
pub fn Screen.scene(self, frame: Rect) -> List<Shape> {
  @shapes.filter(shape => shape.window.frame == frame)
}

// Lists what's drawn straight on the picture, with its top from `top` to just above `bottom`.
pub fn Screen.band(self, top: Int, bottom: Int) -> List<Shape> {
  @scene(@shapes[0].window.frame).filter(shape => top <= shape.area.y < bottom)
}

pub fn Screen.part(self, side: Side, top: Int, bottom: Int) -> List<Shape> {
  @band(top, bottom).filter(shape => side.stage.x <= shape.area.x <= side.stage.right())
}

// Returns the topmost card at a text's place, which may cover the text.
pub fn card_at(scene: [Shape], text: Shape) -> Shape? {
  scene.last_where(
    card => card.tag == "rect" and card.class == "" and has_point(card.area, text.area)
  )
}

// Lists the texts that have a size, aren't covered, and stand out from what's behind them.
pub fn readable(scene: [Shape]) -> List<Shape> {
  scene.filter(text => {
    if text.tag != "text" or text.area.height == 0 { return false }
    card = card_at(scene, text) else return text.fill != palette.white
    card.id < text.id and card.fill != text.fill
  })
}

pub fn Screen.rules_in(self, fill: Int) -> List<Text> {
  legend = @band(1, @sides()[0].heading.area.y)
  texts(readable(legend).filter(text => card_at(legend, text)?.fill == fill))
}

pub fn Screen.caption(self, side: Side) -> Text {
  line = @part(side, side.stage.bottom(), side.table.y).filter(shape => shape.class == "")
  texts(readable(line)).join(" and ")
}

pub fn Screen.meter(self, side: Side) -> List<Shape> {
  @part(side, side.heading.area.y - 8, side.stage.y).filter(shape => shape.class != "heading")
}

// A box is a card that's taller than the line of arithmetic, and its title is above that line.
const line_top = -18

pub fn Screen.boxes(self, side: Side) -> List<Shape> {
  @scene(side.stage).filter(shape => shape.tag == "rect" and shape.area.y < line_top)
}

pub fn Screen.backdrop(self, side: Side) -> Size {
  boxes = @boxes(side)
  innermost = boxes.last() else return 0
  find_backdrop(boxes.map(box => box.area), innermost.window.view)
}

pub fn Screen.titles(self, side: Side) -> List<Shape> {
  @scene(side.stage).filter(shape => shape.tag == "text" and shape.area.y < line_top)
}

const widest_framed_box = 816  // The camera pans along one that's wider.

// Reads what the camera shows of the innermost box's row, or all of a row that it pans along.
pub fn Screen.row(self, side: Side) -> Text {
  innermost = @boxes(side).last()?.area
  is_panned = innermost is some(box) and box.width > widest_framed_box
  row = readable(@scene(side.stage)).filter(
    text => text.area.y > line_top
      and (is_panned or has_point(text.window.view, text.area))
      and has_point(innermost else text.window.view, text.area)
  )
  texts(row.sorted_by(text => text.area.x)).join("").replace(" ", "")
}

pub fn Screen.frame(self, side: Side) -> Frame {
  Frame {
    caption: @caption(side),
    boxes: texts(@titles(side)),
    row: @row(side),
    counter: texts(readable(@meter(side))).join(" and "),
    table: texts(readable(@scene(side.table)).sorted_by(cell => (cell.area.y, cell.area.x))),
    lit_rules: @rules_in(palette.in_use.fill),
  }
}

// Reads the topmost card at a point of the picture, in the window at `frame`.
pub fn Screen.card_under(self, frame: Rect, point: Rect) -> Text? {
  if not has_point(frame, point) { return none }
  scene = @scene(frame)
  card = try scene.last_where(shape => shape.tag == "rect" and has_point(shape.on_screen(), point))
  texts(readable(scene).filter(text => card_at(scene, text)?.id == card.id)).join(" ")
}

pub fn Screen.footer(self) -> List<Text> {
  texts(readable(@band(@sides()[0].table.bottom(), Int.max_value())))
}

// Lists the cards and labels that are drawn over a stage.
pub fn Screen.map(self, side: Side) -> List<Shape> {
  @part(side, side.stage.y + 1, side.stage.bottom())
}
