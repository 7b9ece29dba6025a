// The nested boxes of one run, and the camera that follows them.
//
// The whole scene is one line of arithmetic along y = 0. A call starts as a chip on that line,
// grows into a box that holds its rule, and shrinks into a number. The boxes around it stretch to
// fit.
import big { Integer }
import ./camera
import ./cast { Actor, ActorId, Cast, Color, Paint, Pose }
import ./formula { Call }
import ./geometry { Rect, Span }
import ./labels
import ./lettering { text_width }
import ./palette
import ./rows { Piece, Row }

pub const font_size = 20
const title_size = 18
pub const chip_height = 36
const chip_padding = 10
const gap = 8
const box_padding = 12
const title_height = 36

const framed_levels = 4
const longest_arrow = 13  // boxes

// A piece of a row, and the actors that show it. Only a chip has a card.
data Item { piece: Piece, words: ActorId, card: ActorId?, paint: Paint, ink: Color }

// What's in one box. `active` is the item of the latest call or running result, and `next_call` is
// the number of the first call that it hasn't made yet.
data Level { owner: Call?, left: Int, items: List<Item>, active: Size = 0, next_call: Size = 0 }

// The first level holds just the question. Each of the others is inside the one before.
pub type Stage {
  pub readonly window: Rect,
  pub readonly actors: Cast,
  pub readonly camera: Actor,
  levels: List<Level>,
}

pub fn Stage.new(window: Rect, question: Call) -> Stage {
  text = labels.of_call(question)
  area = Rect { x: 0, y: -chip_height / 2, width: chip_width(text), height: chip_height }
  view = Pose { area: camera.around(window, area), paint: palette.plain }
  var stage = Stage {
    window,
    actors: Cast {},
    camera: Actor { figure: :camera, enters: 0, first: view },
    levels: [],
  }

  chip = stage.new_item(Piece { text, kind: :call(0) }, area, 0)
  stage.levels.push(Level { owner: none, left: 0, items: [chip] })
  stage.arrange(Span { start: 0, end: 0 })
  stage
}

// Grows the next call into a box that holds `pieces`.
pub fn Stage.open(edit self, call: Call, pieces: [Piece], paint: Paint, span: Span) {
  @take_next_call(call, paint, span)
  level = @levels[@levels.size - 1]
  left = level.left + level.items[..level.active].sum(item => item.width() + gap) + box_padding
  seed = @active_area()
  items = pieces.map(piece => @new_item(piece, seed, span.start))
  @levels.push(Level { owner: call, left, items })
  @arrange(span)
}

// Shrinks the innermost box into its answer.
pub fn Stage.close(edit self, value: Integer, span: Span) {
  level = @levels.pop() else panic("the question's own level is never closed")
  @answer(value, palette.computed, palette.white, span)
  for item in level.items { @dismiss(item, @active_area(), span) }
}

// Lights up the next call, without opening it.
pub fn Stage.ask(edit self, call: Call, paint: Paint, span: Span) {
  @take_next_call(call, paint, span)
  @arrange(span)
}

// Turns the latest call into a number.
pub fn Stage.answer(edit self, value: Integer, paint: Paint, ink: Color, span: Span) {
  text = labels.of_number(value)
  words = @actors.add(:words(text), hidden_in(@active_area(), palette.pen(ink)), span.start)
  edit item = @active_item()
  title = item.words
  :call(number) = item.piece.kind else panic("only a call that has been made can answer")
  item = Item { ..item, piece: Piece { text, kind: :answer(number) }, words, paint, ink }
  @arrange(span)
  @actors.fade_out(title, @active_area().resized(0, 0), span)
}

// Changes what's in the innermost box, between two of its calls. What stays slides to its new
// place, and what goes shrinks into the item that replaces it.
pub fn Stage.rewrite(edit self, row: Row, span: Span) {
  level = @levels.pop() else panic("the question's own level is never closed")
  changes = changes_to(level.items, row.pieces)
  var items = List<Item>()
  for position, piece in row.pieces {
    items.push(match changes.origins[position] {
      :kept(at) => level.items[at]
      :grown_from(at) => @new_item(piece, @words_area(level.items[at]), span.start)
    })
  }

  active = row.pieces.find_last_where(piece => piece.is_result()) else 0
  @levels.push(Level { ..level, items, active, next_call: row.answered })
  @arrange(span)
  for exit in changes.exits {
    @dismiss(level.items[exit.item], @words_area(items[exit.into]), span)
  }
}

// How a row's items become those of another. `origins` has an entry for each new piece.
data Changes { origins: List<Origin> = [], exits: List<Exit> = [] }

// A piece is shown by the old item at this position, or by a new one that starts out there.
type Origin = kept(Size) | grown_from(Size)

// The old item at `item` shrinks into the new row's item at `into`.
data Exit { item: Size, into: Size }

// Goes along both rows from the left, since what stays never changes its order.
fn changes_to(items: [Item], pieces: [Piece]) -> Changes {
  var changes = Changes {}, next: Size = 0
  for piece in pieces {
    if items[next..].find_where(item => item.piece == piece) is some(passed) {
      changes.add_exits(next, next + passed)
      changes.origins.push(:kept(next + passed))
      next += passed + 1
    } else {
      changes.origins.push(:grown_from(min(next, items.size - 1)))
    }
  }

  changes.add_exits(next, items.size)
  changes
}

// An item is only known to have gone on reaching the next one that stays, or the end of the row.
// Whatever took its place has been added by then, so it goes into the latest piece.
fn Changes.add_exits(edit self, first: Size, end: Size) {
  for item in first..end { @exits.push(Exit { item, into: @origins.size - 1 }) }
}

// Turns the open boxes for these calls red.
pub fn Stage.blame(edit self, calls: [Call], span: Span) {
  blamed = Set.of(calls)
  for depth in 1..@levels.size {
    if @levels[depth].owner is some(owner) and blamed.has(owner) {
      edit caller = @levels[depth - 1]
      caller.items[caller.active].paint = palette.stopped
    }
  }

  @arrange(span)
}

// Lights up the next call, which is already open further out, and points from one to the other. The
// camera pulls back to show both, unless they're too far apart.
pub fn Stage.show_circle(edit self, call: Call, span: Span) {
  @ask(call, palette.culprit, span.part(0, 40))
  @active_item().ink = palette.white
  @arrange(span.part(40, 45))

  depth =
    @levels.find_where(level => level.owner == call) else panic("a circle starts at an open box")
  circle = @levels.size - depth
  if circle > longest_arrow { return }
  (box, chip) = (@inner_boxes(circle)[circle - 1], @active_area())
  view = camera.around(@window, Rect { ..box, width: max(box.width, chip.right() + 36 - box.x) })
  @place_rows(view, span.part(45, 50))

  title = @words_area(@item_of_box(depth))
  (x, y) = (title.right() + gap, title.center_y())
  area = Rect { x, y, width: chip.right() - chip_padding - x, height: chip.y - y }
  _ = @actors.fade_in(:arrow, Pose { area, paint: palette.culprit }, span.part(50, 100))
  @camera.move(Pose { area: view, paint: palette.plain }, span.part(50, 100))
}

// Says where on the picture the latest call is.
pub fn Stage.active_on_screen(self) -> Rect {
  camera.on_screen(@window, @camera.last_pose().area, @active_area())
}

fn Stage.active_item(self) -> edit Item {
  @levels[@levels.size - 1].items[@levels[@levels.size - 1].active]
}

// Until a row has made a call, its active item is its first.
fn Stage.active_area(self) -> Rect {
  item = @active_item()
  @actors.pose(item.card else item.words).area
}

fn Stage.words_area(self, item: Item) -> Rect { @actors.pose(item.words).area }

// Returns the item that has grown into the box around the level at `depth`.
fn Stage.item_of_box(self, depth: Size) -> read Item {
  @levels[depth - 1].items[@levels[depth - 1].active]
}

// Makes the next call the active item. If it's spread over several items, they merge into a chip.
fn Stage.take_next_call(edit self, call: Call, paint: Paint, span: Span) {
  var level = @levels.pop() else panic("the question's own level is never closed")
  number = level.next_call
  first = level.items.find_where(item => item.piece.call_number() == number)
    else panic("a row has every call")
  last = level.items.find_last_where(item => item.piece.call_number() == number) else first
  if last > first {
    seed = @words_area(level.items[first])
    for item in level.items[first..last + 1] { @dismiss(item, seed, span) }
    level.items.remove_range(first + 1, last + 1)
    chip = Piece { text: labels.of_call(call), kind: :call(number) }
    level.items[first] = @new_item(chip, seed, span.start)
  }

  level.items[first].paint = paint
  level.active = first
  level.next_call += 1
  @levels.push(level)
}

fn Stage.new_item(edit self, piece: Piece, seed: Rect, time: Int) -> Item {
  (paint, ink) = if piece.is_result() {
    (palette.computed, palette.white)
  } else {
    (palette.plain, palette.ink)
  }

  card: ActorId? = if piece.is_chip() {
    @actors.add(:card, hidden_in(seed, paint), time)
  } else {
    none
  }

  words = @actors.add(:words(piece.text), hidden_in(seed, palette.pen(ink)), time)
  Item { piece, words, card, paint, ink }
}

fn hidden_in(area: Rect, paint: Paint) -> Pose {
  Pose { area: area.resized(0, 0), paint, opacity: 0 }
}

fn Stage.dismiss(edit self, item: Item, into: Rect, span: Span) {
  @actors.fade_out(item.words, into.resized(0, 0), span)
  if item.card is some(card) { @actors.fade_out(card, into.resized(0, 0), span) }
}

pub fn chip_width(text: Str) -> Int {
  max(text_width(text, font_size) + 2 * chip_padding, chip_height)
}

fn Item.width(self) -> Int {
  if @piece.is_chip() { chip_width(@piece.text) } else { text_width(@piece.text, font_size) }
}

// Moves everything to its place, and has the camera follow.
fn Stage.arrange(edit self, span: Span) {
  innermost = @levels[@levels.size - 1]
  focus = innermost.areas(none)[innermost.active]
  boxes = @inner_boxes(framed_levels)
  view = camera.follow(@window, if boxes.is_empty() { [focus] } else { boxes }, focus)
  @place_rows(view, span)
  @camera.move(Pose { area: view, paint: palette.plain }, span)
}

// Places the rows from the innermost outward, until a box fills the `view`. That box hides all
// those around it, so they're left until they can be seen again.
fn Stage.place_rows(edit self, view: Rect, span: Span) {
  // The extra room keeps the box's round corners out of view.
  to_fill = view.resized(view.width + 2 * box_padding, view.height + 2 * box_padding)
  var box: Rect? = none
  for depth in reverse 0..@levels.size {
    place_row(edit @actors, @levels[depth], box, span)
    if depth == 0 or (box is some(area) and area.contains(to_fill)) { return }
    box = @box_around(depth, box)
  }
}

// Says where up to `count` of the open boxes belong, from the innermost.
fn Stage.inner_boxes(self, count: Int) -> List<Rect> {
  var boxes = List<Rect>()
  for depth in reverse max(@levels.size - count, 1)..@levels.size {
    boxes.push(@box_around(depth, boxes.last()))
  }

  boxes
}

// Says where the box around the level at `depth` belongs, given any that's open inside it.
fn Stage.box_around(self, depth: Size, inner: Rect?) -> Rect {
  areas = @levels[depth].areas(inner)
  (first, last) = (areas[0], areas[areas.size - 1])
  tallest = inner else first
  title_width = text_width(@item_of_box(depth).piece.text, title_size)
  Rect {
    x: first.x - box_padding,
    y: tallest.y - title_height,
    width: max(last.right() - first.x, title_width) + 2 * box_padding,
    height: tallest.height + title_height + box_padding,
  }
}

// Says where each item belongs. The active one may be an open `box`.
fn Level.areas(self, box: Rect?) -> List<Rect> {
  var areas = List<Rect>(), x = @left
  for position, item in @items {
    chip = Rect { x, y: -chip_height / 2, width: item.width(), height: chip_height }
    area = if position == @active and box is some(open) { open } else { chip }
    areas.push(area)
    x = area.right() + gap
  }

  areas
}

fn place_row(edit actors: Cast, level: Level, box: Rect?, span: Span) {
  for position, area in level.areas(box) {
    item = level.items[position]
    var words = area.resized(area.width, font_size)
    if position == level.active and box is not none {
      words = Rect {
        x: area.x + box_padding,
        y: area.y + (title_height - title_size) / 2,
        width: text_width(item.piece.text, title_size),
        height: title_size,
      }
    }

    if item.card is some(card) { actors.move(card, Pose { area, paint: item.paint }, span) }
    actors.move(item.words, Pose { area: words, paint: palette.pen(item.ink) }, span)
  }
}
