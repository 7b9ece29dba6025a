// The table under a stage. It has a cell for each call that's been worked out, and scrolls when
// it's full. From scratch, a cell counts how often that happened. With a memory, it holds the
// answer.
import big { Integer }
import ./camera
import ./cast { Actor, ActorId, Cast, Paint, Pose }
import ./formula { Call }
import ./geometry { Rect, Span }
import ./history { Event }
import ./labels
import ./lettering { text_width }
import ./palette
import ./runs { Mode, Run }
import ./story { Beat }

const font_size = 15
const cell_height = 30
const cell_padding = 9
const gap = 6
const row_height = cell_height + gap

pub const height = 3 * row_height + gap

// A cell has no card until its call has been worked out.
data Cell {
  answer: Integer,
  slot: Size,
  times: Int = 0,
  card: ActorId? = none,
  words: ActorId? = none,
}

pub type Board {
  pub readonly window: Rect,
  pub readonly actors: Cast = Cast {},
  pub readonly camera: Actor,
  mode: Mode,
  cells: Map<Call, Cell>,
  columns: Int,
}

pub fn Board.new(window: Rect, run: Run, beats: [Beat]) -> Board {
  cells = cells_for(run, beats)
  texts = cells.map((call, cell) => text_of(run.mode, call, Cell { ..cell, times: run.calls }))
  widest = texts.map(text => text_width(text, font_size)).max() else 0
  columns = max((window.width - gap) / (widest + 2 * cell_padding + gap), 1)
  view = Pose { area: Rect { ..window, x: 0, y: 0 }, paint: palette.plain }
  Board {
    window,
    camera: Actor { figure: :camera, enters: 0, first: view },
    mode: run.mode,
    cells,
    columns,
  }
}

// A long run has too many answers to draw. Those that are seen on the stage get cells, in the order
// that they're first worked out.
fn cells_for(run: Run, beats: [Beat]) -> Map<Call, Cell> {
  var seen = Set<Call>(), cells = Map<Call, Cell>()
  for beat in beats {
    seen.add(beat.action.call())
    if beat.action is :skip_range(skip) { seen.extend(skip.seen) }
  }

  for event in run.events {
    if event is :closed(box, answer) and seen.has(box.call) and not cells.has(box.call) {
      cells[box.call] = Cell { answer, slot: cells.size }
    }
  }

  cells
}

fn text_of(mode: Mode, call: Call, cell: Cell) -> Text {
  match mode {
    :from_scratch => "{labels.of_call(call)} ×{cell.times.with_commas()}"
    :remembering => "{labels.of_call(call)} = {labels.of_number(cell.answer)}"
  }
}

// Enters the calls that were worked out in these events.
pub fn Board.record(edit self, events: [Event], span: Span) {
  var changed = Set<Call>()
  for event in events {
    if event is :closed(box, _) and edit @cells.get(box.call) is some(cell) {
      cell.times += 1
      changed.add(box.call)
    }
  }

  for call in changed { @redraw(call, span) }
}

fn Board.redraw(edit self, call: Call, span: Span) {
  area = @area_of(call)
  edit cell = @cells[call]
  paint = if @mode is :remembering {
    palette.stored
  } else if cell.times > 1 {
    palette.repeated
  } else {
    palette.plain
  }

  if cell.card is some(card) {
    @actors.repaint(card, paint, span)
  } else {
    cell.card = @actors.fade_in(:card, Pose { area, paint }, span)
  }

  text = text_of(@mode, call, cell)
  size = lettering.fitting_size(text, area.width - cell_padding, font_size)
  pose = Pose { area: area.resized(area.width, size), paint: palette.pen(palette.ink) }
  @actors.rewrite(edit cell.words, :words(text), pose, span.start)
}

pub fn Board.repaint(edit self, call: Call, paint: Paint, span: Span) {
  @actors.repaint(@cells[call].card else panic("only a computed answer is reused"), paint, span)
}

// Scrolls no further than it takes to show the call's cell.
pub fn Board.scroll_to(edit self, call: Call, span: Span) {
  (area, view) = (@area_of(call), @camera.last_pose())
  y = view.area.y.clamp(area.bottom() + gap - height, area.y - gap)
  @camera.move(Pose { ..view, area: Rect { ..view.area, y } }, span)
}

pub fn Board.scroll_to_top(edit self, span: Span) { @camera.move(@camera.first, span) }

pub fn Board.on_screen(self, call: Call) -> Rect {
  camera.on_screen(@window, @camera.last_pose().area, @area_of(call))
}

fn Board.area_of(self, call: Call) -> Rect {
  slot = @cells[call].slot
  column_width = (@window.width - gap) / @columns
  Rect {
    x: gap + slot % @columns * column_width,
    y: gap + slot / @columns * row_height,
    width: column_width - gap,
    height: cell_height,
  }
}
