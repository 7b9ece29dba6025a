// One side of the picture. It plays a run's beats on its stage, its table, its meter and its
// caption.
import big { Integer }
import markup
import ./board { Board }
import ./cast { Actor, ActorId, Cast, Color, Paint, Pose }
import ./evaluate { Definition }
import ./formula { Call }
import ./geometry { Rect, Span }
import ./history { Event }
import ./labels
import ./lettering
import ./meter { Meter }
import ./palette
import ./recap
import ./rows { Row }
import ./runs { Run }
import ./smil { Playback }
import ./stage { Stage }
import ./story { Beat, RangeSkip }

const meter_height = 42
const stage_top = 52
const stage_height = 320
const caption_size = 17
const board_top = stage_top + stage_height + 62

pub const width = 580
pub const height = board_top + board.height

pub type Panel {
  definition: read Definition,
  run: read Run,
  area: Rect,
  stage: Stage,
  board: Board,
  meter: Meter,
  overlay: Cast = Cast {},
  caption: ActorId? = none,
  paints: Map<Call, Paint>,
}

// `full_scale` is the number of calls that fills the meter.
pub fn Panel.new(
  definition: Definition,
  run: Run,
  beats: [Beat],
  area: Rect,
  full_scale: Int,
) -> Panel {
  question = beats[0].action.call()
  Panel {
    definition,
    run,
    area,
    stage: Stage(Rect { ..area, y: area.y + stage_top, height: stage_height }, question),
    board: Board(Rect { ..area, y: area.y + board_top, height: board.height }, run, beats),
    meter: Meter(Rect { ..area, height: meter_height }, full_scale),
    paints: paints_for(run),
  }
}

pub fn Panel.perform(edit self, beats: [Beat], ending: Span) {
  for beat in beats { @play(beat) }
  @report(ending.start)

  // The calls that were worked out first are usually the most repeated.
  if @run.mode is :from_scratch { @board.scroll_to_top(ending) }
  if @run.ending is :answered(_) { return }

  @stage.blame(@run.ending.culprits(), ending.part(0, 25))

  // If the run stopped inside a call that was skipped, only the footer can show the circle.
  was_skipped = beats[beats.size - 1].action.hides_the_ending()
  if @run.ending is :circular(circle) and not was_skipped {
    @stage.show_circle(circle[0].call, ending.part(25, 100))
  }
}

fn Panel.play(edit self, beat: Beat) {
  events = @run.events[beat.first_event..beat.end_event]
  @meter.add(events, beat.span.part(0, 65))
  match beat.action {
    :open(call) => @open(call, beat.span)
    :close(call, value) => @close(call, value, events, beat.span)
    :reuse(call, value) => @reuse(call, value, beat.span)
    :skip(call, answer) => @skip(call, answer, events, beat.span)
    :fold(call, row) => @fold(call, row, beat.span)
    :skip_range(skip) => @skip_range(skip, events, beat.span)
  }
}

fn Panel.open(edit self, call: Call, span: Span) {
  @say("{labels.of_call(call)} opens a box", span.start)
  @stage.open(call, rows.of(@definition, call).pieces, @paints[call], span.part(0, 65))
}

fn Panel.close(edit self, call: Call, value: Integer, events: [Event], span: Span) {
  @say("{labels.of_call(call)} answers {labels.of_number(value)}", span.start)
  shrinking = span.part(0, if @run.mode is :remembering { 45 } else { 65 })
  @stage.close(value, shrinking)
  @board.scroll_to(call, shrinking)
  match @run.mode {
    :from_scratch => @board.record(events, span.part(50, 90))
    :remembering => {
      @fly(
        value,
        palette.stored,
        @stage.active_on_screen(),
        @board.on_screen(call),
        span.part(50, 100),
      )
      @board.record(events, span.part(88, 100))
    }
  }
}

fn Panel.reuse(edit self, call: Call, value: Integer, span: Span) {
  @say("{labels.of_call(call)} is already in the table, so no box opens", span.start)
  (asking, landing) = (span.part(0, 20), span.part(70, 90))
  @stage.ask(call, palette.stored, asking)
  @board.scroll_to(call, asking)
  @board.repaint(call, palette.remembered, asking)

  @fly(
    value,
    palette.remembered,
    @board.on_screen(call),
    @stage.active_on_screen(),
    span.part(25, 80),
  )
  @stage.answer(value, palette.remembered, palette.ink, landing)
  @board.repaint(call, palette.stored, landing)
}

fn Panel.skip(edit self, call: Call, answer: Integer?, events: [Event], span: Span) {
  @say_skipping(events, labels.of_call(call), span.start)
  @stage.ask(call, @paints[call], span.part(0, 25))
  @board.record(events, span.part(25, 50))
  if answer is some(value) {
    @board.scroll_to(call, span.part(0, 25))
    @stage.answer(value, palette.computed, palette.white, span.part(50, 80))
  }
}

fn Panel.skip_range(edit self, skip: RangeSkip, events: [Event], span: Span) {
  @say_skipping(events, "the rest of the range in {labels.of_call(skip.owner)}", span.start)
  @board.record(events, span.part(25, 50))
  @stage.rewrite(skip.row, span.part(25, 60))
  if skip.unfinished is some(call) { @stage.ask(call, @paints[call], span.part(60, 80)) }
}

fn Panel.say_skipping(edit self, events: [Event], what: Str, time: Int) {
  calls = events.count(event => event is not :closed(_, _)).with_noun("call", "calls")
  @say("Skipping ahead: {calls} for {what}", time)
}

fn Panel.fold(edit self, call: Call, row: Row, span: Span) {
  @say("{labels.of_call(call)} folds its finished terms into one number", span.start)
  @stage.rewrite(row, span.part(0, 65))
}

// Flies a number across the panel. It fades as it lands.
fn Panel.fly(edit self, value: Integer, paint: Paint, from: Rect, to: Rect, span: Span) {
  text = labels.of_number(value)
  ink = palette.pen(palette.ink)
  card = Pose { area: from.resized(stage.chip_width(text), stage.chip_height), paint }
  @overlay.fly(:card, card, to, span)
  @overlay.fly(:words(text), Pose { area: from.resized(0, stage.font_size), paint: ink }, to, span)
}

// Says how the run ended.
fn Panel.report(edit self, time: Int) {
  calls = @run.calls.with_noun("call", "calls")
  match @run.ending {
    :answered(value) => @say("Finished with {labels.of_number(value)}, after {calls}", time)
    :circular(circle) =>
      @say("Stopped: {labels.of_call(circle[0].call)} depends on itself", time, palette.red)
    :stuck(box, _) =>
      @say("Stopped: {labels.of_call(box.call)} can't be worked out", time, palette.red)
    :out_of_calls => @say("Gave up after {calls}", time, palette.red)
  }
}

fn Panel.say(edit self, text: Text, time: Int, color: Color = palette.ink) {
  size = lettering.prose_size(text, width, caption_size)
  area = Rect { ..@area, y: @stage.window.bottom() + 10, height: size }
  @overlay.rewrite(edit @caption, :sentence(text), Pose { area, paint: palette.pen(color) }, time)
}

// Both runs meet calls for the first time in the same order, so they give them the same colors.
fn paints_for(run: Run) -> Map<Call, Paint> {
  var paints = Map<Call, Paint>()
  for event in run.events {
    if event is :opened(call) and not paints.has(call) {
      paints[call] = palette.boxes[paints.size % palette.boxes.size]
    }
  }

  paints
}

// Covers the stage with a map of all the calls.
pub fn Panel.show_recap(edit self, span: Span) {
  window = @stage.window
  tiles = recap.tiles_of(@run.events, window.resized(window.width - 24, window.height - 24))
  if tiles.is_empty() { return }

  cover = Pose {
    area: window.resized(window.width - 4, window.height - 4),
    paint: palette.pen(palette.white),
  }

  _ = @overlay.fade_in(:card, cover, span.part(0, 30))
  for tile in tiles {
    paint = if tile.is_reused { palette.remembered } else { @paints[tile.call] }
    area = tile.area.resized(max(tile.area.width - 3, 1), tile.area.height - 3)
    _ = @overlay.fade_in(:card, Pose { area, paint }, span.part(30, 100))

    if recap.label_of(tile.call, area) is some((text, size)) {
      words = Pose { area: area.resized(area.width, size), paint: palette.pen(palette.ink) }
      _ = @overlay.fade_in(:words(text), words, span.part(30, 100))
    }
  }
}

pub fn Panel.draw(self, playback: Playback) -> Html {
  (heading, table_heading) = match @run.mode {
    :from_scratch => ("1. From scratch", "HOW OFTEN EACH CALL WAS WORKED OUT")
    :remembering => ("2. Remembering answers", "TABLE OF ANSWERS")
  }

  """
    <text class="heading" x="{@area.x}" y="{@area.y + 13}">{heading}</text>
    {playback.draw(@meter.actors)}
    {framed(playback, @stage.window, @stage.camera, @stage.actors)}
    <text class="note" x="{@area.x}" y="{@board.window.y - 12}">{table_heading}</text>
    {framed(playback, @board.window, @board.camera, @board.actors)}
    {playback.draw(@overlay)}
    """
}

fn framed(playback: Playback, area: Rect, camera: Actor, scene: Cast) -> Html {
  """
    <rect class="floor" x="{area.x}" y="{area.y}" width="{area.width}" height="{area.height}"/>
    {playback.window(area, camera, scene)}
    <rect class="frame" x="{area.x}" y="{area.y}" width="{area.width}" height="{area.height}"/>
    """
}
