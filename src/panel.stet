// One side of the picture. It plays a run's beats on its stage, its meter and its caption.
import markup
import ./cast { ActorId, Cast, Color, Paint, Pose }
import ./evaluate { Definition }
import ./formula { Call }
import ./geometry { Rect, Span }
import ./labels
import ./meter { Meter }
import ./palette
import ./rows
import ./runs { Run }
import ./smil { Playback }
import ./stage { Stage }
import ./story { Beat }

pub const width = 580
pub const height = 408

const meter_height = 42
const stage_top = 52
const stage_height = 320
const caption_size = 17

pub type Panel {
  definition: read Definition,
  run: read Run,
  area: Rect,
  stage: Stage,
  meter: Meter,
  overlay: Cast = Cast {},
  caption: ActorId? = none,
  paints: Map<Call, Paint> = Map(),
}

pub fn Panel.new(
  definition: Definition,
  question: Call,
  run: Run,
  area: Rect,
  full_scale: Int,
) -> Panel {
  Panel {
    definition,
    run,
    area,
    stage: Stage(Rect { ..area, y: area.y + stage_top, height: stage_height }, question),
    meter: Meter(Rect { ..area, height: meter_height }, full_scale),
  }
}

pub fn Panel.play(edit self, beat: Beat) {
  span = beat.span
  @meter.add(@run.events[beat.first_event..beat.end_event], span.part(0, 65))
  match beat.action {
    :open(call) => {
      @say("{labels.of_call(call)} opens a box", span.start)
      @stage.open(call, rows.of(@definition, call).pieces, @paint_of(call), span.part(0, 65))
    }
    :close(call, value) => {
      @say("{labels.of_call(call)} answers {labels.of_number(value)}", span.start)
      @stage.close(value, span.part(0, if @run.mode is :remembering { 45 } else { 65 }))
    }
    :reuse(call, value) => {
      @say("{labels.of_call(call)} is already in the table: {labels.of_number(value)}", span.start)
      @stage.ask(call, palette.remembered, span.part(0, 20))
      @stage.answer(value, palette.remembered, palette.ink, span.part(70, 90))
    }
    :skip(call, answer) => {
      calls =
        @run.events[beat.first_event..beat.end_event].count(event => event is not :closed(_, _))
      @say(
        "Skipping ahead: {calls.with_noun("call", "calls")} for {labels.of_call(call)}",
        span.start,
      )
      @stage.ask(call, @paint_of(call), span.part(0, 25))
      if answer is some(value) {
        @stage.answer(value, palette.computed, palette.white, span.part(50, 80))
      }
    }
  }
}

// Shows how the run ended.
pub fn Panel.finish(edit self, span: Span) {
  calls = @run.calls.with_noun("call", "calls")
  match @run.ending {
    :answered(value) => @say("Finished with {labels.of_number(value)}, after {calls}", span.start)
    :circular(circle) =>
      @say("Stopped: {labels.of_call(circle[0].call)} depends on itself", span.start, palette.red)
    :stuck(call, _) =>
      @say("Stopped: {labels.of_call(call)} can't be worked out", span.start, palette.red)
    :out_of_calls => @say("Gave up after {calls}", span.start, palette.red)
  }
}

fn Panel.say(edit self, text: Text, time: Int, color: Color = palette.ink) {
  size = geometry.fitting_size(text, width, caption_size)
  area = Rect { ..@area, y: @stage.window.bottom() + 10, height: size }
  @overlay.rewrite(edit @caption, :sentence(text), Pose { area, paint: palette.pen(color) }, time)
}

// Both runs meet calls for the first time in the same order, so they give them the same colors.
fn Panel.paint_of(edit self, call: Call) -> Paint {
  next = palette.boxes[@paints.size % palette.boxes.size]
  @paints.get_or_insert(call, next)
}

pub fn Panel.draw(self, playback: Playback) -> Html {
  heading = match @run.mode {
    :from_scratch => "1. From scratch"
    :remembering => "2. Remembering answers"
  }

  window = @stage.window
  """
    <text class="heading" x="{@area.x}" y="{@area.y + 13}">{heading}</text>
    {playback.draw(@meter.actors)}
    <rect class="floor" x="{window.x}" y="{window.y}" width="{window.width}" height="{window.height}"/>
    {playback.window(window, @stage.camera, @stage.actors)}
    <rect class="frame" x="{window.x}" y="{window.y}" width="{window.width}" height="{window.height}"/>
    {playback.draw(@overlay)}
    """
}
