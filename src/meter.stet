// The running count of calls above a panel, and a bar on the same scale for both runs.
import ./cast { ActorId, Cast, Pose }
import ./geometry { Rect, Span }
import ./history { Event }
import ./lettering { text_width }
import ./palette

const count_size = 24
const bar_height = 8

pub type Meter {
  pub readonly actors: Cast,
  area: Rect,
  full_scale: Int,  // the calls that would fill the bar
  calls: Int = 0,
  reused: Int = 0,
  bar: ActorId,  // This is all the calls. It shows as the reused ones, past the end of the next.
  opened_bar: ActorId,
  count: ActorId? = none,
}

pub fn Meter.new(area: Rect, full_scale: Int) -> Meter {
  var actors = Cast {}
  track = Rect { ..area, y: area.bottom() - bar_height, height: bar_height }
  empty = Rect { ..track, width: 0 }
  _ = actors.add(:card, Pose { area: track, paint: palette.empty }, 0)
  bar = actors.add(:card, Pose { area: empty, paint: palette.remembered }, 0)
  opened_bar = actors.add(:card, Pose { area: empty, paint: palette.computed }, 0)

  var meter = Meter { actors, area, full_scale, bar, opened_bar }
  meter.write_count(0)
  meter
}

pub fn Meter.add(edit self, events: [Event], span: Span) {
  @calls += events.count(event => event is not :closed(_, _))
  @reused += events.count(event => event is :reused(_, _, _))
  @stretch(@bar, @calls, span)
  @stretch(@opened_bar, @calls - @reused, span)
  @write_count(span.start)
}

fn Meter.stretch(edit self, bar: ActorId, calls: Int, span: Span) {
  pose = @actors.pose(bar)
  width = (@area.width * calls).ceil_div(@full_scale)
  @actors.move(bar, Pose { ..pose, area: Rect { ..pose.area, width } }, span)
}

fn Meter.write_count(edit self, time: Int) {
  calls = @calls.with_noun("call", "calls")
  text = if @reused > 0 { "{calls}, {@reused.with_commas()} reused" } else { calls }
  size = lettering.fitting_size(text, @area.width * 45 / 100, count_size)
  width = text_width(text, size)
  area = Rect {
    x: @area.right() - width,
    y: @area.y + (count_size - size) / 2,
    width,
    height: size,
  }

  @actors.rewrite(edit @count, :words(text), Pose { area, paint: palette.pen(palette.ink) }, time)
}
