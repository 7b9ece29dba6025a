import ./cast { Paint }
import ./geometry { Span }

fn pose_at(x: Int) -> Pose {
  Pose { area: Rect { x, y: 0, width: 10, height: 10 }, paint: Paint { fill: 0xFF, stroke: 0 } }
}

fn moving_card() -> Cast {
  var actors = Cast {}
  card = actors.add(:card, pose_at(0), 1000)
  actors.move(card, pose_at(30), Span { start: 1500, end: 2000 })
  actors.move(card, pose_at(50), Span { start: 2000, end: 3000 })
  actors
}

test "only what changes is animated, and the element rests in its last pose" {
  svg = Playback {}.draw(moving_card()).xml()
  expect svg.count("<animate") == 1 and svg.contains("<rect x='50'")
  expect svg.contains("begin='1000ms' dur='2000ms' values='0;0;30;50' keyTimes='0;0.25;0.5;1'")
  expect svg.contains("to='none' begin='0ms' dur='1000ms'")
}

test "an actor that leaves is hidden outside its lifetime" {
  var actors = moving_card()
  actors.remove(0, 4000)
  svg = Playback { speed: 2.0, is_looping: true }.draw(actors).xml()
  expect svg.starts_with("<g display='none'>")
  expect svg.contains("to='inline' begin='show.begin+500ms' dur='1500ms'")
}

test "text can't become markup" {
  var actors = Cast {}
  _ = actors.add(:words("<b>&"), pose_at(0), 0)
  expect Playback {}.draw(actors).xml().contains(">&lt;b&gt;&amp;</text>")
}
