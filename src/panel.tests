// These check the rules on what a viewer sees, by looking only at the actors.
import ./camera
import ./runs { Mode }
import ./samples { Spot, Tangle, ackermann, definition_of, question_of, stairs }
import ./screen { encloses, find_backdrop }

// Plays a formula on a panel, and hands it over.
fn watch(text: Str, mode: Mode, max_shown: Int, check: fn(Panel, Run)) {
  definition = definition_of(text, max_digits: 100)
  run = runs.run(definition, question_of(text), mode, 2000)
  beats = story.beats_of(definition, run, max_shown, 100)
  end = beats[beats.size - 1].span.end
  var panel = Panel(definition, run, beats, Rect { x: 0, y: 0, width, height }, run.calls)
  panel.perform(beats, Span { start: end, end: end + 1000 })
  check(panel, run)
}

fn is_present(actor: Actor, time: Int) -> Bool {
  actor.enters <= time
    and (actor.leaves is none or (actor.leaves is some(leaves) and time < leaves))
}

fn pose_at(actor: Actor, time: Int) -> Pose {
  actor.moves.last_where(move => move.span.end <= time)?.pose else actor.first
}

fn words_of(actor: Actor) -> Text? {
  if actor.figure is :words(text) { text } else { none }
}

fn last_words(scene: Cast) -> List<Text> {
  scene.actors.filter(actor => actor.leaves is none).filter_map(actor => words_of(actor))
}

fn has_center_in(area: Rect, outer: Rect) -> Bool {
  outer.x <= area.center_x() <= outer.right() and outer.y <= area.center_y() <= outer.bottom()
}

fn check_boxes_wait(panel: Panel) {
  cards = panel.stage.actors.actors.filter(actor => actor.figure is :card)
  for box in cards {
    for move in box.moves {
      before = pose_at(box, move.span.start).area
      if before.height <= stage.chip_height or move.pose.area.height > stage.chip_height {
        continue
      }

      // The box starts to shrink into a number, so every other card in it has to be a number too.
      for card in cards {
        pose = pose_at(card, move.span.start)
        is_inside = before.x < pose.area.x < before.right()
        if is_present(card, move.span.start) and is_inside {
          expect pose.paint == palette.computed or pose.paint == palette.remembered
        }
      }
    }
  }
}

fn check_flights_start_at_answers(panel: Panel) {
  for position, card in panel.overlay.actors {
    if card.figure is not :card or card.first.paint != palette.remembered { continue }
    number = words_of(panel.overlay.actors[position + 1]) else panic("a flying card has a number")
    view = pose_at(panel.board.camera, card.enters).area
    expect has_center_in(card.first.area, panel.board.window)
    expect has_center_in(card.last_pose().area, panel.stage.window)
    expect panel.board.actors.actors.any(cell => {
      area = camera.on_screen(panel.board.window, view, cell.first.area)
      is_present(cell, card.enters)
        and has_center_in(card.first.area, area)
        and words_of(cell) is some(text)
        and text.ends_with(" = {number}")
    })
  }
}

// Lists the open boxes from the outermost, but for those that are behind one that fills the view.
fn boxes_in_view(panel: Panel, time: Int) -> List<Pose> {
  boxes = panel.stage.actors.actors
    .filter(actor => actor.figure is :card and is_present(actor, time))
    .map(actor => pose_at(actor, time))
    .filter(pose => pose.area.height > stage.chip_height)
  view = pose_at(panel.stage.camera, time).area
  boxes[find_backdrop(boxes.map(box => box.area), view)..]
}

fn check_boxes_nest(panel: Panel) {
  for move in panel.stage.camera.moves {
    boxes = boxes_in_view(panel, move.span.end)
    for at in 1..boxes.size { expect encloses(boxes[at - 1].area, boxes[at].area) }
  }
}

fn check_rules(panel: Panel, run: Run) {
  check_boxes_wait(panel)
  check_boxes_nest(panel)
  check_flights_start_at_answers(panel)
  expect last_words(panel.meter.actors)[0].starts_with(run.calls.with_noun("call", "calls"))
  if run.ending is :answered(value) {
    expect last_words(panel.stage.actors) == [labels.of_number(value)]
  }
}

test "what's seen keeps the rules, for any formula" (tangle: Tangle, mode: Mode, limit: Spot?) {
  watch(tangle.text(), mode, (limit else 60) + 1, (panel, run) => check_rules(panel, run))
}

test "what's seen keeps the rules when boxes nest deeply, or the table scrolls" {
  text = each(
    "{stairs}; ways(30)",
    "{ackermann}; a(2, 3)",
    "c(n, 0) = 1; c(n, n) = 1; c(n, k) = c(n - 1, k - 1) + c(n - 1, k); c(10, 5)",
  )

  watch(text, each(Mode.all), each(5, 40), (panel, run) => check_rules(panel, run))
}

test "the tables end up with every count and every answer, even if calls were skipped" {
  max_shown = each(6, 100)
  watch("{stairs}; ways(4)", :from_scratch, max_shown, (panel, _) => {
    expect last_words(panel.board.actors).sorted()
      == ["ways(0) ×2", "ways(1) ×3", "ways(2) ×2", "ways(3) ×1", "ways(4) ×1"]
  })

  watch("{stairs}; ways(4)", :remembering, max_shown, (panel, _) => {
    expect last_words(panel.board.actors)
      == ["ways(1) = 1", "ways(0) = 1", "ways(2) = 2", "ways(3) = 3", "ways(4) = 5"]
    expect last_words(panel.meter.actors) == ["7 calls, 2 reused"]
    expect panel.overlay.actors.count(actor => actor.first.paint == palette.remembered) == 2
  })
}

fn count_painted(panel: Panel, paint: Paint) -> Int {
  panel.stage.actors.actors.count(
    actor => actor.figure is :card and actor.last_pose().paint == paint
  )
}

test "just the boxes of a circle turn red, and an arrow in view closes it" {
  watch("f(9) = f(0); f(n) = 1 + f((n + 1) mod 3); f(9)", each(Mode.all), 100, (panel, _) => {
    expect count_painted(panel, palette.stopped) == 3 and count_painted(panel, palette.culprit) == 1
    arrow =
      panel.stage.actors.actors.first_where(actor => actor.figure is :arrow) else panic("no arrow")
    expect has_center_in(arrow.last_pose().area, panel.stage.camera.last_pose().area)
  })
}

type Depth = Int where 1 <= it <= 40

// What's written around a call sets how far apart the boxes are, and so how many can be seen.
table Surround | before: Str | after: Str {
  nothing      | ""          | ""
  prefix       | "n * "      | ""
  suffix       | ""          | " + n"
  long         | ""          | " + 1000000 * 1000000 * 1000000 * 1000000 * 1000000 * 1000000"
}

test "at any depth, the boxes in view nest, and just those of a circle turn red" (
  lead_in: Depth,
  circle: Depth?,
  outer: Surround,
  inner: Surround,
) {
  last_rule = if circle is some(size) {
    "{inner.before}g((n + 1) mod {size}){inner.after}"
  } else {
    "1"
  }

  text = "f(n) = {outer.before}f(n - 1){outer.after}; f(1) = g(0); g(n) = {last_rule}; f({lead_in})"
  watch(text, :from_scratch, 200, (panel, _) => {
    check_boxes_nest(panel)
    for outward, box in boxes_in_view(panel, Int.max_value()).reversed() {
      expect (box.paint == palette.stopped) == (outward < (circle else 0))
    }
  })
}

test "a circle that ends in a skipped call turns the boxes that were drawn red" {
  watch("f(n) = f((n + 1) mod 9); f(0)", each(Mode.all), 4, (panel, _) => {
    expect count_painted(panel, palette.stopped) == 4
  })
}

test "a long tally ends at its top" {
  watch("{stairs}; ways(14)", :from_scratch, 40, (panel, _) => {
    views = panel.board.camera.moves.map(move => move.pose.area.y)
    expect views.any(y => y > 0) and views.last() == 0
  })
}
