import ./screen { encloses_with_room }

const window = Rect { x: 0, y: 0, width: 580, height: 320 }

fn f(n: Int) -> Call { Call { name: "f", arguments: [Integer.from_int(n)] } }
fn second(n: Int) -> Span { Span { start: n * 1000, end: n * 1000 + 1000 } }
fn chip(n: Int, call: Size) -> Piece { Piece { text: "f({n})", kind: :call(call) } }
fn symbols(take text: Text, id: Size = 0) -> Piece { Piece { text, kind: :symbols(id) } }

// Lists the text that's on the stage, from left to right.
fn Stage.reading(self) -> Text {
  present = @actors.actors.filter(actor => actor.leaves is none)
  present
    .sorted_by(actor => actor.last_pose().area.x)
    .filter_map(actor => if actor.figure is :words(text) { text } else { none })
    .join(" ")
}

test "a chip opens into a box, and the box shrinks into a number" {
  var stage = Stage(window, f(2))
  stage.open(f(2), [chip(1, 0), symbols("+"), chip(0, 1)], palette.plain, second(0))
  stage.open(f(1), [symbols("7")], palette.plain, second(1))
  expect stage.reading() == "f(2) f(1) 7 + f(0)"
  stage.close(Integer.from_int(7), second(2))
  expect stage.reading() == "f(2) 7 + f(0)"
  stage.ask(f(0), palette.remembered, second(3))
  stage.answer(Integer.from_int(1), palette.remembered, palette.ink, second(4))
  expect stage.reading() == "f(2) 7 + 1"
  stage.close(Integer.from_int(8), second(5))
  expect stage.reading() == "8"
}

test "a call around another becomes one box, once its argument is known" {
  var stage = Stage(window, f(2))
  pieces = [
    Piece { text: "f(", kind: :call_opening(1) },
    chip(1, 0),
    Piece { text: ")", kind: :call_closing(1, 1) },
  ]
  stage.open(f(2), pieces, palette.plain, second(0))
  stage.open(f(1), [symbols("5")], palette.plain, second(1))
  stage.close(Integer.from_int(5), second(2))
  expect stage.reading() == "f(2) f( 5 )"
  stage.open(f(5), [symbols("9")], palette.plain, second(3))
  expect stage.reading() == "f(2) f(5) 9"
}

test "at any depth, the newest box is inside its caller's, and in view" {
  var stage = Stage(window, f(0)), caller: ActorId? = none
  for n in 0..60 {
    stage.open(f(n), [symbols("1 +"), chip(n + 1, 0)], palette.plain, second(n))
    level = stage.levels[n]
    card = level.items[level.active].card else panic("a box has a card")
    box = stage.actors.pose(card).area
    expect encloses_with_room(stage.camera.last_pose().area, box)
    if caller is some(outer) {
      expect encloses_with_room(stage.actors.pose(outer).area, box)
    }

    caller = card
  }
}

test "when a row is rewritten, what stays is kept, and the next call can still be made" {
  plus = [1, 2].map(id => symbols("+", id))
  var stage = Stage(window, f(9))
  stage.open(f(9), [chip(1, 0), plus[0], chip(2, 1), symbols("+ …")], palette.plain, second(0))
  kept = stage.levels[1].items[1..3].map(item => item.words)

  total = Piece { text: "7", kind: :running_result }
  stage.rewrite(
    Row { answered: 1, pieces: [total, plus[0], chip(2, 1), plus[1], chip(3, 2)] },
    second(1),
  )
  expect stage.reading() == "f(9) 7 + f(2) + f(3)"
  expect stage.levels[1].items[1..3].map(item => item.words) == kept

  stage.ask(f(2), palette.stored, second(2))
  stage.answer(Integer.from_int(4), palette.remembered, palette.ink, second(3))
  expect stage.reading() == "f(9) 7 + 4 + f(3)"
}

test "finished terms shrink into their running result, and new terms grow out of the row's end" {
  var stage = Stage(window, f(9))
  before = [chip(1, 0), symbols("+", 1), chip(2, 1), symbols("+", 2), chip(3, 2), symbols("+ …", 3)]
  stage.open(f(9), before, palette.plain, second(0))

  total = Piece { text: "7", kind: :running_result }
  after = [total, symbols("+", 2), chip(3, 2), symbols("+", 3), chip(4, 3), symbols("+ …", 4)]
  changes = changes_to(stage.levels[1].items, after)
  expect changes.origins
    == [:grown_from(0), :kept(3), :kept(4), :grown_from(5), :grown_from(5), :grown_from(5)]
  expect changes.exits.map(exit => (exit.item, exit.into)) == [(0, 0), (1, 0), (2, 0), (5, 5)]
}
